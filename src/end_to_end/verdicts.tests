// When a survey's fit is accepted, refused among rivals, or left with no answer.
import server/scenarios
import ./command { invert, with_tool }
import ./samples { caldera, header, twin_peaks }

// The survey was made from a source at (300, -200), 2500 deep, that grew by 2e6.
test "one clear source is accepted, with its covariance" with scenarios {
  with_tool(() => {
    run = invert(caldera)
    expect run.exit_code == 0
    expect run.stdout.contains("267.5  -221.2  2562.9    2.04042e+06  19.7672")
    expect run.stdout.contains("""
      depth standard deviation        145.051
      volume standard deviation       177054
      depth-volume covariance         2.41575e+07
      depth-volume correlation        0.940646
      extra volume per unit of depth  1148.18
      """)
  })
}

// With sigmas of 1e-6 at RIM, the one solution is (266.6, -109.4), 2715.2 deep.
test "a station with tiny sigmas doesn't turn one solution into rivals" with scenarios {
  with_tool(() => {
    pinned = caldera.replace("0.0401,0.002,0.002,0.005", "0.0401,1e-9,1e-9,1e-9")
    run = invert(pinned)
    expect run.exit_code == 0
    expect run.stdout.contains("266.6  -109.4  2715.2")
  })
}

test "two similar fits are refused, until the margin or the bounds rule one out" with scenarios {
  with_tool(() => {
    run = invert(twin_peaks)
    expect run.exit_code == 3
    expect run.stdout.starts_with("Refused: 2 distinct solutions")
    expect run.stdout.contains("-3962.3") and run.stdout.contains(" 3962.1")
    expect not run.stdout.contains("covariance")
    expect invert(twin_peaks, options: "--margin 0.1").exit_code == 0
    expect invert(twin_peaks, options: "--east 0:8000").exit_code == 0
  })
}

test "a lone station fits a whole line of sources, and is refused" with scenarios {
  with_tool(() => {
    expect invert("{header}A,0,0,0.01,0.02,0.05,0.002,0.002,0.005").exit_code == 3
  })
}

test "a lone station is refused even with no margin" with scenarios {
  with_tool(() => {
    expect invert("{header}A,0,0,0.01,0.02,0.05,0.002,0.002,0.005", options: "--margin 0").exit_code
      == 3
  })
}

test "ground that didn't move has no source to locate" with scenarios {
  with_tool(() => {
    run = invert("{header}A,0,0,0,0,0,1,1,1\nB,900,0,0,0,0,1,1,1")
    expect run.exit_code == 0
    expect run.stdout.contains("there's no source to locate")
  })
}

test "movements that cancel out are one solution, whatever rounding leaves" with scenarios {
  with_tool(() => {
    run = invert(
      "{header}A,0,0,5,1,3,0.2,0.2,0.2\nA,0,0,-5,-1,-3,0.2,0.2,0.2",
      options: "--starts 32",
    )
    expect run.exit_code == 0
    expect run.stdout.contains("any              0    1750        32")
  })
}

test "a start where no swelling helps doesn't make the answer no source" with scenarios {
  with_tool(() => {
    run = invert(caldera, options: "--volume 0:1e8 --starts 1 --seed 2")
    expect run.exit_code == 0
    expect run.stdout.contains("267.5  -221.2  2562.9    2.04042e+06  19.7672")
  })
}

test "no source is a rival if it's a minimum within the margin" with scenarios {
  with_tool(() => {
    run = invert(caldera, options: "--volume 0:1e8 --margin 2000")
    expect run.exit_code == 3
    expect run.stdout.contains("any              0  1173.05")
  })
}

test "searches that are cut short give no answer" with scenarios {
  with_tool(() => {
    run = invert(caldera, options: "--max-steps 1")
    expect run.exit_code == 4
    expect run.stdout.starts_with("No answer: no search finished.")
  })
}
