// When a survey's fit is accepted, refused among rivals, or left with no answer.
import server/scenarios { CommandResult }
import ./command { invert, with_tool }
import ./printed { accepted }
import ./samples { caldera, header, narrow, twin_peaks }

// The survey was made from a source at (300, -200), 2500 deep, that grew by 2e6.
test "one clear source is accepted, with its covariance" with scenarios {
  with_tool(() => {
    run = invert(caldera)
    expect run.exit_code == 0
    expect run.stdout.contains("267.5  -221.2  2562.9    2.04042e+06  19.7672")
    expect run.stdout.contains("""
      depth standard deviation        145.051
      volume standard deviation       177054
      depth-volume covariance         2.41575e+07
      depth-volume correlation        0.940646
      extra volume per unit of depth  1148.18
      """)
  })
}

test "a shrinking source is accepted, in map coordinates" with scenarios {
  with_tool(() => {
    sinking = header + """
      SUMMIT,500000,4150000,0.0043,-0.0067,-0.0522,0.002,0.002,0.005
      RIM,502000,4150500,-0.025,-0.0087,-0.0412,0.002,0.002,0.005
      LAKE,498500,4151800,0.0152,-0.014,-0.0113,0.002,0.002,0.005
      RIDGE,497500,4149000,0.0167,0.0059,-0.0173,0.002,0.002,0.005
      FARM,500900,4146800,-0.005,0.0177,-0.0208,0.002,0.002,0.005
      PASS,504500,4154000,-0.0063,-0.0042,-0.0031,0.002,0.002,0.005
      COAST,494800,4145900,0.0045,0.0081,-0.0021,0.002,0.002,0.005
      MAST,500300,4153600,-0.0012,-0.0141,-0.0121,0.002,0.002,0.005

      """

    bounds = "--east 499500:501000 --north 4149000:4150500 --depth 1500:4000 --volume -1e7:-1e5"
    expect invert(sinking, options: bounds) == accepted("""
      Accepted: no other solution was found within 4 of the best misfit.

          east      north   depth  volume change   misfit  searches
      500263.7  4149764.9  2537.0   -1.61207e+06  23.2002       256

      depth standard deviation        179.157
      volume standard deviation       173873
      depth-volume covariance         -2.9288e+07
      depth-volume correlation        -0.94021
      extra volume per unit of depth  -912.48

      Stations that fit worst, as (predicted - measured) / uncertainty:
      station   east  north     up
      RIM       1.92  -0.13   2.06
      COAST     0.62  -2.02  -0.11
      LAKE     -0.90  -0.73  -1.60

      Noise alone would give a misfit of about 20.
      Searches: 256 finished.

      """)
  })
}

// With sigmas of 1e-6 at RIM, the one solution is (266.6, -109.4), 2715.2 deep.
test "a station with tiny sigmas doesn't turn one solution into rivals" with scenarios {
  with_tool(() => {
    pinned = caldera.replace("0.0401,0.002,0.002,0.005", "0.0401,1e-9,1e-9,1e-9")
    run = invert(pinned)
    expect run.exit_code == 0
    expect run.stdout.contains("266.6  -109.4  2715.2")
  })
}

test "two similar fits are refused, until the margin or the bounds rule one out" with scenarios {
  with_tool(() => {
    run = invert(twin_peaks)
    expect run.exit_code == 3
    expect run.stdout.starts_with("Refused: 2 distinct solutions")
    expect run.stdout.contains("-3962.3") and run.stdout.contains(" 3962.1")
    expect not run.stdout.contains("covariance")
    expect invert(twin_peaks, options: "--margin 0.1").exit_code == 0
    expect invert(twin_peaks, options: "--east 0:8000").exit_code == 0
  })
}

test "a lone station fits a whole line of sources, and is refused" with scenarios {
  with_tool(() => {
    expect invert("{header}A,0,0,0.01,0.02,0.05,0.002,0.002,0.005").exit_code == 3
  })
}

test "a lone station is refused even with no margin" with scenarios {
  with_tool(() => {
    expect invert("{header}A,0,0,0.01,0.02,0.05,0.002,0.002,0.005", options: "--margin 0").exit_code
      == 3
  })
}

test "ground that didn't move has no source to locate" with scenarios {
  with_tool(() => {
    run = invert("{header}A,0,0,0,0,0,1,1,1\nB,900,0,0,0,0,1,1,1")
    expect run.exit_code == 0
    expect run.stdout.contains("there's no source to locate")
  })
}

test "movements that cancel out are one solution, whatever rounding leaves" with scenarios {
  with_tool(() => {
    run = invert(
      "{header}A,0,0,5,1,3,0.2,0.2,0.2\nA,0,0,-5,-1,-3,0.2,0.2,0.2",
      options: "--starts 32",
    )
    expect run.exit_code == 0
    expect run.stdout.contains("any              0    1750        32")
  })
}

test "a start where no swelling helps doesn't make the answer no source" with scenarios {
  with_tool(() => {
    run = invert(caldera, options: "--volume 0:1e8 --starts 1 --seed 2")
    expect run.exit_code == 0
    expect run.stdout.contains("267.5  -221.2  2562.9    2.04042e+06  19.7672")
  })
}

test "no source is a rival if it's a minimum within the margin" with scenarios {
  with_tool(() => {
    run = invert(caldera, options: "--volume 0:1e8 --margin 2000")
    expect run.exit_code == 3
    expect run.stdout.contains("any              0  1173.05")
  })
}

test "searches that are cut short give no answer" with scenarios {
  with_tool(() => {
    run = invert(caldera, options: "--max-steps 1")
    expect run.exit_code == 4
    expect run.stdout.starts_with("No answer: no search finished.")
  })
}

test "with no search finished, the report only says how they ended" with scenarios {
  with_tool(() => {
    stdout = """
      No answer: no search finished.

      Searches: 256 ran out of steps (see --max-steps).

      """

    expect invert(caldera, options: "{narrow} --max-steps 1")
      == CommandResult { exit_code: 4, stdout }
  })
}
