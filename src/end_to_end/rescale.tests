// What --rescale changes, and what it leaves alone.
import random
import server/scenarios
import ../survey
import ../testing/drawn { StationCount, any_scenes, any_survey }
import ../testing/made_up { chamber, with_sigmas_times }
import ./command { invert, invert_problem, likely_bounds, with_tool }
import ./printed { accepted, refused, split_off_covariance, undetermined }
import ./samples { ascending, caldera, header, narrow, scene_header, twin_peaks }

// The sigmas are 0.4 of the noise that the survey was made with.
const overconfident: Str = embed "../../surveys/overconfident.csv"

const rescaled_report = """
  Accepted: no other solution was found within 4 of the best misfit.

   east   north   depth  volume change   misfit  searches
  267.5  -221.2  2562.9    2.04042e+06  123.545       256

  depth standard deviation        144.204
  volume standard deviation       176020
  depth-volume covariance         2.38763e+07
  depth-volume correlation        0.940646
  extra volume per unit of depth  1148.18
  deviations scaled by            2.48541

  Stations that fit worst, as (predicted - measured) / uncertainty:
  station   east  north     up
  PASS     -1.38  -0.78  -5.93
  LAKE      3.21   3.56  -0.35
  FARM      0.23   0.49   4.00

  Noise alone would give a misfit of about 20.
  Warning: the best misfit is far above that. Check the model, bounds and uncertainties.
  Searches: 256 finished.

  """

test "without --rescale, the sigmas are taken as given" with scenarios {
  with_tool(() => {
    table = """
      depth standard deviation        58.0204
      volume standard deviation       70821.4
      depth-volume covariance         3.8652e+06
      depth-volume correlation        0.940646
      extra volume per unit of depth  1148.18
      """

    expected = rescaled_report.replace(rescaled_report.lines()[5..11].join("\n"), table)
    expect invert(overconfident, options: "{narrow}") == accepted(expected)
  })
}

test "--rescale widens the deviations if the misfit is above the noise's" with scenarios {
  with_tool(() => {
    expect invert(overconfident, options: "{narrow} --rescale") == accepted(rescaled_report)
  })
}

test "--rescale narrows the deviations if the misfit is below the noise's" with scenarios {
  with_tool(() => {
    timid = caldera.replace("0.002,0.002,0.005", "0.004,0.004,0.01")
    expect invert(timid, options: "{narrow} --rescale") == accepted("""
      Accepted: no other solution was found within 4 of the best misfit.

       east   north   depth  volume change   misfit  searches
      267.5  -221.2  2562.9    2.04042e+06  4.94181       256

      depth standard deviation        144.204
      volume standard deviation       176020
      depth-volume covariance         2.38763e+07
      depth-volume correlation        0.940646
      extra volume per unit of depth  1148.18
      deviations scaled by            0.497082

      Stations that fit worst, as (predicted - measured) / uncertainty:
      station   east  north     up
      PASS     -0.28  -0.16  -1.19
      LAKE      0.64   0.71  -0.07
      FARM      0.05   0.10   0.80

      Noise alone would give a misfit of about 20.
      Searches: 256 finished.

      """)
  })
}

test "--rescale scales stations and points together" with scenarios {
  with_tool(() => {
    stations = header + """
      SUMMIT,0,0,-0.0063,0.0088,0.0744,0.001,0.001,0.003
      RIM,2000,500,0.0256,0.009,0.0401,0.001,0.001,0.003
      LAKE,-1500,1800,-0.0194,0.0164,0.0251,0.001,0.001,0.003
      RIDGE,-2500,-1000,-0.0234,-0.0057,0.0165,0.001,0.001,0.003

      """

    points = scene_header + """
      ascending,A1,-4500,4500,-0.61,-0.11,0.78,-0.0088,0.001
      ascending,A3,1500,4500,-0.61,-0.11,0.78,-0.008,0.001
      ascending,A5,-4500,1500,-0.61,-0.11,0.78,-0.0024,0.001
      ascending,A7,1500,1500,-0.61,-0.11,0.78,0.0033,0.001
      ascending,A9,-4500,-1500,-0.61,-0.11,0.78,-0.0005,0.001
      ascending,A11,1500,-1500,-0.61,-0.11,0.78,0.012,0.001
      ascending,A13,-4500,-4500,-0.61,-0.11,0.78,-0.0012,0.001
      ascending,A15,1500,-4500,-0.61,-0.11,0.78,-0.0062,0.001

      """

    expect invert(stations, scenes: [points], options: "{narrow} --rescale") == accepted("""
      Accepted: no other solution was found within 4 of the best misfit.

       east   north   depth  volume change   misfit  searches
      318.6  -253.0  2572.5    2.01922e+06  65.6509       256

      depth standard deviation        185.872
      volume standard deviation       238430
      depth-volume covariance         4.20888e+07
      depth-volume correlation        0.949712
      extra volume per unit of depth  1218.26
      deviations scaled by            2.09206

      Stations that fit worst, as (predicted - measured) / uncertainty:
      station   east  north     up
      LAKE      2.91   2.21  -0.59
      SUMMIT   -2.39  -1.90  -1.41
      RIM      -0.02   2.46  -0.32

      Scenes, with each worst point's (predicted - measured) / uncertainty:
      scene      points      offset   misfit  worst point  error
      ascending       8  -0.0121663  31.8742  A13          -3.09

      Noise alone would give a misfit of about 15.
      Warning: the best misfit is far above that. Check the model, bounds and uncertainties.
      Searches: 256 finished.

      """)
  })
}

test "with --rescale, only the proportions of the sigmas matter to the covariance" with scenarios {
  with_tool(() => {
    expected = rescaled_report.lines()[5..10]
    for sigmas in ["2e-6,2e-6,5e-6", "0.002,0.002,0.005", "2,2,5", "2e5,2e5,5e5"] {
      run = invert(caldera.replace("0.002,0.002,0.005", sigmas), options: "{narrow} --rescale")
      expect run.stdout.lines()[5..10] == expected
    }
  })
}

test "--rescale changes nothing but an accepted fit's covariance" (
  seed: u32,
  stations: StationCount,
) with scenarios {
  with_tool(() => {
    var rng = random.new(seed)
    drawn = if rng.chance(0.5) { any_survey(edit rng, stations) } else { any_scenes(edit rng) }
    problem = with_sigmas_times(drawn.problem, 10.0.pow(4.0 * rng.float() - 2.0))
    bounds = likely_bounds(edit rng)
    effort = "--max-steps {[500, 500, 12, 2][rng.below(4)]}"
    usual = invert_problem(problem, bounds, 4.0, effort)
    rescaled = invert_problem(problem, bounds, 4.0, "{effort} --rescale")
    (usual_covariance, usual_rest) = split_off_covariance(usual.stdout)
    (covariance, rest) = split_off_covariance(rescaled.stdout)
    expect rescaled.exit_code == usual.exit_code and rescaled.stderr == "" and rest == usual_rest

    // These are the correlation and the extra volume per unit of depth.
    if usual_covariance.starts_with("depth") and covariance.starts_with("depth") {
      expect covariance.lines()[3..5] == usual_covariance.lines()[3..]
    }
  })
}

test "a refusal reads the same with --rescale" with scenarios {
  with_tool(() => {
    stdout = """
      Refused: 2 distinct solutions are within 4 of the best misfit.

         east  north   depth  volume change   misfit  searches
      -3962.3   -6.5  1213.1         203758  76.5806       103
       3962.1   -6.8  1214.1         204027  76.7377       102

      Noise alone would give a misfit of about 14.
      Warning: the best misfit is far above that. Check the model, bounds and uncertainties.
      Searches: 256 finished.

      """

    for option in ["", "--rescale"] {
      expect invert(twin_peaks, options: "--volume 0:1e8 {option}") == refused(stdout)
    }
  })
}

test "--rescale keeps the other reasons why there's no covariance" with scenarios {
  with_tool(() => {
    still = "{header}A,0,0,0,0,0,1,1,1\nB,900,0,0,0,0,1,1,1"
    expect invert(still, options: "--rescale") == invert(still)
    for bound in ["--depth 2500:2500", "--depth 3000:4000"] {
      expect invert(caldera, options: "{bound} --rescale") == invert(caldera, options: bound)
    }
  })
}

test "with no measurement to spare, --rescale makes up no number" with scenarios {
  with_tool(() => {
    five = ascending.lines()[..6].join("\n")
    expect invert(scenes: [five], options: narrow).stdout.contains("depth standard deviation")
    run = invert(scenes: [five], options: "{narrow} --rescale")
    expect run.exit_code == 0
    expect split_off_covariance(run.stdout).0
      == undetermined("there are too few measurements to show a scatter for --rescale")
  })
}

test "with every movement left out, --rescale makes up no number" with scenarios {
  with_tool(() => {
    run = invert(caldera.replace("0.002,0.002,0.005", "2e6,2e6,5e6"), options: "{narrow} --rescale")
    expect run.stdout.contains("Warning: there are too few measurements to test the model.")
    expect split_off_covariance(run.stdout).0
      == undetermined("there are too few measurements to show a scatter for --rescale")
  })
}

test "with repeated rows that only seem to be spare, --rescale makes up no number" with scenarios {
  with_tool(() => {
    five = ascending.lines()[..6].join("\n")
    run = invert(scenes: [five, five], options: "{narrow} --rescale")
    expect run.exit_code == 0 and run.stdout.contains("misfit of about 5.")
    expect split_off_covariance(run.stdout).0
      == undetermined("the fit is exact, so it shows no scatter for --rescale")
  })
}

test "an exact fit is still called exact with 1e7 added to every move" with scenarios {
  with_tool(() => {
    for constant in [0.0, 1e7] {
      var levels = "{scene_header}"
      for station in survey.parse(caldera) {
        move = chamber.movement_at(station.place(), 0.2387)[2] + constant
        levels += "levels,{station.name},{station.east},{station.north},0,0,1,{move},0.001\n"
      }

      run = invert(scenes: [levels], options: "--volume 0:1e8 --rescale")
      expect run.exit_code == 0
      expect split_off_covariance(run.stdout).0
        == undetermined("the fit is exact, so it shows no scatter for --rescale")
    }
  })
}

test "a left-out value's own misfit counts as scatter" with scenarios {
  with_tool(() => {
    exact = header + """
      SUMMIT,0,0,-0.00888735752042495,0.005924905013616633,-9999,0.002,0.002,1000000
      RIM,2000,500,0.027157632391127715,0.011182554513993765,-999,0.002,0.002,1000000
      LAKE,-1500,1800,-0.0173435100080513,0.019270566675612555,-99,0.002,0.002,1000000

      """

    expect invert(exact, options: "{narrow} --rescale") == accepted("""
      Accepted: no other solution was found within 4 of the best misfit.

       east   north   depth  volume change       misfit  searches
      300.0  -200.0  2500.0          2e+06  0.000100989       256

      depth standard deviation        3.36738
      volume standard deviation       4756.32
      depth-volume covariance         15838.4
      depth-volume correlation        0.988891
      extra volume per unit of depth  1396.78
      deviations scaled by            0.00710596

      Stations that fit worst, as (predicted - measured) / uncertainty:
      station  east  north    up
      SUMMIT   0.00   0.00  0.01
      RIM      0.00   0.00  0.00
      LAKE     0.00   0.00  0.00

      Noise alone would give a misfit of about 2.
      Searches: 256 finished.

      """)
  })
}
