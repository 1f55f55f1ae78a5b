// These tests run the real main on a simulated machine.
import random
import server/scenarios
import ./bounds { Bounds }
import ./made_up { any_source, noisy_survey, plain_misfit, roomy, span }
import ./model { Problem }
import ./multistart { search_all }
import ./survey
import ./verdict
import ./end_to_end/command {
  StationCount, few_starts, invert, invert_problem, likely_bounds, with_tool,
}
import ./end_to_end/printed {
  accepted, is_refused_for_its_depth, refused, split_off_covariance, undetermined,
}
import ./end_to_end/samples {
  ascending, caldera, descending, header, huddle, narrow, radar, scene_header, three_stations,
  twin_peaks,
}

test "stations that are too close together are refused, or have no covariance" with scenarios {
  with_tool(() => {
    expect is_refused_for_its_depth(invert(huddle))
    expect invert(huddle, options: "--rescale") == invert(huddle)

    // These bounds leave no depth to hold.
    run = invert(huddle, options: "--depth 3000:5000")
    expect run.exit_code == 0
    expect run.stdout.contains("The data can't determine the depth-volume covariance")
  })
}

// Only the upward movements of a source 1,500 deep and 2,000 north of the line were measured.
test "a straight line of levels is refused, or has no covariance" with scenarios {
  with_tool(() => {
    var levels = "{header}"
    for at, up in [0.0048, 0.0122, 0.0383, 0.094, 0.0543, 0.0168, 0.0062] {
      levels += "L{at},{2000 * at - 6000},0,0,0,{up},1,1,0.002\n"
    }

    expect is_refused_for_its_depth(invert(levels))
    run = invert(levels, options: "--depth 1500:4000")
    expect run.exit_code == 0
    expect run.stdout.contains("The data can't determine the depth-volume covariance")
  })
}

test "movements that are left out don't count toward the misfit that noise gives" with scenarios {
  with_tool(() => {
    levels = caldera.replace("0.002,0.002,0.005", "1e9,1e9,0.0025")
    run = invert(levels)
    expect run.stdout.contains("Noise alone would give a misfit of about 4.")
    expect run.stdout.contains("Warning: the best misfit is far above that.")
  })
}

test "levels alone are fitted, with their offset" with scenarios {
  with_tool(() => {
    levels = scene_header + """
      levels,BM1,0,0,0,0,1,0.0505,0.001
      levels,BM2,4000,0,0,0,1,0.0081,0.001
      levels,BM3,0,-4000,0,0,1,0.0097,0.002
      levels,BM4,7200,0,0,0,1,0,0.001

      """

    options = "--elastic 0.25 --east 0:0 --north 0:0 --depth 3000:3000 --volume 0:1e8"
    expect invert(scenes: [levels], options: options) == accepted("""
      Accepted: no other solution was found within 4 of the best misfit.

      east  north   depth  volume change    misfit  searches
       0.0    0.0  3000.0    1.92933e+06  0.518514       256

      The data can't determine the depth-volume covariance:
      --depth fixes the depth.

      Scenes, with each worst point's (predicted - measured) / uncertainty:
      scene   points       offset    misfit  worst point  error
      levels       4  -0.00310362  0.518514  BM3          -0.61

      Noise alone would give a misfit of about 2.
      Searches: 256 finished.

      """)
  })
}

const two_scene_report = """
  Accepted: no other solution was found within 4 of the best misfit.

   east   north   depth  volume change   misfit  searches
  244.9  -196.9  2369.7    1.71164e+06  9.07998       256

  depth standard deviation        126.101
  volume standard deviation       210502
  depth-volume covariance         2.53201e+07
  depth-volume correlation        0.953879
  extra volume per unit of depth  1592.32

  Scenes, with each worst point's (predicted - measured) / uncertainty:
  scene       points       offset   misfit  worst point  error
  ascending        7  -0.00971415  4.55557  A3           -1.39
  descending       6    0.0335493  4.52441  D2            1.67

  Noise alone would give a misfit of about 7.
  Searches: 256 finished.

  """

test "every scenes file is read" with scenarios {
  with_tool(() => {
    expect invert(scenes: [ascending, descending], options: narrow) == accepted(two_scene_report)
  })
}

test "a scene may span files, and a constant changes only its offset" with scenarios {
  with_tool(() => {
    one = scene_header + """
      descending,D1,400,-300,0.62,-0.11,0.78,0.5958,0.003
      ascending,A1,0,0,-0.61,-0.11,0.78,0.0481,0.002
      descending,D2,-1700,-1200,0.62,-0.11,0.78,0.5377,0.003
      ascending,A2,-2000,500,-0.61,-0.11,0.78,0.0262,0.002
      descending,D3,2300,-400,0.62,-0.11,0.78,0.5736,0.003

      """

    two = scene_header + """
      ascending,A3,1800,900,-0.61,-0.11,0.78,0.0044,0.002
      descending,D4,100,2100,0.62,-0.11,0.78,0.5522,0.003
      ascending,A4,500,-2500,-0.61,-0.11,0.78,0.0122,0.002
      descending,D5,4800,3500,0.62,-0.11,0.78,0.5405,0.003
      ascending,A5,-700,2600,-0.61,-0.11,0.78,0.0037,0.002
      descending,D6,-4500,2000,0.62,-0.11,0.78,0.5326,0.003
      ascending,A6,-5000,-3000,-0.61,-0.11,0.78,-0.0027,0.004
      ascending,A7,5200,-1000,-0.61,-0.11,0.78,-0.0127,0.004

      """

    rows = """
      scene       points       offset   misfit  worst point  error
      descending       6     0.533549  4.52441  D2            1.67
      ascending        7  -0.00971415  4.55557  A3           -1.39
      """

    lines = two_scene_report.lines()
    expected = two_scene_report.replace(lines[12..15].join("\n"), rows)
    expect invert(scenes: [one, two], options: narrow) == accepted(expected)
  })
}

test "stations and points are fitted together" with scenarios {
  with_tool(() => {
    expect invert(three_stations, scenes: [ascending], options: narrow) == accepted("""
      Accepted: no other solution was found within 4 of the best misfit.

       east   north   depth  volume change   misfit  searches
      264.3  -231.2  2552.5    2.01577e+06  10.5311       256

      depth standard deviation        123.849
      volume standard deviation       202496
      depth-volume covariance         2.39082e+07
      depth-volume correlation        0.953325
      extra volume per unit of depth  1558.71

      Stations that fit worst, as (predicted - measured) / uncertainty:
      station   east  north     up
      LAKE      1.38   1.38  -0.20
      SUMMIT   -0.57  -1.15  -0.52
      RIM       0.28   1.01  -0.32

      Scenes, with each worst point's (predicted - measured) / uncertainty:
      scene      points      offset   misfit  worst point  error
      ascending       7  -0.0118336  3.56657  A5            1.21

      Noise alone would give a misfit of about 11.
      Searches: 256 finished.

      """)
  })
}

test "a scene whose moves are all equal has no source" with scenarios {
  with_tool(() => {
    level = scene_header + """
      ascending,A1,0,0,-0.61,-0.11,0.78,0.013,0.002
      ascending,A2,-2000,500,-0.61,-0.11,0.78,0.013,0.002
      ascending,A3,1800,900,-0.61,-0.11,0.78,0.013,0.002
      ascending,A4,500,-2500,-0.61,-0.11,0.78,0.013,0.002
      ascending,A5,-700,2600,-0.61,-0.11,0.78,0.013,0.002
      ascending,A6,-5000,-3000,-0.61,-0.11,0.78,0.013,0.004
      ascending,A7,5200,-1000,-0.61,-0.11,0.78,0.013,0.004

      """

    expect invert(scenes: [level]) == accepted("""
      Accepted: no other solution was found within 4 of the best misfit.

      east  north  depth  volume change  misfit  searches
       any    any    any              0       0       256

      The data can't determine the depth-volume covariance:
      the best fit has no volume change, so there's no source to locate.

      Scenes, with each worst point's (predicted - measured) / uncertainty:
      scene      points  offset  misfit  worst point  error
      ascending       7   0.013       0  A1            0.00

      Noise alone would give a misfit of about 2.
      Searches: 256 finished.

      """)
  })
}

// A source under the middle of this ring lifts all of it alike, but for the rounding of 0.1.
const ring = scene_header + """
  ring,E,1000.1,0,0,0,1,0.051,0.002
  ring,N,0.1,1000,0,0,1,0.049,0.002
  ring,SW,-599.9,-800,0,0,1,0.052,0.002

  """

test "if the offset hides every allowed source, no volume change is chosen" with scenarios {
  with_tool(() => {
    for depth in ["200:10000", "3000:3000"] {
      for volume in ["-1e8:1e8", "0:1e8", "1e5:1e7"] {
        run = invert(
          scenes: [ring],
          options: "--east 0.1:0.1 --north 0:0 --depth {depth} --volume {volume}",
        )
        expect run.exit_code == 3
      }
    }
  })
}

test "a station, or a place off the middle, settles what a ring of levels can't" with scenarios {
  with_tool(() => {
    expect invert(three_stations, scenes: [ring], options: "--east 0.1:0.1 --north 0:0").exit_code
      == 0
    expect invert(scenes: [ring], options: "--east 50:50 --north 0:0 --depth 3000:3000").exit_code
      == 0
  })
}

// Returns the report's words, and apart from them the offset of scene S0, if it's shown.
fn split_off_offset(report: Str) -> (List<Text>, F64?) {
  var words: List<Text> = report.words().map(word => "{word}")
  row = words.find("S0") else return (words, none)
  offset = words.remove(row + 2).to_float()
  (words, offset)
}

// The moves and the constants are whole multiples of 2^-20, so adding them involves no rounding,
// and the reports have to agree to the last digit.
test "a constant added to a scene's moves changes nothing but its offset" (seed: u32)
    with scenarios {
  with_tool(() => {
    var rng = random.new(seed)
    truth = any_source(edit rng)
    var problem = made_up.noisy_scenes(edit rng, truth)
    bounds = likely_bounds(edit rng)
    problem.scenes[0] = made_up.with_readings(problem.scenes[0], (_, reading) => {
      survey.Reading { ..reading, movement: (reading.movement * 1048576.0).round() / 1048576.0 }
    })

    usual = invert_problem(problem, bounds, 4.0)
    constant = [0.0078125, -3.0, 4096.0, -1e6][rng.below(4)]
    problem.scenes[0] = made_up.shifted(problem.scenes[0], constant)
    moved = invert_problem(problem, bounds, 4.0)
    (usual_words, usual_offset) = split_off_offset(usual.stdout)
    (moved_words, moved_offset) = split_off_offset(moved.stdout)
    expect moved.exit_code == usual.exit_code and moved_words == usual_words
    if usual_offset is some(before) {
      expect moved_offset is some(after)
        and after.is_near(before + constant, 1e-5 * (before.abs() + constant.abs()))
    }
  })
}

test "a straight line of levels can't tell a deep source from one to the side" with scenarios {
  with_tool(() => {
    line = List.filled_by(9, at => (1500.0 * F64(at - 4), 1000.0))
    problem = made_up.scene_alone(made_up.exact_scene(made_up.chamber, line))
    expect invert_problem(problem, roomy, 0.0).exit_code == 3
  })
}

// The sigmas are 0.4 of the noise that the survey was made with.
const overconfident = caldera.replace("0.002,0.002,0.005", "0.0008,0.0008,0.002")

const rescaled_report = """
  Accepted: no other solution was found within 4 of the best misfit.

   east   north   depth  volume change   misfit  searches
  267.5  -221.2  2562.9    2.04042e+06  123.545       256

  depth standard deviation        144.204
  volume standard deviation       176020
  depth-volume covariance         2.38763e+07
  depth-volume correlation        0.940646
  extra volume per unit of depth  1148.18
  deviations scaled by            2.48541

  Stations that fit worst, as (predicted - measured) / uncertainty:
  station   east  north     up
  PASS     -1.38  -0.78  -5.93
  LAKE      3.21   3.56  -0.35
  FARM      0.23   0.49   4.00

  Noise alone would give a misfit of about 20.
  Warning: the best misfit is far above that. Check the model, bounds and uncertainties.
  Searches: 256 finished.

  """

test "--rescale widens the deviations if the misfit is above the noise's" with scenarios {
  with_tool(() => {
    expect invert(overconfident, options: "{narrow} --rescale") == accepted(rescaled_report)
  })
}

test "without --rescale, the sigmas are taken as given" with scenarios {
  with_tool(() => {
    table = """
      depth standard deviation        58.0204
      volume standard deviation       70821.4
      depth-volume covariance         3.8652e+06
      depth-volume correlation        0.940646
      extra volume per unit of depth  1148.18
      """

    expected = rescaled_report.replace(rescaled_report.lines()[5..11].join("\n"), table)
    expect invert(overconfident, options: "{narrow}") == accepted(expected)
  })
}

test "--rescale narrows the deviations if the misfit is below the noise's" with scenarios {
  with_tool(() => {
    timid = caldera.replace("0.002,0.002,0.005", "0.004,0.004,0.01")
    expect invert(timid, options: "{narrow} --rescale") == accepted("""
      Accepted: no other solution was found within 4 of the best misfit.

       east   north   depth  volume change   misfit  searches
      267.5  -221.2  2562.9    2.04042e+06  4.94181       256

      depth standard deviation        144.204
      volume standard deviation       176020
      depth-volume covariance         2.38763e+07
      depth-volume correlation        0.940646
      extra volume per unit of depth  1148.18
      deviations scaled by            0.497082

      Stations that fit worst, as (predicted - measured) / uncertainty:
      station   east  north     up
      PASS     -0.28  -0.16  -1.19
      LAKE      0.64   0.71  -0.07
      FARM      0.05   0.10   0.80

      Noise alone would give a misfit of about 20.
      Searches: 256 finished.

      """)
  })
}

test "--rescale counts each scene's offset as a free parameter" with scenarios {
  with_tool(() => {
    points = radar.replace(",0.002\n", ",0.001\n")
    expect invert(scenes: [points], options: "{narrow} --rescale") == accepted("""
      Accepted: no other solution was found within 4 of the best misfit.

       east   north   depth  volume change   misfit  searches
      374.3  -233.7  2475.6    1.94369e+06  108.807       256

      depth standard deviation        172.124
      volume standard deviation       164353
      depth-volume covariance         2.64926e+07
      depth-volume correlation        0.936493
      extra volume per unit of depth  894.213
      deviations scaled by            2.0457

      Scenes, with each worst point's (predicted - measured) / uncertainty:
      scene       points      offset   misfit  worst point  error
      ascending       16  -0.0117185  42.2675  A13          -3.04
      descending      16   0.0312515  66.5397  D1           -4.83

      Noise alone would give a misfit of about 26.
      Warning: the best misfit is far above that. Check the model, bounds and uncertainties.
      Searches: 256 finished.

      """)
  })
}

test "--rescale counts no fixed parameter, and no movement that's left out" with scenarios {
  with_tool(() => {
    partial = header + """
      SUMMIT,0,0,-0.0063,0.0088,0.0744,0.001,0.001,0.003
      RIM,2000,500,0.0256,0.009,0.0401,0.001,0.001,0.003
      LAKE,-1500,1800,-0.0194,0.0164,0.0251,0.001,0.001,0.003
      RIDGE,-2500,-1000,0,0,0.0165,1000,1000,0.003
      FARM,900,-3200,0.0047,-0.0234,0.0118,0.001,0.001,0.003

      """

    options = "{narrow} --east 300:300 --north -200:-200 --rescale"
    expect invert(partial, options: options) == accepted("""
      Accepted: no other solution was found within 4 of the best misfit.

       east   north   depth  volume change   misfit  searches
      300.0  -200.0  2485.8    1.91352e+06  39.7039       256

      depth standard deviation        168.706
      volume standard deviation       216989
      depth-volume covariance         3.48149e+07
      depth-volume correlation        0.951035
      extra volume per unit of depth  1223.22
      deviations scaled by            1.89985

      Stations that fit worst, as (predicted - measured) / uncertainty:
      station   east  north     up
      SUMMIT   -2.35  -3.04  -0.92
      LAKE      2.67   2.18  -0.67
      FARM     -0.23   1.03   2.25

      Noise alone would give a misfit of about 11.
      Warning: the best misfit is far above that. Check the model, bounds and uncertainties.
      Searches: 256 finished.

      """)
  })
}

test "--rescale scales stations and points together" with scenarios {
  with_tool(() => {
    stations = header + """
      SUMMIT,0,0,-0.0063,0.0088,0.0744,0.001,0.001,0.003
      RIM,2000,500,0.0256,0.009,0.0401,0.001,0.001,0.003
      LAKE,-1500,1800,-0.0194,0.0164,0.0251,0.001,0.001,0.003
      RIDGE,-2500,-1000,-0.0234,-0.0057,0.0165,0.001,0.001,0.003

      """

    points = scene_header + """
      ascending,A1,-4500,4500,-0.61,-0.11,0.78,-0.0088,0.001
      ascending,A3,1500,4500,-0.61,-0.11,0.78,-0.008,0.001
      ascending,A5,-4500,1500,-0.61,-0.11,0.78,-0.0024,0.001
      ascending,A7,1500,1500,-0.61,-0.11,0.78,0.0033,0.001
      ascending,A9,-4500,-1500,-0.61,-0.11,0.78,-0.0005,0.001
      ascending,A11,1500,-1500,-0.61,-0.11,0.78,0.012,0.001
      ascending,A13,-4500,-4500,-0.61,-0.11,0.78,-0.0012,0.001
      ascending,A15,1500,-4500,-0.61,-0.11,0.78,-0.0062,0.001

      """

    expect invert(stations, scenes: [points], options: "{narrow} --rescale") == accepted("""
      Accepted: no other solution was found within 4 of the best misfit.

       east   north   depth  volume change   misfit  searches
      318.6  -253.0  2572.5    2.01922e+06  65.6509       256

      depth standard deviation        185.872
      volume standard deviation       238430
      depth-volume covariance         4.20888e+07
      depth-volume correlation        0.949712
      extra volume per unit of depth  1218.26
      deviations scaled by            2.09206

      Stations that fit worst, as (predicted - measured) / uncertainty:
      station   east  north     up
      LAKE      2.91   2.21  -0.59
      SUMMIT   -2.39  -1.90  -1.41
      RIM      -0.02   2.46  -0.32

      Scenes, with each worst point's (predicted - measured) / uncertainty:
      scene      points      offset   misfit  worst point  error
      ascending       8  -0.0121663  31.8742  A13          -3.09

      Noise alone would give a misfit of about 15.
      Warning: the best misfit is far above that. Check the model, bounds and uncertainties.
      Searches: 256 finished.

      """)
  })
}

test "a refusal reads the same with --rescale" with scenarios {
  with_tool(() => {
    stdout = """
      Refused: 2 distinct solutions are within 4 of the best misfit.

         east  north   depth  volume change   misfit  searches
      -3962.3   -6.5  1213.1         203758  76.5806       103
       3962.1   -6.8  1214.1         204027  76.7377       102

      Noise alone would give a misfit of about 14.
      Warning: the best misfit is far above that. Check the model, bounds and uncertainties.
      Searches: 256 finished.

      """

    for option in ["", "--rescale"] {
      expect invert(twin_peaks, options: "--volume 0:1e8 {option}") == refused(stdout)
    }
  })
}

test "--rescale changes nothing but an accepted fit's covariance" (
  seed: u32,
  stations: StationCount,
) with scenarios {
  with_tool(() => {
    var rng = random.new(seed)
    truth = any_source(edit rng)
    drawn = if rng.chance(0.5) {
      noisy_survey(edit rng, truth, stations)
    } else {
      made_up.noisy_scenes(edit rng, truth)
    }

    problem = made_up.with_sigmas_times(drawn, 10.0.pow(4.0 * rng.float() - 2.0))
    bounds = likely_bounds(edit rng)
    effort = "--max-steps {[500, 500, 12, 2][rng.below(4)]}"
    usual = invert_problem(problem, bounds, 4.0, effort)
    rescaled = invert_problem(problem, bounds, 4.0, "{effort} --rescale")
    (usual_covariance, usual_rest) = split_off_covariance(usual.stdout)
    (covariance, rest) = split_off_covariance(rescaled.stdout)
    expect rescaled.exit_code == usual.exit_code and rescaled.stderr == "" and rest == usual_rest

    // These are the correlation and the extra volume per unit of depth.
    if usual_covariance.starts_with("depth") and covariance.starts_with("depth") {
      expect covariance.lines()[3..5] == usual_covariance.lines()[3..]
    }
  })
}

test "with --rescale, only the proportions of the sigmas matter to the covariance" with scenarios {
  with_tool(() => {
    expected = rescaled_report.lines()[5..10]
    for sigmas in ["2e-6,2e-6,5e-6", "0.002,0.002,0.005", "2,2,5", "2e5,2e5,5e5"] {
      run = invert(caldera.replace("0.002,0.002,0.005", sigmas), options: "{narrow} --rescale")
      expect run.stdout.lines()[5..10] == expected
    }
  })
}

test "with no measurement to spare, --rescale makes up no number" with scenarios {
  with_tool(() => {
    five = ascending.lines()[..6].join("\n")
    expect invert(scenes: [five], options: narrow).stdout.contains("depth standard deviation")
    run = invert(scenes: [five], options: "{narrow} --rescale")
    expect run.exit_code == 0
    expect split_off_covariance(run.stdout).0
      == undetermined("there are too few measurements to show a scatter for --rescale")
  })
}

test "with every movement left out, --rescale makes up no number" with scenarios {
  with_tool(() => {
    run = invert(caldera.replace("0.002,0.002,0.005", "2e6,2e6,5e6"), options: "{narrow} --rescale")
    expect run.stdout.contains("Warning: there are too few measurements to test the model.")
    expect split_off_covariance(run.stdout).0
      == undetermined("there are too few measurements to show a scatter for --rescale")
  })
}

test "with repeated rows that only seem to be spare, --rescale makes up no number" with scenarios {
  with_tool(() => {
    five = ascending.lines()[..6].join("\n")
    run = invert(scenes: [five, five], options: "{narrow} --rescale")
    expect run.exit_code == 0 and run.stdout.contains("misfit of about 5.")
    expect split_off_covariance(run.stdout).0
      == undetermined("the fit is exact, so it shows no scatter for --rescale")
  })
}

test "--rescale keeps the other reasons why there's no covariance" with scenarios {
  with_tool(() => {
    still = "{header}A,0,0,0,0,0,1,1,1\nB,900,0,0,0,0,1,1,1"
    expect invert(still, options: "--rescale") == invert(still)
    for bound in ["--depth 2500:2500", "--depth 3000:4000"] {
      expect invert(caldera, options: "{bound} --rescale") == invert(caldera, options: bound)
    }
  })
}

// These were made from 3e6 at (1000, -1000), 2500 deep. Only rounding bends the line.
const line_of_levels = scene_header + """
  line,B1,-5438,-2536,0,0,1,0.005,0.001
  line,B2,-4078,-1902,0,0,1,0.01,0.001
  line,B3,-2719,-1268,0,0,1,0.02,0.001
  line,B4,-1359,-634,0,0,1,0.043,0.001
  line,B5,0,0,0,0,1,0.076,0.001
  line,B6,1359,634,0,0,1,0.066,0.001
  line,B7,2719,1268,0,0,1,0.033,0.001
  line,B8,4078,1902,0,0,1,0.015,0.001

  """

test "a line of levels that fits twice the depth as well is refused" with scenarios {
  with_tool(() => {
    expect invert(scenes: [line_of_levels], options: "--volume 0:1e8") == refused("""
      Refused: fits at very different depths are within 4 of the best misfit.

        east   north  depth  volume change    misfit
      -739.7  2736.1  200.0    3.62918e+07  0.363951
      -730.6  2716.5  400.0    1.81458e+07  0.363959

      Noise alone would give a misfit of about 3.
      Searches: 256 finished.

      """)
  })
}

test "a ring of levels that fits half the depth as well is refused" with scenarios {
  with_tool(() => {
    levels = scene_header + """
      ring,B1,2298,1928,0,0,1,0.035,0.001
      ring,B2,521,2954,0,0,1,0.023,0.001
      ring,B3,-1500,2598,0,0,1,0.017,0.001
      ring,B4,-2819,1026,0,0,1,0.016,0.001
      ring,B5,-2819,-1026,0,0,1,0.018,0.001
      ring,B6,-1500,-2598,0,0,1,0.026,0.001
      ring,B7,521,-2954,0,0,1,0.04,0.001
      ring,B8,2298,-1928,0,0,1,0.057,0.001
      ring,B9,3000,0,0,0,1,0.053,0.001

      """

    options = "--east 0:4000 --north -2000:0 --depth 1500:4000 --volume 1e5:1e8"
    expect invert(scenes: [levels], options: options) == refused("""
      Refused: fits at very different depths are within 4 of the best misfit.

        east   north   depth  volume change    misfit
      1753.2  -852.5  4000.0    4.36402e+06  0.492306
       845.3  -410.9  2000.0    2.92025e+06  0.493175

      Noise alone would give a misfit of about 4.
      Searches: 256 finished.

      """)
  })
}

test "one site with two marks is refused" with scenarios {
  with_tool(() => {
    site = header + """
      A,1000,500,0.02,0.01,0.05,0.002,0.002,0.005
      B,1003,504,0.021,0.008,0.046,0.002,0.002,0.005

      """

    expect invert(site, options: "--volume 0:1e8") == refused("""
      Refused: fits at very different depths are within 4 of the best misfit.

         east   north   depth  volume change   misfit
        -3269   -1373   10000     2.7016e+07  0.94751
      -1134.0  -435.6  5000.0    6.75397e+06   0.9501

      Noise alone would give a misfit of about 2.
      Searches: 256 finished.

      """)
  })
}

test "a signal that's weaker than its noise is refused, with or without --rescale" with scenarios {
  with_tool(() => {
    faint = header + """
      SUMMIT,0.0,0.0,-0.0003,0.0004,0.0037,0.002,0.002,0.005
      RIM,2000.0,500.0,0.0013,0.0004,0.002,0.002,0.002,0.005
      LAKE,-1500.0,1800.0,-0.001,0.0008,0.0013,0.002,0.002,0.005
      RIDGE,-2500.0,-1000.0,-0.0012,-0.0003,0.0008,0.002,0.002,0.005
      FARM,900.0,-3200.0,0.0002,-0.0012,0.0006,0.002,0.002,0.005
      PASS,4500.0,4000.0,0.0004,0.0004,0.0008,0.002,0.002,0.005
      COAST,-5200.0,-4100.0,-0.0003,-0.0003,0.0005,0.002,0.002,0.005
      MAST,300.0,3600.0,0.0,0.0011,0.0005,0.002,0.002,0.005

      """

    options = "--east -2000:2000 --north -2000:2000 --depth 1000:6000 --volume 0:1e8"
    for option in ["", "--rescale"] {
      expect invert(faint, options: "{options} {option}") == refused("""
        Refused: fits at very different depths are within 4 of the best misfit.

         east   north   depth  volume change     misfit
        267.0  -185.0  2587.5         104035  0.0575811
         88.6  -102.7  1293.8        38788.1   0.469751
        384.4  -325.7  5175.1         305294   0.400052

        Noise alone would give a misfit of about 20.
        Searches: 256 finished.

        """)
    }
  })
}

test "a fit on a bound is accepted if half its depth fits clearly worse" with scenarios {
  with_tool(() => {
    expect invert(caldera, options: "{narrow} --depth 1000:2300") == accepted("""
      Accepted: no other solution was found within 4 of the best misfit.

       east   north   depth  volume change  misfit  searches
      230.6  -208.0  2300.0    1.74905e+06  23.184       256

      The data can't determine the depth-volume covariance:
      the fit rests on a bound of --depth.

      Stations that fit worst, as (predicted - measured) / uncertainty:
      station   east  north     up
      PASS     -0.93  -0.73  -2.55
      LAKE      1.34   1.50  -0.58
      RIM       1.06   1.05  -0.81

      Noise alone would give a misfit of about 20.
      Searches: 256 finished.

      """)
  })
}

// This is what a user would do to check a depth: fix it, and compare the misfits.
fn fits_at_depth(problem: Problem, bounds: Bounds, depth: F64, ceiling: F64) -> Bool {
  if not bounds.depth.has(depth) { return false }
  held = Bounds { ..bounds, depth: span(depth, depth) }
  search_all(problem, held, few_starts).any(search => {
    search is :finished(fit) and plain_misfit(problem, fit.source) <= ceiling
  })
}

test "a source with no covariance is never accepted if half or twice its depth fits as well" (
  seed: u32,
) with scenarios {
  with_tool(() => {
    var rng = random.new(seed)
    truth = any_source(edit rng)
    problem = made_up.weak_problem(edit rng, truth)
    bounds = likely_bounds(edit rng)
    margin = [0.1, 4.0, 100.0][rng.below(3)]
    searches = search_all(problem, bounds, few_starts)
    :accepted(only, _) = verdict.decide(searches, margin) else return
    best = only.fit
    has_other_depth = best.source.volume != 0.0 and [0.5, 2.0].any(factor => {
      fits_at_depth(problem, bounds, factor * best.source.depth, best.misfit + margin)
    })

    run = invert_problem(problem, bounds, margin)
    has_covariance = run.stdout.contains("depth standard deviation")
    expect run.exit_code == if has_other_depth and not has_covariance { 3 } else { 0 }
    expect invert_problem(problem, bounds, margin, "--rescale").exit_code == run.exit_code
  })
}

test "measurements with a sigma of 1e6 don't shrink the rescaled deviations" with scenarios {
  with_tool(() => {
    var stations = "{header}", points = "{radar}"
    for line in caldera.lines()[1..] {
      stations += "{line.split(',').list()[..5].join(",")},-9999,0.002,0.002,1000000\n"
    }

    for at in 0..10 {
      points += "ascending,M{at},{500 * at},100,-0.61,-0.11,0.78,0,1000000\n"
    }

    expect invert(stations, scenes: [points], options: "{narrow} --rescale") == accepted("""
      Accepted: no other solution was found within 4 of the best misfit.

       east   north   depth  volume change   misfit  searches
      326.3  -246.3  2605.0    2.07407e+06  37.6396       256

      depth standard deviation        120.011
      volume standard deviation       131819
      depth-volume covariance         1.49255e+07
      depth-volume correlation        0.94348
      extra volume per unit of depth  1036.31
      deviations scaled by            0.946668

      Stations that fit worst, as (predicted - measured) / uncertainty:
      station   east  north    up
      LAKE      1.35   1.16  0.01
      SUMMIT   -1.26  -1.08  0.01
      RIM       0.02   1.22  0.01

      Scenes, with each worst point's (predicted - measured) / uncertainty:
      scene       points      offset   misfit  worst point  error
      ascending       26  -0.0121846  11.7926  A13          -1.46
      descending      16   0.0307789   16.779  D1           -2.62

      Noise alone would give a misfit of about 42.
      Searches: 256 finished.

      """)
  })
}

test "an exact fit is still called exact with 1e7 added to every move" with scenarios {
  with_tool(() => {
    for constant in [0.0, 1e7] {
      var levels = "{scene_header}"
      for station in survey.parse(caldera) {
        move = made_up.chamber.movement_at(station.place(), 0.2387)[2] + constant
        levels += "levels,{station.name},{station.east},{station.north},0,0,1,{move},0.001\n"
      }

      run = invert(scenes: [levels], options: "--volume 0:1e8 --rescale")
      expect run.exit_code == 0
      expect split_off_covariance(run.stdout).0
        == undetermined("the fit is exact, so it shows no scatter for --rescale")
    }
  })
}
