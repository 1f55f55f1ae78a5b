// Radar scenes and levelling, each with its unknown offset.
import random
import server/scenarios
import ../measurement { Reading }
import ../testing/drawn { any_scenes }
import ../testing/made_up { chamber, exact_scene, roomy, scene_alone, shifted, with_readings }
import ./command { invert, invert_problem, likely_bounds, with_tool }
import ./printed { accepted }
import ./samples { ascending, descending, narrow, scene_header, three_stations }

const two_scene_report = """
  Accepted: no other solution was found within 4 of the best misfit.

   east   north   depth  volume change   misfit  searches
  244.9  -196.9  2369.7    1.71164e+06  9.07998       256

  depth standard deviation        126.101
  volume standard deviation       210502
  depth-volume covariance         2.53201e+07
  depth-volume correlation        0.953879
  extra volume per unit of depth  1592.32

  Scenes, with each worst point's (predicted - measured) / uncertainty:
  scene       points       offset   misfit  worst point  error
  ascending        7  -0.00971415  4.55557  A3           -1.39
  descending       6    0.0335493  4.52441  D2            1.67

  Noise alone would give a misfit of about 7.
  Searches: 256 finished.

  """

// A source under the middle of this ring lifts all of it alike, but for the rounding of 0.1.
const ring = scene_header + """
  ring,E,1000.1,0,0,0,1,0.051,0.002
  ring,N,0.1,1000,0,0,1,0.049,0.002
  ring,SW,-599.9,-800,0,0,1,0.052,0.002

  """

// Returns the report's words, and apart from them the offset of scene S0, if it's shown.
fn split_off_offset(report: Str) -> (List<Text>, F64?) {
  var words: List<Text> = report.words().map(word => "{word}")
  row = words.find("S0") else return (words, none)
  offset = words.remove(row + 2).to_float()
  (words, offset)
}

test "levels alone are fitted, with their offset" with scenarios {
  with_tool(() => {
    levels = scene_header + """
      levels,BM1,0,0,0,0,1,0.0505,0.001
      levels,BM2,4000,0,0,0,1,0.0081,0.001
      levels,BM3,0,-4000,0,0,1,0.0097,0.002
      levels,BM4,7200,0,0,0,1,0,0.001

      """

    options = "--elastic 0.25 --east 0:0 --north 0:0 --depth 3000:3000 --volume 0:1e8"
    expect invert(scenes: [levels], options: options) == accepted("""
      Accepted: no other solution was found within 4 of the best misfit.

      east  north   depth  volume change    misfit  searches
       0.0    0.0  3000.0    1.92933e+06  0.518514       256

      The data can't determine the depth-volume covariance:
      --depth fixes the depth.

      Scenes, with each worst point's (predicted - measured) / uncertainty:
      scene   points       offset    misfit  worst point  error
      levels       4  -0.00310362  0.518514  BM3          -0.61

      Noise alone would give a misfit of about 2.
      Searches: 256 finished.

      """)
  })
}

test "every scenes file is read" with scenarios {
  with_tool(() => {
    expect invert(scenes: [ascending, descending], options: narrow) == accepted(two_scene_report)
  })
}

test "stations and points are fitted together" with scenarios {
  with_tool(() => {
    expect invert(three_stations, scenes: [ascending], options: narrow) == accepted("""
      Accepted: no other solution was found within 4 of the best misfit.

       east   north   depth  volume change   misfit  searches
      264.3  -231.2  2552.5    2.01577e+06  10.5311       256

      depth standard deviation        123.849
      volume standard deviation       202496
      depth-volume covariance         2.39082e+07
      depth-volume correlation        0.953325
      extra volume per unit of depth  1558.71

      Stations that fit worst, as (predicted - measured) / uncertainty:
      station   east  north     up
      LAKE      1.38   1.38  -0.20
      SUMMIT   -0.57  -1.15  -0.52
      RIM       0.28   1.01  -0.32

      Scenes, with each worst point's (predicted - measured) / uncertainty:
      scene      points      offset   misfit  worst point  error
      ascending       7  -0.0118336  3.56657  A5            1.21

      Noise alone would give a misfit of about 11.
      Searches: 256 finished.

      """)
  })
}

test "a scene may span files, and a constant changes only its offset" with scenarios {
  with_tool(() => {
    one = scene_header + """
      descending,D1,400,-300,0.62,-0.11,0.78,0.5958,0.003
      ascending,A1,0,0,-0.61,-0.11,0.78,0.0481,0.002
      descending,D2,-1700,-1200,0.62,-0.11,0.78,0.5377,0.003
      ascending,A2,-2000,500,-0.61,-0.11,0.78,0.0262,0.002
      descending,D3,2300,-400,0.62,-0.11,0.78,0.5736,0.003

      """

    two = scene_header + """
      ascending,A3,1800,900,-0.61,-0.11,0.78,0.0044,0.002
      descending,D4,100,2100,0.62,-0.11,0.78,0.5522,0.003
      ascending,A4,500,-2500,-0.61,-0.11,0.78,0.0122,0.002
      descending,D5,4800,3500,0.62,-0.11,0.78,0.5405,0.003
      ascending,A5,-700,2600,-0.61,-0.11,0.78,0.0037,0.002
      descending,D6,-4500,2000,0.62,-0.11,0.78,0.5326,0.003
      ascending,A6,-5000,-3000,-0.61,-0.11,0.78,-0.0027,0.004
      ascending,A7,5200,-1000,-0.61,-0.11,0.78,-0.0127,0.004

      """

    rows = """
      scene       points       offset   misfit  worst point  error
      descending       6     0.533549  4.52441  D2            1.67
      ascending        7  -0.00971415  4.55557  A3           -1.39
      """

    lines = two_scene_report.lines()
    expected = two_scene_report.replace(lines[12..15].join("\n"), rows)
    expect invert(scenes: [one, two], options: narrow) == accepted(expected)
  })
}

// The moves and the constants are whole multiples of 2^-20, so adding them involves no rounding,
// and the reports have to agree to the last digit.
test "a constant added to a scene's moves changes nothing but its offset" (seed: u32)
    with scenarios {
  with_tool(() => {
    var rng = random.new(seed)
    var problem = any_scenes(edit rng).problem
    bounds = likely_bounds(edit rng)
    problem.scenes[0] = with_readings(problem.scenes[0], (_, reading) => {
      Reading { ..reading, movement: (reading.movement * 1048576.0).round() / 1048576.0 }
    })

    usual = invert_problem(problem, bounds, 4.0)
    constant = [0.0078125, -3.0, 4096.0, -1e6][rng.below(4)]
    problem.scenes[0] = shifted(problem.scenes[0], constant)
    moved = invert_problem(problem, bounds, 4.0)
    (usual_words, usual_offset) = split_off_offset(usual.stdout)
    (moved_words, moved_offset) = split_off_offset(moved.stdout)
    expect moved.exit_code == usual.exit_code and moved_words == usual_words
    if usual_offset is some(before) {
      expect moved_offset is some(after)
        and after.is_near(before + constant, 1e-5 * (before.abs() + constant.abs()))
    }
  })
}

test "a scene whose moves are all equal has no source" with scenarios {
  with_tool(() => {
    level = scene_header + """
      ascending,A1,0,0,-0.61,-0.11,0.78,0.013,0.002
      ascending,A2,-2000,500,-0.61,-0.11,0.78,0.013,0.002
      ascending,A3,1800,900,-0.61,-0.11,0.78,0.013,0.002
      ascending,A4,500,-2500,-0.61,-0.11,0.78,0.013,0.002
      ascending,A5,-700,2600,-0.61,-0.11,0.78,0.013,0.002
      ascending,A6,-5000,-3000,-0.61,-0.11,0.78,0.013,0.004
      ascending,A7,5200,-1000,-0.61,-0.11,0.78,0.013,0.004

      """

    expect invert(scenes: [level]) == accepted("""
      Accepted: no other solution was found within 4 of the best misfit.

      east  north  depth  volume change  misfit  searches
       any    any    any              0       0       256

      The data can't determine the depth-volume covariance:
      the best fit has no volume change, so there's no source to locate.

      Scenes, with each worst point's (predicted - measured) / uncertainty:
      scene      points  offset  misfit  worst point  error
      ascending       7   0.013       0  A1            0.00

      Noise alone would give a misfit of about 2.
      Searches: 256 finished.

      """)
  })
}

test "if the offset hides every allowed source, no volume change is chosen" with scenarios {
  with_tool(() => {
    for depth in ["200:10000", "3000:3000"] {
      for volume in ["-1e8:1e8", "0:1e8", "1e5:1e7"] {
        run = invert(
          scenes: [ring],
          options: "--east 0.1:0.1 --north 0:0 --depth {depth} --volume {volume}",
        )
        expect run.exit_code == 3
      }
    }
  })
}

test "a station, or a place off the middle, settles what a ring of levels can't" with scenarios {
  with_tool(() => {
    expect invert(three_stations, scenes: [ring], options: "--east 0.1:0.1 --north 0:0").exit_code
      == 0
    expect invert(scenes: [ring], options: "--east 50:50 --north 0:0 --depth 3000:3000").exit_code
      == 0
  })
}

test "a straight line of levels can't tell a deep source from one to the side" with scenarios {
  with_tool(() => {
    line = List.filled_by(9, at => (1500.0 * F64(at - 4), 1000.0))
    problem = scene_alone(exact_scene(chamber, line))
    expect invert_problem(problem, roomy, 0.0).exit_code == 3
  })
}
