// Fits whose depth the data can't tell.
import random
import server/scenarios
import ../bounds { Bounds }
import ../model { Problem }
import ../multistart { search_all }
import ../testing/drawn { any_source, weak_problem }
import ../testing/made_up { span }
import ../testing/plain_model { plain_misfit }
import ../verdict
import ./command { few_starts, invert, invert_problem, likely_bounds, with_tool }
import ./printed { accepted, is_refused_for_its_depth, refused }
import ./samples { caldera, header, huddle, narrow, scene_header }

// These were made from 3e6 at (1000, -1000), 2500 deep. Only rounding bends the line.
const line_of_levels: Str = embed "../../surveys/line-of-levels.csv"

// This is what a user would do to check a depth: fix it, and compare the misfits.
fn fits_at_depth(problem: Problem, bounds: Bounds, depth: F64, ceiling: F64) -> Bool {
  if not bounds.depth.has(depth) { return false }
  held = Bounds { ..bounds, depth: span(depth, depth) }
  search_all(problem, held, few_starts).any(search => {
    search is :finished(fit) and plain_misfit(problem, fit.source) <= ceiling
  })
}

test "a line of levels that fits twice the depth as well is refused" with scenarios {
  with_tool(() => {
    expect invert(scenes: [line_of_levels], options: "--volume 0:1e8") == refused("""
      Refused: fits at very different depths are within 4 of the best misfit.

        east   north  depth  volume change    misfit
      -739.7  2736.1  200.0    3.62918e+07  0.363951
      -730.6  2716.5  400.0    1.81458e+07  0.363959

      Noise alone would give a misfit of about 3.
      Searches: 256 finished.

      """)
  })
}

test "a ring of levels that fits half the depth as well is refused" with scenarios {
  with_tool(() => {
    levels = scene_header + """
      ring,B1,2298,1928,0,0,1,0.035,0.001
      ring,B2,521,2954,0,0,1,0.023,0.001
      ring,B3,-1500,2598,0,0,1,0.017,0.001
      ring,B4,-2819,1026,0,0,1,0.016,0.001
      ring,B5,-2819,-1026,0,0,1,0.018,0.001
      ring,B6,-1500,-2598,0,0,1,0.026,0.001
      ring,B7,521,-2954,0,0,1,0.04,0.001
      ring,B8,2298,-1928,0,0,1,0.057,0.001
      ring,B9,3000,0,0,0,1,0.053,0.001

      """

    options = "--east 0:4000 --north -2000:0 --depth 1500:4000 --volume 1e5:1e8"
    expect invert(scenes: [levels], options: options) == refused("""
      Refused: fits at very different depths are within 4 of the best misfit.

        east   north   depth  volume change    misfit
      1753.2  -852.5  4000.0    4.36402e+06  0.492306
       845.3  -410.9  2000.0    2.92025e+06  0.493175

      Noise alone would give a misfit of about 4.
      Searches: 256 finished.

      """)
  })
}

test "one site with two marks is refused" with scenarios {
  with_tool(() => {
    site = header + """
      A,1000,500,0.02,0.01,0.05,0.002,0.002,0.005
      B,1003,504,0.021,0.008,0.046,0.002,0.002,0.005

      """

    expect invert(site, options: "--volume 0:1e8") == refused("""
      Refused: fits at very different depths are within 4 of the best misfit.

         east   north   depth  volume change   misfit
        -3269   -1373   10000     2.7016e+07  0.94751
      -1134.0  -435.6  5000.0    6.75397e+06   0.9501

      Noise alone would give a misfit of about 2.
      Searches: 256 finished.

      """)
  })
}

test "a signal that's weaker than its noise is refused, with or without --rescale" with scenarios {
  with_tool(() => {
    faint = header + """
      SUMMIT,0.0,0.0,-0.0003,0.0004,0.0037,0.002,0.002,0.005
      RIM,2000.0,500.0,0.0013,0.0004,0.002,0.002,0.002,0.005
      LAKE,-1500.0,1800.0,-0.001,0.0008,0.0013,0.002,0.002,0.005
      RIDGE,-2500.0,-1000.0,-0.0012,-0.0003,0.0008,0.002,0.002,0.005
      FARM,900.0,-3200.0,0.0002,-0.0012,0.0006,0.002,0.002,0.005
      PASS,4500.0,4000.0,0.0004,0.0004,0.0008,0.002,0.002,0.005
      COAST,-5200.0,-4100.0,-0.0003,-0.0003,0.0005,0.002,0.002,0.005
      MAST,300.0,3600.0,0.0,0.0011,0.0005,0.002,0.002,0.005

      """

    options = "--east -2000:2000 --north -2000:2000 --depth 1000:6000 --volume 0:1e8"
    for option in ["", "--rescale"] {
      expect invert(faint, options: "{options} {option}") == refused("""
        Refused: fits at very different depths are within 4 of the best misfit.

         east   north   depth  volume change     misfit
        267.0  -185.0  2587.5         104035  0.0575811
         88.6  -102.7  1293.8        38788.1   0.469751
        384.4  -325.7  5175.1         305294   0.400052

        Noise alone would give a misfit of about 20.
        Searches: 256 finished.

        """)
    }
  })
}

test "stations that are too close together are refused, or have no covariance" with scenarios {
  with_tool(() => {
    expect is_refused_for_its_depth(invert(huddle))
    expect invert(huddle, options: "--rescale") == invert(huddle)

    // These bounds leave no depth to hold.
    run = invert(huddle, options: "--depth 3000:5000")
    expect run.exit_code == 0
    expect run.stdout.contains("The data can't determine the depth-volume covariance")
  })
}

// Only the upward movements of a source 1,500 deep and 2,000 north of the line were measured.
test "a straight line of levels is refused, or has no covariance" with scenarios {
  with_tool(() => {
    var levels = "{header}"
    for at, up in [0.0048, 0.0122, 0.0383, 0.094, 0.0543, 0.0168, 0.0062] {
      levels += "L{at},{2000 * at - 6000},0,0,0,{up},1,1,0.002\n"
    }

    expect is_refused_for_its_depth(invert(levels))
    run = invert(levels, options: "--depth 1500:4000")
    expect run.exit_code == 0
    expect run.stdout.contains("The data can't determine the depth-volume covariance")
  })
}

test "a fit on a bound is accepted if half its depth fits clearly worse" with scenarios {
  with_tool(() => {
    expect invert(caldera, options: "{narrow} --depth 1000:2300") == accepted("""
      Accepted: no other solution was found within 4 of the best misfit.

       east   north   depth  volume change  misfit  searches
      230.6  -208.0  2300.0    1.74905e+06  23.184       256

      The data can't determine the depth-volume covariance:
      the fit rests on a bound of --depth.

      Stations that fit worst, as (predicted - measured) / uncertainty:
      station   east  north     up
      PASS     -0.93  -0.73  -2.55
      LAKE      1.34   1.50  -0.58
      RIM       1.06   1.05  -0.81

      Noise alone would give a misfit of about 20.
      Searches: 256 finished.

      """)
  })
}

test "a fixed volume has no covariance, and is accepted if no held depth fits as well"
    with scenarios {
  with_tool(() => {
    expect invert(caldera, options: "{narrow} --volume 1.8e6:1.8e6") == accepted("""
      Accepted: no other solution was found within 4 of the best misfit.

       east   north   depth  volume change   misfit  searches
      241.4  -211.3  2371.1        1.8e+06  21.7598       256

      The data can't determine the depth-volume covariance:
      --volume fixes the volume.

      Stations that fit worst, as (predicted - measured) / uncertainty:
      station   east  north     up
      PASS     -0.88  -0.67  -2.52
      LAKE      1.43   1.35  -0.52
      MAST     -0.06  -1.50   0.07

      Noise alone would give a misfit of about 21.
      Searches: 256 finished.

      """)
  })
}

test "an unresolved depth is accepted if the bounds leave no depth to hold" with scenarios {
  with_tool(() => {
    vague = caldera.replace("0.002,0.002,0.005", "0.04,0.04,0.1")
    expect invert(vague, options: narrow) == accepted("""
      Accepted: no other solution was found within 4 of the best misfit.

       east   north   depth  volume change     misfit  searches
      267.5  -221.2  2562.9    2.04042e+06  0.0494181       256

      The data can't determine the depth-volume covariance:
      the depth's standard deviation would exceed the depth itself.

      Stations that fit worst, as (predicted - measured) / uncertainty:
      station   east  north     up
      PASS     -0.03  -0.02  -0.12
      LAKE      0.06   0.07  -0.01
      FARM      0.00   0.01   0.08

      Noise alone would give a misfit of about 20.
      Searches: 256 finished.

      """)
  })
}

test "a source with no covariance is never accepted if half or twice its depth fits as well" (
  seed: u32,
) with scenarios {
  with_tool(() => {
    var rng = random.new(seed)
    truth = any_source(edit rng)
    problem = weak_problem(edit rng, truth)
    bounds = likely_bounds(edit rng)
    margin = [0.1, 4.0, 100.0][rng.below(3)]
    searches = search_all(problem, bounds, few_starts)
    :accepted(only, _) = verdict.decide(searches, margin) else return
    best = only.fit
    has_other_depth = best.source.volume != 0.0 and [0.5, 2.0].any(factor => {
      fits_at_depth(problem, bounds, factor * best.source.depth, best.misfit + margin)
    })

    run = invert_problem(problem, bounds, margin)
    has_covariance = run.stdout.contains("depth standard deviation")
    expect run.exit_code == if has_other_depth and not has_covariance { 3 } else { 0 }
    expect invert_problem(problem, bounds, margin, "--rescale").exit_code == run.exit_code
  })
}
