// README.md's examples and advice.
import server/scenarios { run_command, write_file }
import ../model { Problem }
import ../scene { Scene }
import ../testing/made_up { chamber, exact_scene, network, roomy, shifted }
import ../testing/plain_model
import ./command { invert, invert_problem, with_tool }
import ./printed { accepted, shown_fits }
import ./samples { caldera, radar }

const readme: Str = embed "../../README.md"
const surveys = embed "../../surveys/"

// Returns each indented block of the page, without its indent.
fn examples() -> List<Text> {
  readme.lines()
    .split_where(line => not line.is_empty() and not line.starts_with("    "))
    .map(block => "{block.map(line => line.trim_prefix("    ")).join("\n").trim()}")
    .filter(block => not block.is_empty())
}

test "each command in README.md prints the block that follows it" with scenarios {
  with_tool(() => {
    for (name, contents) in surveys { write_file("surveys/{name}", contents) }
    var command_count = 0
    blocks = examples()
    for at, block in blocks {
      arguments = block.strip_prefix("tmp/main ") else continue
      expect run_command(arguments.replace("\\\n", "")).stdout.contains(blocks[at + 1])
      command_count += 1
    }

    expect command_count == 5
  })
}

test "README.md's example prints what it says" with scenarios {
  with_tool(() => {
    expect invert(caldera, options: "--volume 0:1e8").stdout == """
      Accepted: no other solution was found within 4 of the best misfit.

       east   north   depth  volume change   misfit  searches
      267.5  -221.2  2562.9    2.04042e+06  19.7672       198

      depth standard deviation        145.051
      volume standard deviation       177054
      depth-volume covariance         2.41575e+07
      depth-volume correlation        0.940646
      extra volume per unit of depth  1148.18

      Stations that fit worst, as (predicted - measured) / uncertainty:
      station   east  north     up
      PASS     -0.55  -0.31  -2.37
      LAKE      1.28   1.42  -0.14
      FARM      0.09   0.20   1.60

      The next best solution has a misfit of 1127.64.

      Noise alone would give a misfit of about 20.
      Searches: 256 finished.

      """
  })
}

test "README.md's radar example prints what it says" with scenarios {
  with_tool(() => {
    expect invert(scenes: [radar], options: "--volume 0:1e8") == accepted("""
      Accepted: no other solution was found within 4 of the best misfit.

       east   north   depth  volume change   misfit  searches
      374.3  -233.7  2475.6    1.94369e+06  27.2018       135

      depth standard deviation        168.279
      volume standard deviation       160682
      depth-volume covariance         2.53221e+07
      depth-volume correlation        0.936493
      extra volume per unit of depth  894.213

      Scenes, with each worst point's (predicted - measured) / uncertainty:
      scene       points      offset   misfit  worst point  error
      ascending       16  -0.0117185  10.5669  A13          -1.52
      descending      16   0.0312515  16.6349  D1           -2.41

      The next best solution has a misfit of 631.357.

      Noise alone would give a misfit of about 26.
      Searches: 256 finished.

      """)
  })
}

// This follows README.md's advice for stations that share an unknown shift.
test "three scenes undo a shift that all the stations share" with scenarios {
  with_tool(() => {
    scenes = [
      ("east", [1.0, 0.0, 0.0], -0.003),
      ("north", [0.0, 1.0, 0.0], 0.005),
      ("up", [0.0, 0.0, 1.0], 0.008),
    ].map(((name, look, shift)) => {
      exact = exact_scene(chamber, network, look)
      Scene(name, shifted(exact, shift).points)
    })

    run = invert_problem(Problem { stations: [], scenes, elastic: plain_model.elastic }, roomy, 4.0)
    expect run.exit_code == 0
    expect shown_fits(run.stdout, roomy)[0].source == chamber
    expect run.stdout.contains("east        6  -0.003")
    expect run.stdout.contains("north       6   0.005")
    expect run.stdout.contains("up          6   0.008")
  })
}
