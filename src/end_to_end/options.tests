// The command line.
import server/scenarios { run_command }
import ./command { invert, with_tool }
import ./printed { bad_input }
import ./samples { caldera, header }

test "the seed chooses the starting points" with scenarios {
  with_tool(() => {
    lone = "{header}A,0,0,0.01,0.02,0.05,0.002,0.002,0.005"
    usual = invert(lone)
    expect invert(lone, options: "--seed 1") == usual
    expect invert(lone, options: "--seed 2") != usual
  })
}

test "bad options are refused" with scenarios {
  with_tool(() => {
    for (option, message) in [
      ("--depth 0:1", "--depth must stay above zero, since the source is underground"),
      ("--east 2:1", "--east must be LOW:HIGH, two numbers with the lower first"),
      ("--north 2", "--north must be LOW:HIGH, two numbers with the lower first"),
      ("--margin -1", "--margin: must be zero or more"),
      ("--elastic 0", "--elastic: must be above zero"),
      ("--starts 0", "--starts: must be at least 1"),
    ] {
      expect invert(caldera, options: option) == bad_input("{message} (see --help)")
    }
  })
}

test "there has to be a survey or a scenes file" with scenarios {
  with_tool(() => {
    expect invert() == bad_input("give a SURVEY, --scenes FILE or both (see --help)")
  })
}

test "--rescale is in the help, and takes no value" with scenarios {
  with_tool(() => {
    expect run_command("--help").stdout.contains("--rescale          scale the covariance")
    expect invert(caldera, options: "--rescale=2").exit_code == 2
  })
}
