import cli
import io
import system
import ./bounds { Bounds, Interval }
import ./fit { Misfit }
import ./model { Problem }
import ./multistart { Count, Effort, default_effort, search_all }
import ./report { Report }
import ./survey { Positive }
import ./verdict { Verdict, decide }

// Estimates a buried pressure source from measured ground movement.
//
// SURVEY is a CSV file with the columns station, east, north, move_east, move_north, move_up,
// sigma_east, sigma_north and sigma_up. Use one unit of length throughout, and its cube for volume.
//
// Exits with 0 for an accepted fit, 2 for bad input, 3 for rival solutions, and 4 if unfinished
// searches leave no answer.
data Options {
  survey: cli.File,
  elastic: Positive,  // movement = volume change * this / distance squared
  east: Interval,  // bounds on the source's east position
  north: Interval,  // bounds on its north position
  depth: Interval,  // bounds on its depth, above zero
  volume: Interval,  // bounds on its volume change
  margin: Misfit,  // refuse if another solution is this close to the best misfit
  starts: Count = default_effort.starts,  // how many searches to run
  max_steps: Count = default_effort.max_steps,  // leave a search unfinished after this many steps
  seed: Int = default_effort.seed,  // chooses the starting points
} where depth.low > 0.0, "--depth must stay above zero, since the source is underground"

Options is cli.Cli {
  survey as "SURVEY",
  east as "--east LOW:HIGH",
  north as "--north LOW:HIGH",
  depth as "--depth LOW:HIGH",
  volume as "--volume LOW:HIGH"
}

table exit_code(verdict: Verdict) -> u8 {
  :accepted(_, _)                  => 0
  :ambiguous(_)                    => 3
  :outdone(_) or :nothing_finished => 4
}

fn main() -> u8 {
  options = cli.read<Options>("mogi") catch e { return cli.report(e) }
  stations = survey.parse(io.read_text(options.survey.path())) catch e {
    return io.report(2, "mogi: {system.unquoted_line("{e}")}")
  }

  problem = Problem { stations, elastic: options.elastic }
  bounds = Bounds {
    east: options.east,
    north: options.north,
    depth: options.depth,
    volume: options.volume,
  }

  effort = Effort { starts: options.starts, max_steps: options.max_steps, seed: options.seed }
  searches = search_all(problem, bounds, effort)
  verdict = decide(searches, options.margin)
  report = Report { problem, bounds, margin: options.margin, searches, verdict }
  Console.print(report.render().trim_end())
  exit_code(report.verdict)
}
