import cli
import io
import system
import ./bounds { Bounds, Interval }
import ./fit { Misfit }
import ./inversion { Inversion }
import ./measurement { Station }
import ./model { Problem }
import ./multistart { Count, Effort, default_effort }
import ./numbers { Positive }
import ./report { Report }
import ./scene_files
import ./sheet
import ./survey
import ./verdict { Verdict }

// Estimates a buried pressure source from measured ground movement.
//
// SURVEY is a CSV file with the columns station, east, north, move_east, move_north, move_up,
// sigma_east, sigma_north and sigma_up. Use one unit of length throughout, and its cube for volume.
//
// A scenes file holds radar or levelling, with the columns scene, point, east, north, look_east,
// look_north, look_up, move and sigma. Each scene gets an unknown offset. Give a survey, scenes or
// both.
//
// Use --rescale if your sigmas are only good in proportion to each other. It multiplies the
// covariance by the best misfit over the misfit that noise alone would give, and changes nothing
// else.
//
// Exits with 0 for an accepted fit, 2 for bad input, 3 for rival solutions or a depth that the data
// can't tell, and 4 if unfinished searches leave no answer.
data Options {
  survey: cli.File?,
  scenes: List<cli.File>,  // a file of radar scenes or levelling
  elastic: Positive,  // movement = volume change * this / distance squared
  east: Interval,  // bounds on the source's east position
  north: Interval,  // bounds on its north position
  depth: Interval,  // bounds on its depth, above zero
  volume: Interval,  // bounds on its volume change
  margin: Misfit,  // refuse if another solution is this close to the best misfit
  rescale: Bool,  // scale the covariance to the scatter that the fit shows
  starts: Count = default_effort.starts,  // how many searches to run
  max_steps: Count = default_effort.max_steps,  // leave a search unfinished after this many steps
  seed: Int = default_effort.seed,  // chooses the starting points
}
  where depth.low > 0.0, "--depth must stay above zero, since the source is underground",
    survey is not none or scenes.size > 0, "give a SURVEY, --scenes FILE or both"

Options is cli.Cli {
  survey as "SURVEY",
  scenes as "--scenes FILE",
  east as "--east LOW:HIGH",
  north as "--north LOW:HIGH",
  depth as "--depth LOW:HIGH",
  volume as "--volume LOW:HIGH"
}

table exit_code(verdict: Verdict) -> u8 {
  :accepted(_, _)                           => 0
  :ambiguous(_) or :failed_depth_test(_, _) => 3
  :outdone(_) or :nothing_finished          => 4
}

type BadScenesFile { name: Text, reason: Text }

BadScenesFile is Shown {
  fn text(self) -> Text { "{@name}: {@reason}" }
}

fn read_stations(file: cli.File?) -> List<Station> {
  claim if succeeds {
    if file is some(given) {
      any io.read_text(path, _) returned text {
        path == given.path() and survey.parse(text) returns stations and identical(result, stations)
      }
    } else {
      result.is_empty()
    }
  }

  given = file else return []
  survey.parse(io.read_text(given.path()))
}

// There may be several scenes files, so every message names its file. This reads bytes, to name the
// line too if they aren't UTF-8.
fn read_rows(file: cli.File) -> List<scene_files.Row> {
  claim if succeeds {
    any io.read(path, _) returned contents {
      path == file.path()
        and contents.utf8() is some(text)
        and scene_files.parse(text) returns rows
        and identical(result, rows)
    }
  }

  contents = io.read(file.path())
  scene_files.parse(sheet.text_of(contents)) catch e {
    fail BadScenesFile { name: file.text(), reason: "{e}" }
  }
}

// Returns each file's rows.
fn read_scenes_files(files: [cli.File]) -> List<List<scene_files.Row>> {
  claim if succeeds {
    result.size == files.size and every at, file in files {
      any read_rows(given) returned rows { identical(given, file) and identical(rows, result[at]) }
    }
  }

  var parts = List<List<scene_files.Row>>()
  for file in files { parts.push(read_rows(file)) }

  parts
}

fn read_problem(options: Options) -> Problem {
  claim if succeeds {
    any read_stations(file) returned stations {
      identical(file, options.survey) and identical(result.stations, stations)
    }
  }

  claim if succeeds {
    any read_scenes_files(files) returned parts {
      identical(files, options.scenes)
        and scene_files.gather(parts) returns scenes
        and identical(result.scenes, scenes)
    }
  }

  stations = read_stations(options.survey)
  scenes = scene_files.gather(read_scenes_files(options.scenes))
  Problem { stations, scenes, elastic: options.elastic }
}

// True if the report is the verdict on this problem, under the user's own options.
spec fn answers(report: Report, options: Options, problem: Problem) -> Bool {
  Inversion { bounds, effort, margin, .. } = report.inversion
  identical(report.inversion.problem, problem)
    and report.inversion.problem.elastic == options.elastic
    and bounds.intervals() == [options.east, options.north, options.depth, options.volume]
    and effort
      == Effort { starts: options.starts, max_steps: options.max_steps, seed: options.seed }
    and margin == options.margin
    and report.rescale == options.rescale
    and report.inversion.led_to(report.findings)
}

fn main() -> u8 {
  // There's no report unless the input was read whole, and accepted.
  claim before Report.render(report) {
    any cli.read<Options>(_, _, _, _, _) returned options {
      any read_problem(given) returned problem {
        identical(given, options) and answers(report, options, problem)
      }
    }
  }

  // Unless the input is refused, a report is printed, and the exit code agrees with it.
  claim if result != 2 {
    after cli.read(_, _, _, _, _) returned _ {
      any Report.render(report) returned text {
        (result == 0) == (report.findings.verdict is :accepted(_, _))
          and (result == 3) == (report.findings.verdict is :ambiguous(_) | :failed_depth_test(_, _))
          and any Console.print(line) returned _ { line == text.trim_end() }
      }
    }
  }

  claim every Report.render(report) returned _ {
    (result == 4) == (report.findings.verdict is :outdone(_) | :nothing_finished)
  }

  options = cli.read<Options>("mogi") catch e { return cli.report(e) }
  problem = read_problem(options) catch e {
    return io.report(2, "mogi: {system.unquoted_line("{e}")}")
  }

  bounds = Bounds {
    east: options.east,
    north: options.north,
    depth: options.depth,
    volume: options.volume,
  }

  effort = Effort { starts: options.starts, max_steps: options.max_steps, seed: options.seed }
  inversion = Inversion { problem, bounds, effort, margin: options.margin }
  findings = inversion.run()
  report = Report { inversion, findings, rescale: options.rescale }
  Console.print(report.render().trim_end())
  exit_code(report.findings.verdict)
}
