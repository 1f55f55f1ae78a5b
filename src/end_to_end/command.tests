// Runs the real main on a simulated machine.
import random
import server/scenarios { CommandResult, run_command, write_file }
import ../bounds { Bounds }
import ../main
import ../measurement { Station }
import ../model { Problem }
import ../multistart { Effort, default_effort }
import ../scene { Scene }
import ../testing/drawn { any_bounds }
import ../testing/made_up { roomy, span }
import ./samples { header, scene_header }

pub fn with_tool(scene: fn()) { scenarios.run(main.main, autostart: false, files: [], scene) }

const usual_options = "--elastic 0.2387 --margin 4"
  + " --east -8000:8000 --north -8000:8000 --depth 200:10000 --volume -1e8:1e8"

// Writes survey.csv and the scenes files 1.csv, 2.csv and so on, and runs the command on them.
// Anything in `options` overrides the usual ones.
pub fn invert(survey: Str? = none, scenes: [Str] = [], options: Str = "") -> CommandResult {
  var line = "{usual_options}"
  if survey is some(contents) {
    write_file("survey.csv", contents)
    line += " survey.csv"
  }

  for at, contents in scenes {
    write_file("{at + 1}.csv", contents)
    line += " --scenes {at + 1}.csv"
  }

  run_command("{line} {options}".trim())
}

// The drawn tests make many runs, so each has fewer searches than usual.
pub const few_starts = Effort { ..default_effort, starts: 32 }

// Writes a made-up problem out as files, and runs the command on them with `few_starts`.
pub fn invert_problem(
  problem: Problem,
  bounds: Bounds,
  margin: F64,
  options: Str = "",
) -> CommandResult {
  stations: Text? = if problem.stations.is_empty() { none } else { survey_text(problem.stations) }
  scenes: List<Text> = if problem.scenes.is_empty() { [] } else { [scenes_text(problem.scenes)] }
  given = "--elastic {problem.elastic} --margin {margin} --starts {few_starts.starts}"
    + " --east {bounds.east} --north {bounds.north} --depth {bounds.depth} --volume {bounds.volume}"

  invert(stations, scenes.map(file => file[..]), "{given} {options}")
}

fn survey_text(stations: [Station]) -> Text {
  var text = "{header}"
  for station in stations {
    movements = station.readings.map(reading => "{reading.movement}").join(",")
    sigmas = station.readings.map(reading => "{reading.uncertainty}").join(",")
    text += "A,{station.east},{station.north},{movements},{sigmas}\n"
  }

  text
}

fn scenes_text(scenes: [Scene]) -> Text {
  var text = "{scene_header}"
  for scene in scenes {
    for point in scene.points {
      look = point.look.map(part => "{part}").join(",")
      text += "{scene.name},{point.name},{point.east},{point.north},{look},"
      text += "{point.reading.movement},{point.reading.uncertainty}\n"
    }
  }

  text
}

pub fn likely_bounds(edit rng: random.Rng) -> Bounds {
  var bounds = if rng.chance(0.5) { roomy } else { any_bounds(edit rng) }
  bounds.volume = [bounds.volume, span(0.0, 1e8), span(-1e8, 0.0)][rng.below(3)]
  bounds
}
