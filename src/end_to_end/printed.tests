// What the command prints, and ways to read it back.
import server/scenarios { CommandResult }
import ../bounds { Bounds }
import ../model { Source }

pub fn accepted(take stdout: Text) -> CommandResult { CommandResult { exit_code: 0, stdout } }

pub fn refused(take stdout: Text) -> CommandResult { CommandResult { exit_code: 3, stdout } }

pub fn bad_input(message: Str) -> CommandResult {
  CommandResult { exit_code: 2, stderr: "mogi: {message}\n" }
}

pub fn is_refused_for_its_depth(run: CommandResult) -> Bool {
  run.exit_code == 3 and run.stdout.starts_with("Refused: fits at very different depths")
}

pub fn undetermined(reason: Str) -> Text {
  "The data can't determine the depth-volume covariance:\n{reason}."
}

// Returns an accepted report's section on the covariance, and apart from it the other sections.
pub fn split_off_covariance(report: Str) -> (Text, List<Text>) {
  var sections: List<Text> = report.split_text("\n\n").map(section => "{section}")
  covariance = if report.starts_with("Accepted") { sections.remove(2) } else { "" }
  (covariance, sections)
}

pub data ShownFit { source: Source, misfit: F64 }

// Reads a report's table of solutions. A position of "any" is read as a corner of the bounds.
pub fn shown_fits(report: Str, bounds: Bounds) -> List<ShownFit> {
  var fits = List<ShownFit>()
  for line in report.lines()[3..] {
    if line.is_empty() { break }
    var values = List<F64>()
    for column, word in line.words().list() {
      value = if word == "any" {
        bounds.intervals()[column].low
      } else {
        word.to_float() else panic("it's a number")
      }

      values.push(value)
    }

    expect values.size == if report.lines()[2].ends_with("searches") { 6 } else { 5 }
    [east, north, depth, volume, misfit, ..] = values else panic("a row has a fit")
    fits.push(ShownFit { source: Source { east, north, depth, volume }, misfit })
  }

  fits
}
