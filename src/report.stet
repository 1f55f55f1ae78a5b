// Puts a verdict into words.
import printf
import unicode
import ./bounds { Bounds }
import ./covariance { Undetermined, estimate }
import ./descent { Search }
import ./fit { Misfit }
import ./model { Problem, Source }
import ./solutions { Solution }
import ./verdict { Verdict }

pub data Report {
  problem: Problem,
  bounds: Bounds,
  margin: Misfit,
  searches: List<Search>,
  verdict: Verdict,
}

pub fn Report.render(self) -> Text {
  sections: List<Text> = match @verdict {
    :accepted(best, _) => [
      "Accepted: no other solution was found within {@margin} of the best misfit.\n",
      solution_table([best]),
      @covariance_section(best.fit.source),
    ]
    :ambiguous(rivals) => [
      "Refused: {rivals.size} distinct solutions are within {@margin} of the best misfit.\n",
      solution_table(rivals),
    ]
    :outdone(best) => [
      "No answer: an unfinished search beats the best solution's misfit of {number(best.fit.misfit)}.\n",
    ]
    :nothing_finished => ["No answer: no search finished.\n"]
  }

  sections.join("\n")
}

// Six significant digits. Adding zero turns a negative zero into a plain one.
fn number(value: F64) -> Text { printf.format_double(value + 0.0, 'g', 6) }

// Map coordinates can be far larger than the distances that matter, so a position's decimal places
// go by the distance to the nearest station. That's always enough to tell two solutions apart.
fn coordinate(value: F64, reach: F64) -> Text {
  places = (4.0 - reach.log10().floor()).to_int_clamped(0, 100)
  text = value.to_fixed(places)
  if text.to_float() == 0.0 { text.trim_prefix("-") } else { text }
}

fn solution_row(solution: Solution) -> List<Text> {
  (fit, source) = (solution.fit, solution.fit.source)
  position: List<Text> = if source.volume == 0.0 {
    ["any", "any", "any"]
  } else {
    [source.east, source.north, source.depth].map(value => coordinate(value, fit.reach))
  }

  position + [number(source.volume), number(fit.misfit), "{solution.searches}"]
}

fn solution_table(solutions: [Solution]) -> Text {
  var rows: List<List<Text>> = [["east", "north", "depth", "volume change", "misfit", "searches"]]
  for solution in solutions { rows.push(solution_row(solution)) }
  unicode.format_table(rows, [unicode.Align.right; 6])
}

fn Report.covariance_section(self, source: Source) -> Text {
  covariance = estimate(@problem, @bounds, source) catch reason {
    return "The data can't determine the depth-volume covariance:\n{explain(reason)}.\n"
  }

  rows: List<List<Text>> = [
    ["depth standard deviation", number(covariance.depth_deviation())],
    ["volume standard deviation", number(covariance.volume_deviation())],
    ["depth-volume covariance", number(covariance.depth_volume)],
    ["depth-volume correlation", number(covariance.correlation())],
    ["extra volume per unit of depth", number(covariance.volume_per_depth())],
  ]

  unicode.format_table(rows, [])
}

fn explain(reason: Undetermined) -> Text {
  match reason {
    :no_source => "the best fit has no volume change, so there's no source to locate"
    :fixed(parameter) => "--{parameter.name} fixes the {parameter.name}"
    :on_bound(parameter) => "the fit rests on a bound of --{parameter.name}"
    :singular => "some change of the source leaves the predictions all but unchanged"
    :depth_unresolved => "the depth's standard deviation would exceed the depth itself"
  }
}
