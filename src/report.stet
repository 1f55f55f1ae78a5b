// Puts a verdict into words.
part diagnostics

import printf
import unicode
import ./bounds { Bounds, Interval }
import ./covariance { Covariance, Undetermined, estimate }
import ./descent { Search }
import ./fit { Fit }
import ./inversion { Findings, Inversion }
import ./model { Problem, Source }
import ./noise_figure { largest_likely_misfit, noise_figure }
import ./scatter { Scatter }
import ./scene { Scene }
import ./solutions { Solution, is_same }
import ./verdict { is_within_margin }

pub data Report { inversion: Inversion, findings: Findings, rescale: Bool = false }

pub fn Report.render(self) -> Text {
  spec verdict = @findings.verdict
  claim if verdict is :accepted(best, _) { result.contains(@covariance_section(best.fit)) }
  claim if verdict is :accepted(best, _) { result.contains(@solution_table([best])) }
  claim if verdict is :accepted(best, _) { result.contains(@footer(best.fit)) }
  claim if verdict is :ambiguous(rivals) { result.contains(@solution_table(rivals)) }
  claim if verdict is :failed_depth_test(best, held) {
    result.contains(@depth_test_table(best, held))
  }

  match @findings.verdict {
    :accepted(best, runner_up) => @acceptance(best, runner_up)
    :ambiguous(rivals) => {
      @refusal("{rivals.size} distinct solutions", @solution_table(rivals), rivals[0].fit)
    }
    :failed_depth_test(best, held) => {
      @refusal("fits at very different depths", @depth_test_table(best, held), best)
    }
    :outdone(best) => {
      misfit = number(best.fit.misfit)
      @no_answer("an unfinished search beats the best solution's misfit of {misfit}")
    }
    :nothing_finished => @no_answer("no search finished")
  }
}

// Rescaling keeps an accepted fit's row and its warnings, and all of any other report.
pub proof fn rescaling_keeps_the_answer(report: Report, rescale: Bool) {
  spec other = Report { ..report, rescale }
  claim if report.findings.verdict is not :accepted(_, _) { other.render() == report.render() }
  claim if report.findings.verdict is :accepted(best, _) {
    other.solution_table([best]) == report.solution_table([best])
      and other.footer(best.fit) == report.footer(best.fit)
  }
}

fn Report.acceptance(self, best: Solution, runner_up: Solution?) -> Text {
  var sections: List<Text> = [
    "Accepted: no other solution was found within {@inversion.margin} of the best misfit.\n",
    @solution_table([best]),
    @covariance_section(best.fit),
  ]

  problem = @inversion.problem
  if not problem.stations.is_empty() { sections.push(worst_stations(problem, best.fit.source)) }
  if not problem.scenes.is_empty() { sections.push(scene_table(problem, best.fit.source)) }
  if runner_up is some(other) {
    sections.push("The next best solution has a misfit of {number(other.fit.misfit)}.\n")
  }

  sections.push(@footer(best.fit))
  sections.join("\n")
}

fn Report.refusal(self, subject: Str, table: Str, best: Fit) -> Text {
  "Refused: {subject} are within {@inversion.margin} of the best misfit.\n\n{table}\n{@footer(best)}"
}

fn Report.no_answer(self, reason: Str) -> Text {
  "No answer: {reason}.\n\n{search_summary(@findings.searches)}"
}

fn Report.footer(self, best: Fit) -> Text {
  fit_quality(best, noise_figure(@inversion.problem, @inversion.bounds))
    + search_summary(@findings.searches)
    + @unfinished_warning(best)
}

// Six significant digits. Adding zero turns a negative zero into a plain one.
fn number(value: F64) -> Text { printf.format_double(value + 0.0, 'g', 6) }

// Map coordinates can be far larger than the distances that matter, so a position's decimal places
// go by the distance to the nearest station. That's enough to tell two solutions apart.
fn coordinate(value: F64, reach: F64) -> Text {
  fixed(value, (4.0 - reach.log10().floor()).to_int_clamped(0, 100))
}

// A value that rounds to zero is shown with no sign.
fn fixed(value: F64, places: Int) -> Text {
  text = value.to_fixed(places)
  if text.to_float() == 0.0 { text.trim_prefix("-") } else { text }
}

// Returns the rounded text, or all of the value's digits if rounding took it out of its bounds.
fn kept_inside(interval: Interval, value: F64, take rounded: Text) -> Text {
  if rounded.to_float() is some(shown) and interval.has(shown) { rounded } else { "{value}" }
}

const fit_headings: List<Text> = ["east", "north", "depth", "volume change", "misfit"]

fn fit_row(fit: Fit, bounds: Bounds) -> List<Text> {
  source = fit.source
  position: List<Text> = if fit.has_source() {
    List.filled_by(3, axis => {
      value = source.to_vector()[axis]
      kept_inside(bounds.intervals()[axis], value, coordinate(value, fit.reach))
    })
  } else {
    ["any", "any", "any"]
  }

  volume = kept_inside(bounds.volume, source.volume, number(source.volume))
  position + [volume, number(fit.misfit)]
}

fn solution_row(solution: Solution, bounds: Bounds) -> List<Text> {
  fit_row(solution.fit, bounds) + ["{solution.searches}"]
}

fn Report.solution_table(self, solutions: [Solution]) -> Text {
  claim any number_table(_, rows) returned text {
    result == text and rows == solutions.map(solution => solution_row(solution, @inversion.bounds))
  }

  rows = solutions.map(solution => solution_row(solution, @inversion.bounds))
  number_table(fit_headings + ["searches"], rows)
}

fn Report.depth_test_table(self, best: Fit, held: [Fit]) -> Text {
  claim any number_table(_, rows) returned text {
    result == text and rows == ([best] + held).map(fit => fit_row(fit, @inversion.bounds))
  }

  number_table(fit_headings, ([best] + held).map(fit => fit_row(fit, @inversion.bounds)))
}

fn number_table(headings: List<Text>, rows: [List<Text>]) -> Text {
  claim any unicode.format_table(cells, _) returned text {
    result == text and cells == [headings] + rows
  }

  unicode.format_table([headings] + rows, List.filled(headings.size, unicode.Align.right))
}

// Returns the scatter that the covariance is scaled to, or none if the sigmas are taken as given.
fn Report.scatter(self, best: Fit) -> Scatter? {
  claim (result is not none) == @rescale
  claim if result is some(shown) {
    shown.misfit == best.misfit
      and shown.noise_figure == noise_figure(@inversion.problem, @inversion.bounds)
  }

  if @rescale { Scatter.of(@inversion.problem, @inversion.bounds, best) } else { none }
}

fn Report.covariance_section(self, best: Fit) -> Text {
  spec given = @inversion
  claim if estimate(given.problem, given.bounds, best.source, @scatter(best)) returns covariance {
    result == covariance_table(covariance, @scatter(best))
  } else {
    result.starts_with("The data can't determine the depth-volume covariance")
  }

  scatter = @scatter(best)
  covariance = estimate(@inversion.problem, @inversion.bounds, best.source, scatter) catch reason {
    return "The data can't determine the depth-volume covariance:\n{explain(reason)}.\n"
  }

  covariance_table(covariance, scatter)
}

fn covariance_table(covariance: Covariance, scatter: Scatter?) -> Text {
  var rows: List<List<Text>> = [
    ["depth standard deviation", number(covariance.depth_deviation())],
    ["volume standard deviation", number(covariance.volume_deviation())],
    ["depth-volume covariance", number(covariance.depth_volume)],
    ["depth-volume correlation", number(covariance.correlation())],
    ["extra volume per unit of depth", number(covariance.volume_per_depth())],
  ]

  if scatter is some(shown) {
    rows.push(["deviations scaled by", number(shown.ratio().sqrt())])
  }

  unicode.format_table(rows, [])
}

fn explain(reason: Undetermined) -> Text {
  match reason {
    :no_source => "the best fit has no volume change, so there's no source to locate"
    :fixed(parameter) => "--{parameter.name} fixes the {parameter.name}"
    :on_bound(parameter) => "the fit rests on a bound of --{parameter.name}"
    :singular => "some change of the source leaves the predictions all but unchanged"
    :too_few_measurements => "there are too few measurements to show a scatter for --rescale"
    :exact_fit => "the fit is exact, so it shows no scatter for --rescale"
    :depth_unresolved => "the depth's standard deviation would exceed the depth itself"
    :place_unresolved => "the source could lie well to one side, at quite another depth"
  }
}
