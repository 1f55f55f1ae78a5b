import ./model { Source }
import ./multistart { default_effort }
import ./testing/made_up { chamber, exact_survey, network, roomy, span }

fn acceptance(problem: Problem) -> Verdict {
  fit = Fit.at(problem, chamber) else panic("it doesn't overflow")
  :accepted(Solution { fit, searches: 1 }, none)
}

// Returns the held fits that count against `chamber`.
fn evidence(
  problem: Problem,
  bounds: Bounds,
  margin: Misfit,
  effort: Effort = default_effort,
) -> List<Fit> {
  reviewed = Inversion { problem, bounds, effort, margin }.apply_depth_test(acceptance(problem))
  if reviewed is :failed_depth_test(_, held) { return held }
  expect reviewed == acceptance(problem)
  []
}

fn depths(fits: [Fit]) -> List<F64> { fits.map(fit => fit.source.depth) }

// With these bounds, `chamber` has no covariance.
const no_deeper = Bounds { ..roomy, depth: span(200.0, chamber.depth) }

fn depths_held_between(low: F64, high: F64) -> List<F64> {
  faint = exact_survey(chamber, network, 1.0)
  depths(evidence(faint, Bounds { ..roomy, depth: span(low, high) }, 4.0))
}

test "a depth on a bound is held, and one just past it is skipped" {
  expect depths_held_between(1250.0, 5000.0) == [1250.0, 5000.0]
  expect depths_held_between(1250.001, 5000.0) == [5000.0]
  expect depths_held_between(1250.0, 4999.999) == [1250.0]
  expect depths_held_between(1250.001, 4999.999).is_empty()
}

test "a held fit exactly on the margin counts, and one just past it doesn't" {
  problem = exact_survey(chamber, network)
  [held] = evidence(problem, no_deeper, 1e300) else panic("only half the depth is allowed")
  expect evidence(problem, no_deeper, held.misfit) == [held]
  expect evidence(problem, no_deeper, held.misfit - 1e-6).is_empty()
}

test "a held fit that ties or is better counts with no margin" {
  lone_station = exact_survey(chamber, network[..1])
  shallower = exact_survey(Source { ..chamber, depth: 1200.0 }, network)
  expect depths(evidence(each(lone_station, shallower), no_deeper, 0.0)) == [1250.0]
}

test "a fit with a covariance escapes, however wide the margin" {
  expect evidence(exact_survey(chamber, network), roomy, 1e300).is_empty()
}

test "an unfinished held search doesn't count" {
  hurried = Effort { starts: 4, max_steps: 1, seed: 1 }
  expect evidence(exact_survey(chamber, network), no_deeper, 1e300, hurried).is_empty()
}

test "one start in vast bounds still finds the best fit's own valley" (seed: Int) {
  problem = exact_survey(chamber, network, 0.04)
  vast = Bounds { ..no_deeper, east: span(-1e6, 1e6), north: span(-1e6, 1e6) }
  expect depths(evidence(problem, vast, 4.0, Effort { ..default_effort, starts: 1, seed }))
    == [1250.0]
}
