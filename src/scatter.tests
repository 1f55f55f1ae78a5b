import random
import ./descent { descend }
import ./measurement { Reading }
import ./model { Parameter }
import ./multistart
import ./solutions
import ./testing/drawn { any_source, noisy_scenes, noisy_survey }
import ./testing/made_up {
  chamber, exact_scene, exact_survey, network, nudged, roomy, scene_alone, shifted, with_readings,
  with_sigmas_times, without_noise,
}

test "a fit is exact if the data has no noise, whatever the size of the sigmas" (seed: u32) {
  var rng = random.new(seed)
  factor = 10.0.pow(12.0 * rng.float() - 6.0)
  truth = any_source(edit rng)
  exact =
    each(exact_survey(truth, network), scene_alone(shifted(exact_scene(truth, network), 0.03)))

  noisy = each(noisy_survey(edit rng, truth, 4), noisy_scenes(edit rng, truth, 7))
  for (given, expected) in [(exact, true), (noisy, false)] {
    problem = with_sigmas_times(given, factor)
    near = nudged(truth, Int(Parameter.depth), 5.0)
    :finished(fit) = descend(problem, roomy, near, 500) else panic("the search didn't finish")
    expect is_exact(problem, roomy, fit) == expected
  }
}

// The noise is at least 0.001, and the largest constant rounds a move by less than 0.00001.
fn expect_exact_unless_noisy(seed: u32, has_noise: Bool) {
  var rng = random.new(seed)
  truth = any_source(edit rng)
  var problem = noisy_scenes(edit rng, truth, 7)
  if not has_noise { problem = without_noise(problem, truth) }
  for edit scene in problem.scenes {
    sign = if rng.chance(0.5) { 1.0 } else { -1.0 }
    scene = shifted(scene, sign * 10.0.pow(11.0 * rng.float()))
  }

  problem = with_sigmas_times(problem, 10.0.pow(12.0 * rng.float() - 6.0))
  near = nudged(truth, Int(Parameter.depth), 5.0)
  effort = multistart.Effort { starts: 4, max_steps: 500, seed: 1 }
  searches = multistart.search_all(problem, roomy, effort) + [descend(problem, roomy, near, 500)]
  [best, ..] = solutions.ranked_fits(searches) else panic("no search finished")
  expect is_exact(problem, roomy, best) == not has_noise
}

test "no constant in a scene's moves changes whether a fit is exact" (seed: u32) {
  expect_exact_unless_noisy(seed, each(false, true))
}

test "a noisy fit is not exact when a constant's rounding hides its volume change at one start" {
  expect_exact_unless_noisy(2488477741, true)
}

test "a huge constant excuses no noise beside a tiny sigma, or in a scene with equal moves" {
  var rng = random.new(7)
  levels = exact_scene(chamber, network)
  pinned = with_readings(shifted(levels, 1e7), (at, reading) => {
    if at == 2 { Reading { ..reading, uncertainty: 1e-12 } } else { reading }
  })

  sigma = each(0.002, 1e6)
  flat = with_readings(levels, (_, _) => Reading { movement: 1e30, uncertainty: sigma })
  problem = Problem { ..noisy_survey(edit rng, chamber, 4), scenes: [each(pinned, flat)] }
  fit = Fit.at(problem, chamber) else panic("it doesn't overflow")
  expect not is_exact(problem, roomy, fit)
}

test "a reading with a tiny sigma doesn't make a noisy fit look exact" {
  var problem = exact_survey(chamber, network)
  problem.stations[0].readings[2].uncertainty = 1e-12
  problem.stations[3].readings[2].movement += 0.002
  fit = Fit.at(problem, chamber) else panic("it doesn't overflow")
  expect not is_exact(problem, roomy, fit)
}
