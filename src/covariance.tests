import random
import ./descent { descend }
import ./made_up { chamber, exact_survey, is_close, network, plain_misfit, roomy, span }

fn refit(problem: Problem, bounds: Bounds) -> Source {
  :finished(fit) = descend(problem, bounds, chamber, 200) else panic("the search didn't finish")
  fit.source
}

// With every station on one flank, the depth also trades off against the place.
const flank = [(2000.0, 500.0), (3500.0, -900.0), (4500.0, 2000.0), (2500.0, 2500.0)]

test "it matches the scatter of fits to many noisy repeats of a survey" {
  exact = exact_survey(chamber, flank, 0.0002)
  var rng = random.new(7), depth_total = 0.0, volume_total = 0.0, joint_total = 0.0
  repeats = 4000
  for _ in 0..repeats {
    var problem = copy exact
    for edit station in problem.stations {
      for edit reading in station.readings {
        reading.movement += reading.uncertainty * rng.normal()
      }
    }

    found = refit(problem, roomy)
    (depth_error, volume_error) = (found.depth - chamber.depth, found.volume - chamber.volume)
    depth_total += depth_error * depth_error
    volume_total += volume_error * volume_error
    joint_total += depth_error * volume_error
  }

  // The sampling error of these means is about 2%.
  covariance = estimate(exact, roomy, chamber)
  expect is_close(depth_total / F64(repeats), covariance.depth_variance, 0.07)
  expect is_close(volume_total / F64(repeats), covariance.volume_variance, 0.07)
  expect is_close(joint_total / F64(repeats), covariance.depth_volume, 0.07)
}

test "one standard deviation deeper costs a misfit of one, and the stated volume" {
  problem = exact_survey(chamber, flank, 1e-6)
  bounds = each(roomy, Bounds { ..roomy, east: span(chamber.east, chamber.east) })
  covariance = estimate(problem, bounds, chamber)
  depth = chamber.depth + covariance.depth_deviation()
  deeper = refit(problem, Bounds { ..bounds, depth: span(depth, depth) })
  extra_volume = deeper.volume - chamber.volume
  expect is_close(plain_misfit(problem, deeper), 1.0, 1e-3)
  expect is_close(extra_volume, covariance.volume_per_depth() * covariance.depth_deviation(), 1e-3)
  expect is_close(extra_volume, covariance.correlation() * covariance.volume_deviation(), 1e-3)
}

test "stations in one place can't determine it" (seed: u32, is_repeated: Bool) {
  var rng = random.new(seed)
  source = made_up.any_source(edit rng)
  places = List.filled(if is_repeated { 5 } else { 1 }, (1000.0, 700.0))
  expect estimate(exact_survey(source, places, 1e-12), roomy, source) fails :singular
}

test "it says why it can't be determined" {
  problem = exact_survey(chamber, network)
  expect estimate(problem, roomy, Source { ..chamber, volume: 0.0 }) fails :no_source
  expect estimate(problem, Bounds { ..roomy, depth: span(2500.0, 2500.0) }, chamber) fails :fixed(
    :depth
  )
  expect estimate(problem, Bounds { ..roomy, volume: span(2e6, 2e6) }, chamber) fails :fixed(
    :volume
  )
  expect estimate(problem, Bounds { ..roomy, east: span(300.0, 900.0) }, chamber) fails :on_bound(
    :east
  )
  expect estimate(problem, Bounds { ..roomy, volume: span(0.0, 2e6) }, chamber) fails :on_bound(
    :volume
  )
  expect estimate(exact_survey(chamber, network, 0.5), roomy, chamber) fails :depth_unresolved
}
