import random
import ./bounds { Bounds, Interval }
import ./descent { descend }
import ./measurement { Station }
import ./model { Problem, Source }
import ./multistart { Effort, default_effort, search_all }
import ./testing/drawn { any_survey, noisy_survey }
import ./testing/made_up { chamber, fit_at, is_close, roomy, span }
import ./testing/plain_model { plain_misfit }

fn once(fit: Fit) -> Solution { Solution { fit, searches: 1 } }

const best = fit_at(0.0, 10.0)

test "a rival exactly on the margin is refused, and one just past it isn't" {
  rival = fit_at(900.0, 14.0)
  expect decide([:finished(rival), :finished(best)], 4.0) == :ambiguous([once(best), once(rival)])
  expect decide([:finished(rival), :finished(best)], 3.999) == :accepted(once(best), once(rival))
}

test "a tie is refused even with no margin" {
  expect decide([:finished(best), :finished(fit_at(900.0, 10.0))], 0.0) is :ambiguous(_)
}

test "misfits tie if they differ by rounding, and not if they differ by a millionth" {
  lowest = fit_at(0.0, each(0.0, 10.0, 1e6))
  gap = each(1e-12, 1e-6)
  other = fit_at(900.0, lowest.misfit + gap * (1.0 + lowest.misfit))
  expect (decide([:finished(lowest), :finished(other)], 0.0) is :ambiguous(_)) == (gap < 1e-6)
}

test "a solution isn't its own rival" {
  expect decide([:finished(fit_at(0.01, 10.001)), :finished(best)], 1e300)
    == :accepted(Solution { fit: best, searches: 2 }, none)
}

test "the margin is measured from the best, and not from the last rival" {
  (near, far) = (fit_at(900.0, 13.0), fit_at(1800.0, 16.0))
  expect decide([:finished(far), :finished(near), :finished(best)], 4.0)
    == :ambiguous([once(best), once(near)])
}

test "the next best is neither a repeat of the best, nor unfinished, nor the worst" {
  (repeat, next, worst) = (fit_at(1.0, 15.0), fit_at(900.0, 20.0), fit_at(1800.0, 30.0))
  unfinished = Search.stalled(fit_at(2700.0, 16.0))
  expect decide(
    [:finished(worst), :finished(repeat), unfinished, :finished(next), :finished(best)],
    4.0,
  ) == :accepted(Solution { fit: best, searches: 2 }, once(next))
}

test "an unfinished search is never a rival" {
  fit = each(fit_at(900.0, 10.0), fit_at(900.0, 11.0), fit_at(0.01, 9.999))
  unfinished = each(Search.out_of_steps(fit), Search.stalled(fit), Search.overflowed)
  expect decide([unfinished, :finished(best)], 4.0) == :accepted(once(best), none)
}

test "an unfinished search that fits better elsewhere leaves no answer" {
  expect decide([:finished(best), :stalled(fit_at(900.0, 9.0))], 4.0) == :outdone(once(best))
}

expect decide([], 4.0) == :nothing_finished
expect decide([:out_of_steps(best), :stalled(best), :overflowed], 4.0) == :nothing_finished

// The margin is so wide that every solution is a rival.
fn all_solutions(problem: Problem, bounds: Bounds) -> List<Solution> {
  match decide(search_all(problem, bounds, Effort { ..default_effort, starts: 16 }), 1e300) {
    :accepted(only, _) => [only]
    :ambiguous(rivals) => rivals
    :failed_depth_test(_, _) => panic("no depth was held")
    :outdone(_) | :nothing_finished => panic("the searches didn't finish")
  }
}

// Returns the worst misfit on the straight way from one source to another. It looks most closely
// near the first, since a shallow hollow is also narrow.
fn ridge(problem: Problem, from: Source, to: Source) -> F64 {
  var worst = 0.0
  for step in 1..100 {
    var point = from.to_vector()
    for axis, goal in to.to_vector() { point[axis] += (goal - point[axis]) * 0.9.powi(step) }
    worst = max(worst, plain_misfit(problem, Source.from_vector(point)))
  }

  worst
}

// This doesn't use the test for distinctness. Two stops in one hollow have no ridge between them.
fn expect_ridges_between_rivals(seed: u32, volume: Interval) {
  var rng = random.new(seed)
  problem = any_survey(edit rng, 4).problem
  bounds = Bounds { ..roomy, volume }
  fits = all_solutions(problem, bounds).map(solution => solution.fit)
  expect fits.count(fit => fit.source.volume == 0.0) <= 1

  located = fits.filter(fit => fit.source.volume != 0.0)
  for rank, worse in located {
    for better in located[..rank] {
      expect ridge(problem, worse.source, better.source) > worse.misfit * (1.0 + 1e-9)
    }
  }
}

test "real searches never make one minimum its own rival" (seed: u32) {
  expect_ridges_between_rivals(seed, each(roomy.volume, span(0.0, 1e8)))
}

test "a rival may be behind a very low ridge" {
  expect_ridges_between_rivals(17340279, span(0.0, 1e8))
}

// Whatever a source predicts here, its mirror image across east = 0 fits exactly as well.
fn mirrored_survey(edit rng: random.Rng, pairs: Int) -> Problem {
  var problem = any_survey(edit rng, pairs).problem
  for station in copy problem.stations {
    var image = Station { ..station, east: -station.east }
    image.readings[0].movement *= -1.0
    problem.stations.push(image)
  }

  problem
}

type PairCount = Int where 1 <= it <= 6

test "no margin is so small that a source is chosen over its mirror image" (
  seed: u32,
  pairs: PairCount,
) {
  var rng = random.new(seed)
  problem = mirrored_survey(edit rng, pairs)

  // A deep fit tends to lie on the mirror, where it's its own image.
  bounds = Bounds { ..roomy, depth: span(200.0, each(300.0, 10000.0)) }
  searches = search_all(problem, bounds, Effort { ..default_effort, starts: 2 })
    .flat_map(search => {
      :finished(fit) = search else return []
      [search, descend(problem, bounds, Source { ..fit.source, east: -fit.source.east }, 500)]
    })

  if decide(searches, each(0.0, 1e-20, 1e-14)) is :accepted(only, _) {
    expect only.fit.source.east.abs() <= 0.001 * only.fit.reach
  }
}

test "the solutions don't depend on the units or the origin" (seed: u8) {
  var rng = random.new(seed)
  problem = noisy_survey(edit rng, chamber, 6)
  (scale, origin) = each((0.001, 0.0), (1000.0, 0.0), (1.0, 4e6))
  var moved = copy problem
  for edit station in moved.stations {
    station.east = origin + station.east * scale
    station.north = origin + station.north * scale
    for edit reading in station.readings {
      reading.movement *= scale
      reading.uncertainty *= scale
    }
  }

  across = span(origin - 8000.0 * scale, origin + 8000.0 * scale)
  volume = span(-1e8 * scale.powi(3), 1e8 * scale.powi(3))
  bounds = Bounds { east: across, north: across, depth: span(200.0 * scale, 1e4 * scale), volume }
  (usual, found) = (all_solutions(problem, roomy), all_solutions(moved, bounds))
  expect found.size == usual.size
  for rank, solution in usual {
    expect is_close(found[rank].fit.misfit, solution.fit.misfit, 1e-8)
    expect is_close(found[rank].fit.source.depth, solution.fit.source.depth * scale, 1e-5)
  }
}
