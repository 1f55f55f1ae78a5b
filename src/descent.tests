import random
import ./bounds { Interval }
import ./measurement { Reading, Station }
import ./testing/drawn {
  StationCount, any_bounds, any_scenes, any_source, any_survey, noisy_survey,
}
import ./testing/made_up {
  chamber, exact_scene, exact_survey, is_close, network, nudged, roomy, scene_alone, span,
  with_readings,
}
import ./testing/plain_model { plain_errors, plain_misfit, plain_movement }

const start = Source { east: -2000.0, north: 3000.0, depth: 6000.0, volume: 0.0 }

fn finish(problem: Problem, bounds: Bounds) -> Fit {
  :finished(fit) = descend(problem, bounds, start, 200) else panic("the search didn't finish")
  fit
}

test "a search finds the source of exact data, swelling or shrinking" {
  truth = Source { ..chamber, volume: each(2e6, -2e6) }
  found = finish(exact_survey(truth, network), roomy).source.to_vector()
  for index, value in truth.to_vector() { expect is_close(found[index], value, 1e-7) }
}

test "a search stops on a bound that keeps it from the source" {
  problem = exact_survey(chamber, network)
  expect finish(problem, Bounds { ..roomy, depth: span(3000.0, 9000.0) }).source.depth == 3000.0
  expect finish(problem, Bounds { ..roomy, volume: span(0.0, 1e6) }).source.volume == 1e6
  expect finish(problem, Bounds { ..roomy, east: span(50.0, 50.0) }).source.east == 50.0
}

test "a search that runs out of steps hasn't finished" {
  expect descend(exact_survey(chamber, network), roomy, start, each(0..3)) is :out_of_steps(_)
}

test "the saddle between two equal sources isn't a solution" {
  var problem = exact_survey(chamber, [(-4000.0, 0.0), (4000.0, 0.0)])
  for edit station in problem.stations {
    for axis, movement in [0.0, 0.0, 0.05] { station.readings[axis].movement = movement }
  }

  bounds = Bounds { ..roomy, north: span(0.0, 0.0), depth: span(1000.0, 1000.0) }
  expect descend(problem, bounds, Source { ..start, east: 0.0 }, 200) is :stalled(_)
}

test "no volume change is a minimum against a bound, and not on a saddle" {
  var problem = exact_survey(Source { ..chamber, volume: 0.0 }, [(0.0, 0.0)])
  problem.stations[0].readings[0].movement = 0.05
  bounds = Bounds { ..roomy, volume: span(0.0, 1e8) }
  expect descend(problem, bounds, Source { ..start, east: 900.0 }, 200) is :finished(_)
  expect descend(problem, bounds, Source { ..start, east: 0.0 }, 200) is :stalled(_)
}

test "a misfit that overflows isn't a solution" {
  expect descend(exact_survey(chamber, network, 1e-200), roomy, start, 200) is :overflowed
  problem = Problem { ..exact_survey(chamber, network), elastic: each(1e200, 1e-200) }
  expect descend(problem, roomy, start, 200) is :overflowed
}

test "a close fit to movements that overflow isn't a solution" {
  near = Source { ..chamber, depth: 2510.0 }
  expect descend(exact_survey(chamber, network, 1e-156), roomy, near, 200) is :overflowed
}

test "a search hasn't finished partway along a nearly flat valley" {
  problem = exact_survey(chamber, made_up.huddle(0.1))
  expect descend(problem, roomy, Source { ..chamber, depth: 2525.0 }, 0) is :out_of_steps(_)
}

fn expect_no_better_small_move(seed: u32, stations: StationCount, volume: Interval?) {
  var rng = random.new(seed)
  problem = any_survey(edit rng, stations).problem
  expect_finish_at_minimum(edit rng, problem, volume)
}

fn expect_finish_at_minimum(edit rng: random.Rng, problem: Problem, volume: Interval?) {
  var bounds = any_bounds(edit rng)
  bounds.volume = volume else bounds.volume
  fit = finish(problem, bounds)
  expect bounds.has(fit.source)
  for _ in 0..50 {
    var moved = fit.source
    for index, size in [1.0, 1.0, 1.0, 1000.0] {
      if rng.chance(0.5) { moved = nudged(moved, index, size * rng.normal()) }
    }

    expect plain_misfit(problem, bounds.nearest(moved)) >= fit.misfit * (1.0 - 1e-11) - 1e-11
  }
}

test "a search finishes where no small move fits better" (seed: u32, stations: StationCount) {
  expect_no_better_small_move(seed, stations, none)
  expect_no_better_small_move(seed, stations, span(0.0, 5e6))
  expect_no_better_small_move(seed, stations, span(-5e6, 0.0))
}

test "a search of scenes finishes where no small move fits better" (seed: u32) {
  var rng = random.new(seed)
  problem = any_scenes(edit rng, 5).problem
  expect_finish_at_minimum(edit rng, problem, each(none, span(0.0, 5e6), span(-5e6, 0.0)))
}

test "a search doesn't finish on a bound that's centimeters past a crest" {
  expect_no_better_small_move(2878918979, 1, none)
}

test "a search doesn't finish with no source a meter from where one helps" {
  expect_no_better_small_move(1813123467, 1, span(0.0, 5e6))
}

test "a search finds a source that helps just beside its start" (
  seed: u32,
  stations: StationCount,
) {
  var rng = random.new(seed)
  problem = any_survey(edit rng, stations).problem
  bounds = Bounds { ..roomy, volume: each(span(0.0, 1e8), span(-1e8, 0.0)) }
  places = List.filled_by(20, _ => any_source(edit rng))
  var helpful = places.first_where(place => is_foothold(problem, bounds, place)) else return
  var useless = places.first_where(place => not is_foothold(problem, bounds, place)) else return

  // This brings the two within 20 cm of each other.
  for _ in 0..16 {
    var middle = helpful
    for axis, value in useless.to_vector() {
      middle = nudged(middle, axis, (value - helpful.to_vector()[axis]) / 2.0)
    }

    if is_foothold(problem, bounds, middle) { helpful = middle } else { useless = middle }
  }

  search = descend(problem, bounds, useless, 200)
  expect not (search is :finished(fit) and fit.source.volume == 0.0)
}

// Returns a survey in which some of the first station's readings are far more precise than the
// rest.
fn pinned_survey(edit rng: random.Rng, truth: Source, stations: StationCount) -> Problem {
  var problem = noisy_survey(edit rng, truth, stations)
  edit pinned = problem.stations[0]
  uncertainty = 10.0.pow(-4.0 - 9.0 * rng.float())
  for axis, movement in plain_movement(truth, pinned.east, pinned.north) {
    if rng.chance(0.7) { pinned.readings[axis] = Reading { movement, uncertainty } }
  }

  problem
}

// A source that moves along the line to a station, and keeps volume / distance squared, moves that
// station just as before. So this small move is open however precise the station is.
fn scaled_about(station: Station, source: Source, factor: F64) -> Source {
  Source {
    east: station.east + (source.east - station.east) * factor,
    north: station.north + (source.north - station.north) * factor,
    depth: source.depth * factor,
    volume: source.volume * factor * factor,
  }
}

fn expect_no_hidden_slope(seed: u32, stations: StationCount) {
  var rng = random.new(seed)
  truth = any_source(edit rng)
  problem = pinned_survey(edit rng, truth, stations)
  bounds = if rng.chance(0.5) {
    roomy
  } else {
    Bounds { ..roomy, depth: any_bounds(edit rng).depth }
  }

  :finished(fit) = descend(problem, bounds, any_source(edit rng), 200) else return
  pinned = problem.stations[0]
  move = each(-0.001, 0.001) * fit.reach / model.length(fit.source.offset_to(pinned.place()))
  sources =
    [-0.01, 0.0, 0.01, 1.0].map(share => scaled_about(pinned, fit.source, 1.0 + share * move))
  if not bounds.has(sources[3]) { return }

  // The pinned station is left out, since its share doesn't change.
  [just_behind, here, just_ahead, moved] = sources.map(source => {
    plain_errors(problem, source)[3..].sum(error => error * error)
  }) else panic("there are four")

  expect just_ahead >= just_behind or moved >= here - 1e-8 * (1.0 + fit.misfit)
}

test "no precise reading hides a slope from the finish test" (seed: u32, stations: StationCount) {
  expect_no_hidden_slope(seed, stations)
}

test "a valley may rise from a bound for a few meters, and then fall" {
  expect_no_hidden_slope(3176689701, 4)
}

test "a search finishes on exact data, however small all of its sigmas are" {
  problem = exact_survey(chamber, network, 0.1.powi(each(3..30)))
  expect is_close(finish(problem, roomy).source.depth, chamber.depth, 1e-7)
}

test "a search finishes where map coordinates are too coarse to reach the exact minimum" {
  places = network.map(((east, north)) => (5e5 + east * 1e-5, 9e6 + north * 1e-5))
  truth = Source { east: 5e5, north: 9e6, depth: 0.025, volume: 2e-4 }
  var problem = exact_survey(truth, places)
  problem.stations[0].readings[1].movement += 0.001
  bounds = Bounds { ..roomy, east: span(4e5, 6e5), north: span(8e6, 1e7), depth: span(0.001, 1.0) }
  expect descend(problem, bounds, truth, 200) is :finished(_)
}

// The offset makes up for nearly all of the movement here, and leaves its rounding error behind.
test "no search of a very small scene stalls" {
  width = each(1.0, 10.0)
  for seed in 0..100 {
    var rng = random.new(seed)
    truth = any_source(edit rng)
    places = List.filled_by(8, _ => (width * rng.normal(), width * rng.normal()))
    scene = with_readings(exact_scene(truth, places), (_, reading) => {
      uncertainty = 1e-6 * width
      Reading { movement: reading.movement + uncertainty * rng.normal(), uncertainty }
    })

    expect descend(scene_alone(scene), roomy, any_source(edit rng), 500) is not :stalled(_)
  }
}

test "no search stalls among the exact fits to two points" {
  problem = scene_alone(exact_scene(chamber, network[1..3], made_up.ascending))
  for seed in 0..3000 {
    var rng = random.new(seed)
    expect descend(problem, roomy, any_source(edit rng), 500) is :finished(_)
  }
}
