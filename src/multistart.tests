import ./bounds { Interval }
import ./fit { Fit }
import ./measurement { Reading }
import ./testing/drawn { Drawn, StationCount, any_bounds, any_scenes, any_source, any_survey }
import ./testing/made_up {
  chamber, exact_scene, exact_survey, network, roomy, scene_alone, shifted, span, with_readings,
}
import ./testing/plain_model { plain_misfit, plain_movement }

test "starting points lie within the bounds" (seed: Int, index: u16) {
  bounds = Bounds { ..roomy, east: span(-10.0, 30.0), north: span(7.0, 7.0) }
  expect bounds.has(starting_point(exact_survey(chamber, network), bounds, seed, index))
}

test "starting points reach every corner of the bounds" {
  problem = exact_survey(chamber, network)
  points = List.filled_by(default_effort.starts, index => starting_point(problem, roomy, 1, index))
  (east_side, north_side, is_deep) = (each(-1.0, 1.0), each(-1.0, 1.0), each(false, true))
  expect points.any(point => {
    min(point.east * east_side, point.north * north_side) > 3000.0
      and (point.depth > 5000.0) == is_deep
  })
}

test "some starting point is close under each station, however wide the bounds" {
  problem = exact_survey(chamber, network)
  vast = Bounds { ..roomy, east: span(-1e7, 1e7), north: span(-1e7, 1e7) }
  points = List.filled_by(default_effort.starts, index => starting_point(problem, vast, 1, index))
  for station in problem.stations {
    expect points.any(point => model.length(point.offset_to(station.place())) < 700.0)
  }
}

test "starts lie under points just as they would under stations" (seed: Int, index: u16) {
  split = each(0, 2)
  scenes = [exact_scene(chamber, network[split..4]), exact_scene(chamber, network[4..])]
  surveyed = exact_survey(chamber, network)
  mixed = Problem { ..surveyed, stations: surveyed.stations[..split], scenes }
  expect starting_point(mixed, roomy, seed, index) == starting_point(surveyed, roomy, seed, index)
}

test "the last probes are under the points that rose and sank most, whatever the offset" {
  var problem = exact_survey(Source { ..chamber, volume: 1.0 }, network[..1])

  // An offset that was left in would draw a probe to the point with the smallest sigma.
  scene = with_readings(exact_scene(chamber, network[1..]), (at, _) => {
    uncertainty = if at == 0 { 0.001 } else { 0.002 }
    Reading { movement: [0.0, 0.02, 0.0, -0.01, 0.0][at], uncertainty }
  })

  problem.scenes = [shifted(scene, each(0.0, 5.0, -5.0))]
  (rose, sank) = (probe(problem, roomy, 1, 1022), probe(problem, roomy, 1, 1023))
  expect (rose.east, rose.north, rose.depth) == (-1500.0, 1800.0, 200.0)
  expect (sank.east, sank.north, sank.depth) == (900.0, -3200.0, 200.0)
}

test "more starts repeat the earlier searches, and another seed doesn't" {
  problem = exact_survey(chamber, network)
  effort = Effort { starts: 4, max_steps: 1, seed: 1 }
  few = search_all(problem, roomy, effort)
  expect search_all(problem, roomy, Effort { ..effort, starts: 9 })[..4] == few
  expect search_all(problem, roomy, Effort { ..effort, seed: 2 }) != few
}

test "some search fits as well as the true source" (seed: u32, stations: StationCount) {
  var rng = random.new(seed)
  Drawn { truth, problem } = any_survey(edit rng, stations)
  target = plain_misfit(problem, truth)
  searches = search_all(problem, roomy, Effort { ..default_effort, starts: 32 })
  expect searches.any(search => search is :finished(fit) and fit.misfit <= target)
}

test "some search fits scenes as well as the true source" (seed: u32) {
  var rng = random.new(seed)
  Drawn { truth, problem } = any_scenes(edit rng, 5)
  target = plain_misfit(problem, truth)
  searches = search_all(problem, roomy, Effort { ..default_effort, starts: 32 })
  expect searches.any(search => search is :finished(fit) and fit.misfit <= target)
}

const swelling_only = Bounds { ..roomy, volume: span(0.0, 1e8) }

fn finish_alone(problem: Problem, bounds: Bounds, seed: Int) -> Fit {
  searches = search_all(problem, bounds, Effort { ..default_effort, starts: 1, seed })
  [:finished(fit)] = searches else panic("the search didn't finish")
  fit
}

test "a lone search finds that the ground swelled, wherever it starts" (seed: Int) {
  expect finish_alone(exact_survey(chamber, network), swelling_only, seed).source.volume > 0.0
}

test "a lone search finds a source that only helps in one corner of the bounds" (seed: Int) {
  var problem = exact_survey(chamber, [(0.0, 0.0)])
  for axis, movement in [0.001, 0.001, -0.0799] {
    problem.stations[0].readings[axis].movement = movement
  }

  found = finish_alone(problem, swelling_only, seed).source
  expect (found.east, found.north, found.depth) == (-8000.0, -8000.0, 200.0)
  expect found.volume > 0.0
}

// Returns a grid of 900 stations over a deep source, one of which also has a shallow source under
// it.
fn two_source_survey(deep_volume: F64, shallow: Source) -> Problem {
  places = List.filled_by(900, at => (600.0 * F64(at / 30 - 15), 600.0 * F64(at % 30 - 15)))
  var problem = exact_survey(Source { ..chamber, depth: 5000.0, volume: deep_volume }, places)
  for edit station in problem.stations {
    for axis, movement in plain_movement(shallow, station.east, station.north) {
      station.readings[axis].movement += movement
    }
  }

  problem
}

const middle = Bounds { ..roomy, east: span(-4000.0, 4000.0), north: span(-4000.0, 4000.0) }

test "one station that rose in a wide sinking area isn't answered with no source" {
  shallow = Source { east: 1200.0, north: 1200.0, depth: 200.0, volume: 5e4 }
  bounds = Bounds { ..middle, volume: swelling_only.volume }
  expect finish_alone(two_source_survey(-4e6, shallow), bounds, 1).source.volume > 0.0
}

// Returns bounds on the volume change that allow just this sign.
fn one_sided(sign: F64) -> Interval { span(min(0.0, sign * 1e8), max(0.0, sign * 1e8)) }

// Draws a shallow source of this sign under one station of a grid, over a deep source of the other.
// `measure` turns that survey into the problem to fit.
fn expect_source_if_one_helps(seed: u8, sign: F64, measure: fn(Problem) -> Problem) {
  var rng = random.new(seed)
  (east, north) = (600.0 * F64(rng.below(13) - 6), 600.0 * F64(rng.below(13) - 6))
  shallow = Source { east, north, depth: 200.0, volume: sign * between(edit rng, 2e4, 5e4) }
  problem = measure(two_source_survey(-sign * 4e6, shallow))
  bounds = Bounds { ..middle, volume: one_sided(sign) }
  faint = Source { ..shallow, volume: sign }
  helps = plain_misfit(problem, faint) < plain_misfit(problem, Source { ..faint, volume: 0.0 })
  expect not helps or finish_alone(problem, bounds, seed).source.volume != 0.0
}

test "there's a source if one helps under any station of a large survey" (seed: u8) {
  expect_source_if_one_helps(seed, each(-1.0, 1.0), survey => survey)
}

test "there's a source if one helps under any point of a large scene" (seed: u8) {
  sign = each(-1.0, 1.0)
  expect_source_if_one_helps(seed, sign, survey => {
    grid = exact_scene(chamber, survey.stations.map(station => (station.east, station.north)))
    levels = with_readings(grid, (at, _) => survey.stations[at].readings[2])
    scene_alone(shifted(levels, -sign))
  })
}

test "there's no source if the bounds allow none that helps" (seed: u8) {
  sinking = exact_survey(Source { ..chamber, volume: -2e6 }, network)
  deep = Bounds { ..swelling_only, depth: span(8000.0, 10000.0) }
  expect finish_alone(sinking, deep, seed).source.volume == 0.0
  expect finish_alone(sinking, Bounds { ..roomy, volume: span(0.0, 0.0) }, seed).source.volume
    == 0.0
}

test "a lone search only finishes with no source if a small one helps nowhere" (
  seed: u32,
  stations: StationCount,
) {
  var rng = random.new(seed)
  problem = any_survey(edit rng, stations).problem
  sign = each(-1.0, 1.0)
  bounds = Bounds { ..any_bounds(edit rng), volume: one_sided(sign) }
  fit = finish_alone(problem, bounds, seed)
  if fit.source.volume != 0.0 { return }
  for _ in 0..50 {
    small = bounds.nearest(Source { ..any_source(edit rng), volume: sign })
    expect plain_misfit(problem, small) >= fit.misfit * (1.0 - 1e-11)
  }
}

// Starts that are clamped to east = 0 are on the saddle, since the station only moved east.
test "no search stays on a saddle with no volume change" {
  var problem = exact_survey(Source { ..chamber, volume: 0.0 }, [(0.0, 0.0)])
  problem.stations[0].readings[0].movement = 0.05
  bounds = Bounds { ..each(roomy, swelling_only), east: span(-8000.0, 0.0) }
  searches = search_all(problem, bounds, Effort { ..default_effort, starts: 16 })
  expect searches.all(search => search is :finished(fit) and fit.source.volume > 0.0)
}

// Starts that are clamped to east = 0 are as far from one point as from the other.
test "a search moves on from a start where the offset hides any source" {
  problem = scene_alone(exact_scene(chamber, [(-1000.0, 0.0), (1000.0, 0.0)]))
  bounds = Bounds { ..roomy, east: span(0.0, 8000.0) }
  searches = search_all(problem, bounds, Effort { ..default_effort, starts: 32 })
  expect searches.all(search => search is :finished(fit) and fit.misfit < 1e-12)
}
