import ./made_up {
  any_source, chamber, exact_survey, network, noisy_survey, plain_misfit, roomy, span,
}

test "starting points lie within the bounds" (seed: Int, index: u16) {
  bounds = Bounds { ..roomy, east: span(-10.0, 30.0), north: span(7.0, 7.0) }
  expect bounds.has(starting_point(exact_survey(chamber, network).stations, bounds, seed, index))
}

test "starting points reach every corner of the bounds" {
  stations = exact_survey(chamber, network).stations
  points = List.filled_by(default_effort.starts, index => starting_point(stations, roomy, 1, index))
  (east_side, north_side, is_deep) = (each(-1.0, 1.0), each(-1.0, 1.0), each(false, true))
  expect points.any(point => {
    min(point.east * east_side, point.north * north_side) > 3000.0
      and (point.depth > 5000.0) == is_deep
  })
}

test "more starts repeat the earlier searches, and another seed doesn't" {
  problem = exact_survey(chamber, network)
  effort = Effort { starts: 4, max_steps: 1, seed: 1 }
  few = search_all(problem, roomy, effort)
  expect search_all(problem, roomy, Effort { ..effort, starts: 9 })[..4] == few
  expect search_all(problem, roomy, Effort { ..effort, seed: 2 }) != few
}

type StationCount = Int where 1 <= it <= 8

test "some search fits as well as the true source" (seed: u32, stations: StationCount) {
  var rng = random.new(seed)
  truth = any_source(edit rng)
  problem = noisy_survey(edit rng, truth, stations)
  target = plain_misfit(problem, truth)
  searches = search_all(problem, roomy, Effort { ..default_effort, starts: 32 })
  expect searches.any(search => search is :finished(fit) and fit.misfit <= target)
}
