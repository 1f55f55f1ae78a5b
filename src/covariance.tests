import math
import random
import ./descent { descend }
import ./fit { Misfit }
import ./measurement { Reading }
import ./multistart { Effort, default_effort, search_all }
import ./testing/drawn {
  Drawn, any_scenes, any_source, any_survey, noisy_scenes, noisy_survey, with_noise,
}
import ./testing/made_up {
  chamber, exact_scene, exact_survey, is_close, network, nudged, roomy, scene_alone, shifted, span,
  with_readings, with_sigmas_times,
}
import ./testing/plain_model { plain_errors, plain_misfit }

fn refit(problem: Problem, bounds: Bounds) -> Source {
  :finished(fit) = descend(problem, bounds, chamber, 200) else panic("the search didn't finish")
  fit.source
}

// With every station on one flank, the depth also trades off against the place.
const flank = [(2000.0, 500.0), (3500.0, -900.0), (4500.0, 2000.0), (2500.0, 2500.0)]

test "the covariance matches the scatter of fits to many noisy repeats of a survey" {
  exact = exact_survey(chamber, flank, 0.0002)
  var rng = random.new(7), depth_total = 0.0, volume_total = 0.0, joint_total = 0.0
  repeats = 4000
  for _ in 0..repeats {
    found = refit(with_noise(edit rng, exact), roomy)
    (depth_error, volume_error) = (found.depth - chamber.depth, found.volume - chamber.volume)
    depth_total += depth_error * depth_error
    volume_total += volume_error * volume_error
    joint_total += depth_error * volume_error
  }

  // The sampling error of these means is about 2%.
  covariance = estimate(exact, roomy, chamber)
  expect is_close(depth_total / F64(repeats), covariance.depth_variance, 0.07)
  expect is_close(volume_total / F64(repeats), covariance.volume_variance, 0.07)
  expect is_close(joint_total / F64(repeats), covariance.depth_volume, 0.07)
}

// The offset is drawn anew each time, and a scene on one flank is easily mistaken for one.
test "the covariance matches the scatter of fits to many noisy repeats of a scene" {
  exact = with_readings(
    exact_scene(chamber, network + flank, made_up.ascending),
    (at, reading) => Reading { ..reading, uncertainty: 0.0001 * F64(1 + at % 3) },
  )

  var rng = random.new(7)
  found = List.filled_by(4000, _ => {
    offset = rng.normal()
    source = refit(with_noise(edit rng, scene_alone(shifted(exact, offset))), roomy)
    (source.depth - chamber.depth, source.volume - chamber.volume)
  })

  covariance = estimate(scene_alone(exact), roomy, chamber)
  expect is_close(found.sum(error => error.0 * error.0) / 4000.0, covariance.depth_variance, 0.07)
  expect is_close(found.sum(error => error.1 * error.1) / 4000.0, covariance.volume_variance, 0.07)
  expect is_close(found.sum(error => error.0 * error.1) / 4000.0, covariance.depth_volume, 0.07)
}

test "one standard deviation deeper costs a misfit of one, and the stated volume" {
  problem = exact_survey(chamber, flank, 1e-6)
  bounds = each(roomy, Bounds { ..roomy, east: span(chamber.east, chamber.east) })
  covariance = estimate(problem, bounds, chamber)
  depth = chamber.depth + covariance.depth_deviation()
  deeper = refit(problem, Bounds { ..bounds, depth: span(depth, depth) })
  extra_volume = deeper.volume - chamber.volume
  expect is_close(plain_misfit(problem, deeper), 1.0, 1e-3)
  expect is_close(extra_volume, covariance.volume_per_depth() * covariance.depth_deviation(), 1e-3)
  expect is_close(extra_volume, covariance.correlation() * covariance.volume_deviation(), 1e-3)
}

fn with_sideways_sigmas(take problem: Problem, sigma: F64) -> Problem {
  for edit station in problem.stations {
    for axis in 0..2 { station.readings[axis].uncertainty = sigma }
  }

  problem
}

// Returns a line of stations over `chamber`. Each step makes their sideways sigmas 20% larger.
fn line_of_stations(step: Int) -> Problem {
  places = List.filled_by(7, at => (2000.0 * F64(at - 3), chamber.north))
  with_sideways_sigmas(exact_survey(chamber, places), 0.005 * 1.2.powi(step))
}

// Returns an exact survey of `chamber` from stations that may be all but in a line, and whose
// sideways movements may be all but unmeasured.
fn lopsided_survey(edit rng: random.Rng) -> Problem {
  width = 10.0.pow(4.0 * rng.float())
  (offset, bearing) = (10.0.pow(3.5 * rng.float()), each(0.0, 0.5, math.pi / 2.0))
  places = List.filled_by(7, at => {
    (along, across) = (2000.0 * (F64(at - 3) + rng.float()), offset + width * rng.float())
    (
      chamber.east + along * bearing.sin() + across * bearing.cos(),
      chamber.north + along * bearing.cos() - across * bearing.sin(),
    )
  })

  sideways = 0.0002 * 10.0.pow(4.0 * rng.float())
  with_sideways_sigmas(exact_survey(chamber, places, 0.0002), sideways)
}

// This searches the misfit itself, so it doesn't share the linear estimate's blind spots.
test "no source that's ten deviations shallower fits within a misfit of one" (seed: u32) {
  var rng = random.new(seed)
  problem = lopsided_survey(edit rng)
  covariance = estimate(problem, roomy, chamber) catch _ { return }
  depth = chamber.depth - 10.0 * covariance.depth_deviation()
  if not roomy.depth.has(depth) { return }

  bounds = Bounds { ..roomy, depth: span(depth, depth) }
  for search in search_all(problem, bounds, Effort { ..default_effort, starts: 4 }) {
    if search is :finished(fit) | :out_of_steps(fit) | :stalled(fit) {
      expect plain_misfit(problem, fit.source) > 1.0
    }
  }
}

// Returns how each prediction error changes with one parameter, by finite differences.
fn effect_of(parameter: Parameter, problem: Problem, source: Source) -> List<F64> {
  nudge = if parameter is :volume { 1000.0 } else { 0.01 }
  above = plain_errors(problem, nudged(source, Int(parameter), nudge))
  below = plain_errors(problem, nudged(source, Int(parameter), -nudge))
  List.filled_by(above.size, at => (above[at] - below[at]) / (2.0 * nudge))
}

// Returns the part of an effect that another can't mimic.
fn apart_from(effect: [F64], other: [F64]) -> List<F64> {
  share = math.dot(effect, other) / math.dot(other, other)
  List.filled_by(effect.size, at => effect[at] - share * other[at])
}

// This uses neither the program's derivatives nor its solver.
fn plain_covariance(problem: Problem, source: Source, unknown_place: [Parameter]) -> Covariance {
  var effects = unknown_place.map(parameter => effect_of(parameter, problem, source))
  var depth = effect_of(:depth, problem, source), volume = effect_of(:volume, problem, source)
  while effects.pop() is some(other) {
    effects = effects.map(effect => apart_from(effect, other))
    depth = apart_from(depth, other)
    volume = apart_from(volume, other)
  }

  determinant = math.dot(depth, depth) * math.dot(volume, volume) - math.dot(depth, volume).powi(2)
  Covariance {
    depth_variance: math.dot(volume, volume) / determinant,
    volume_variance: math.dot(depth, depth) / determinant,
    depth_volume: -math.dot(depth, volume) / determinant,
  }
}

// Returns the variance of east plus that of north, from what no other unknown can mimic of each.
fn plain_place_variance(problem: Problem, source: Source, unknown_place: [Parameter]) -> F64 {
  unknown_place.sum(parameter => {
    others = unknown_place.filter(other => other != parameter) + [:depth, :volume]
    var effects = others.map(other => effect_of(other, problem, source))
    var own = effect_of(parameter, problem, source)
    while effects.pop() is some(other) {
      effects = effects.map(effect => apart_from(effect, other))
      own = apart_from(own, other)
    }

    1.0 / math.dot(own, own)
  })
}

test "the covariance matches a plain version, with uneven sigmas and any part of the place fixed" (
  seed: u32,
) {
  var rng = random.new(seed)
  Drawn { truth: source, problem } = any_survey(edit rng, 5)
  var bounds = roomy, unknown_place = List<Parameter>()
  if each(false, true) {
    bounds.east = span(source.east, source.east)
  } else {
    unknown_place.push(:east)
  }

  if each(false, true) {
    bounds.north = span(source.north, source.north)
  } else {
    unknown_place.push(:north)
  }

  expect_plain_answer(problem, bounds, source, unknown_place)
}

test "with scenes, the covariance matches a plain version" (seed: u32) {
  var rng = random.new(seed)
  Drawn { truth, problem } = any_scenes(edit rng, 7)
  expect_plain_answer(problem, roomy, truth, [:east, :north])
}

test "an offset uses up a point, so four can't give a covariance however precise they are" {
  count = each(4, 5)
  scene = with_readings(exact_scene(chamber, network[..count]), (_, reading) => {
    Reading { ..reading, uncertainty: 1e-12 }
  })

  if count == 4 {
    expect estimate(scene_alone(scene), roomy, chamber) fails :singular
  } else {
    expect estimate(scene_alone(scene), roomy, chamber).depth_deviation() < 1.0
  }
}

test "under a line of stations, there's a covariance until sideways movements are too uncertain" {
  expect_plain_answer(line_of_stations(each(0..20)), roomy, chamber, [:east, :north])
}

// The plain version scales no covariance. It's just given the sigmas that the scatter implies.
fn expect_plain_answer(
  problem: Problem,
  bounds: Bounds,
  source: Source,
  unknown_place: [Parameter],
  scatter: Scatter? = none,
) {
  factor = scatter.map(shown => (shown.misfit / F64(shown.noise_figure)).sqrt()) else 1.0
  implied = with_sigmas_times(problem, factor)
  plain = plain_covariance(implied, source, unknown_place)
  if plain.depth_variance >= source.depth * source.depth {
    expect estimate(problem, bounds, source, scatter) fails :depth_unresolved
    return
  }

  rise = plain_place_variance(implied, source, unknown_place) / (2.0 * problem.reach(source))
  if rise > plain.depth_variance.sqrt() {
    expect estimate(problem, bounds, source, scatter) fails :place_unresolved
    return
  }

  covariance = estimate(problem, bounds, source, scatter)
  scale = (plain.depth_variance * plain.volume_variance).sqrt()
  expect is_close(covariance.depth_variance, plain.depth_variance, 1e-5)
  expect is_close(covariance.volume_variance, plain.volume_variance, 1e-5)
  expect covariance.depth_volume.is_near(plain.depth_volume, scale * 1e-5)
}

test "either end of any parameter's bounds leaves the covariance undetermined" {
  parameter = each(Parameter.all)
  value = chamber.to_vector()[Int(parameter)]
  var intervals = roomy.intervals()
  intervals[Int(parameter)] = each(span(value, value + 1.0), span(value - 1.0, value))
  [east, north, depth, volume] = intervals
  bounds = Bounds { east, north, depth, volume }
  _ = estimate(exact_survey(chamber, network), bounds, chamber) catch reason {
    expect reason == :on_bound(parameter)
    return
  }

  panic("it gave a covariance")
}

test "precise stations a meter apart determine the covariance, but not a millimeter apart" {
  expect estimate(exact_survey(chamber, made_up.huddle(0.5), 1e-12), roomy, chamber).correlation()
    > 0.999
  expect estimate(
    exact_survey(chamber, made_up.huddle(0.0005), 1e-12),
    roomy,
    chamber,
  ) fails :singular
}

test "stations in one place can't determine the covariance" (seed: u32, is_repeated: Bool) {
  var rng = random.new(seed)
  source = any_source(edit rng)
  places = List.filled(if is_repeated { 5 } else { 1 }, (1000.0, 700.0))
  expect estimate(exact_survey(source, places, 1e-12), roomy, source) fails :singular
}

test "a covariance that can't be determined comes with its reason" {
  problem = exact_survey(chamber, network)
  expect estimate(problem, roomy, Source { ..chamber, volume: 0.0 }) fails :no_source
  expect estimate(problem, Bounds { ..roomy, depth: span(2500.0, 2500.0) }, chamber) fails :fixed(
    :depth
  )
  expect estimate(problem, Bounds { ..roomy, volume: span(2e6, 2e6) }, chamber) fails :fixed(
    :volume
  )
  expect estimate(problem, Bounds { ..roomy, east: span(300.0, 900.0) }, chamber) fails :on_bound(
    :east
  )
  expect estimate(problem, Bounds { ..roomy, volume: span(0.0, 2e6) }, chamber) fails :on_bound(
    :volume
  )
  expect estimate(exact_survey(chamber, network, 0.5), roomy, chamber) fails :depth_unresolved
}

fn scatter_of(misfit: Misfit, noise_figure: Int) -> Scatter {
  Scatter { misfit, noise_figure, is_exact: false }
}

test "scaling to a scatter is the same as having had the right sigmas" (seed: u32) {
  var rng = random.new(seed)
  source = any_source(edit rng)
  right = each(noisy_survey(edit rng, source, 5), noisy_scenes(edit rng, source, 7))
  factor = 10.0.pow(6.0 * rng.float() - 3.0)
  stated = with_sigmas_times(right, 1.0 / factor)
  scatter = scatter_of(11.0 * factor * factor, 11)
  expect_plain_answer(stated, roomy, source, [:east, :north], scatter)
}

test "the scaled variances decide whether the depth is resolved" {
  (precise, vague) = (exact_survey(chamber, network), exact_survey(chamber, network, 0.5))
  expect estimate(precise, roomy, chamber, scatter_of(1e6, 14)) fails :depth_unresolved
  expect estimate(vague, roomy, chamber, scatter_of(1e-4, 14)).depth_deviation() < 100.0
}

test "the scaled variances decide whether the place is resolved" {
  right = line_of_stations(each(0..20))
  factor = each(0.1, 10.0)
  stated = with_sigmas_times(right, 1.0 / factor)
  scatter = scatter_of(17.0 * factor * factor, 17)
  expect_plain_answer(stated, roomy, chamber, [:east, :north], scatter)
}

test "with no scatter to scale by, the covariance can't be determined" {
  problem = exact_survey(chamber, network)
  exact = Scatter { misfit: each(0.0, 1e-20), noise_figure: 14, is_exact: true }
  expect estimate(problem, roomy, chamber, exact) fails :exact_fit
  expect estimate(problem, roomy, chamber, scatter_of(3.0, each(0, -1))) fails :too_few_measurements
  expect estimate(problem, roomy, Source { ..chamber, volume: 0.0 }, exact) fails :no_source
}

test "a scatter that takes a variance beyond floating point gives no number" {
  scatter = scatter_of(each(5e-324, 1e308), 14)
  expect estimate(exact_survey(chamber, network), roomy, chamber, scatter) fails :singular
}
