// Draws sources, bounds and noisy measurements. Some tests keep a seed that once failed, so a
// change to the order of the draws would change what they check.
import random
import ../bounds { Bounds }
import ../measurement { Reading }
import ../model { Problem, Source }
import ../scene { Point, Scene }
import ./made_up { exact_scene, exact_survey, scene_alone, span, with_readings, with_sigmas_times }
import ./plain_model { elastic, plain_look_movement }

fn between(edit rng: random.Rng, low: F64, high: F64) -> F64 { low + (high - low) * rng.float() }

pub fn any_source(edit rng: random.Rng) -> Source {
  Source {
    east: between(edit rng, -3000.0, 3000.0),
    north: between(edit rng, -3000.0, 3000.0),
    depth: between(edit rng, 500.0, 6000.0),
    volume: between(edit rng, -5e6, 5e6),
  }
}

// Returns bounds that are drawn without regard to any source, so that searches often end on them.
pub fn any_bounds(edit rng: random.Rng) -> Bounds {
  a = any_source(edit rng)
  b = any_source(edit rng)
  Bounds {
    east: span(min(a.east, b.east), max(a.east, b.east)),
    north: span(min(a.north, b.north), max(a.north, b.north)),
    depth: span(min(a.depth, b.depth), max(a.depth, b.depth)),
    volume: span(min(a.volume, b.volume), max(a.volume, b.volume)),
  }
}

fn noisy_reading(edit rng: random.Rng, reading: Reading, sigmas: F64) -> Reading {
  Reading { ..reading, movement: reading.movement + sigmas * reading.uncertainty * rng.normal() }
}

// Adds noise to every reading. Its standard deviation is this many of the reading's own sigmas.
pub fn with_noise(edit rng: random.Rng, take problem: Problem, sigmas: F64 = 1.0) -> Problem {
  for edit station in problem.stations {
    for edit reading in station.readings { reading = noisy_reading(edit rng, reading, sigmas) }
  }

  for edit scene in problem.scenes {
    scene = with_readings(scene, (_, reading) => noisy_reading(edit rng, reading, sigmas))
  }

  problem
}

// Returns a survey of this source with scattered stations, uneven uncertainties and noise.
pub fn noisy_survey(edit rng: random.Rng, source: Source, station_count: Int) -> Problem {
  places = List.filled_by(station_count, _ => {
    (between(edit rng, -6000.0, 6000.0), between(edit rng, -6000.0, 6000.0))
  })

  var problem = exact_survey(source, places)
  for edit station in problem.stations {
    for edit reading in station.readings {
      reading.uncertainty = between(edit rng, 0.001, 0.008)
      reading = noisy_reading(edit rng, reading, 1.0)
    }
  }

  problem
}

// Returns levels or a radar scene of this source, with scattered points, uneven looks and
// uncertainties, noise and an offset.
pub fn noisy_scene(edit rng: random.Rng, source: Source, name: Str, point_count: Int) -> Scene {
  (heading, offset) = (between(edit rng, 0.0, 6.0), between(edit rng, -0.1, 0.1))
  is_levelling = rng.chance(0.3)
  points = List.filled_by(point_count, at => {
    (east, north) = (between(edit rng, -6000.0, 6000.0), between(edit rng, -6000.0, 6000.0))
    tilt = if is_levelling { 0.0 } else { between(edit rng, 0.4, 0.8) }
    look = [tilt.sin() * heading.sin(), tilt.sin() * heading.cos(), tilt.cos()]
    reading = Reading { movement: offset, uncertainty: between(edit rng, 0.001, 0.008) }
    var point = Point { name: "P{at}", east, north, look, reading }
    point.reading.movement += plain_look_movement(source, point)
      + reading.uncertainty * rng.normal()
    point
  })

  Scene(name, points)
}

// Returns one to three scenes of this source, and often a station or two.
pub fn noisy_scenes(edit rng: random.Rng, source: Source, least_points: Int = 2) -> Problem {
  station_count = max(rng.below(4) - 1, 0)
  stations = noisy_survey(edit rng, source, 2).stations.first_items(station_count)
  scenes = List.filled_by(1 + rng.below(3), at => {
    point_count = least_points + rng.below(6)
    noisy_scene(edit rng, source, "S{at}", point_count)
  })

  Problem { stations, scenes, elastic }
}

// A drawn source, and noisy measurements of it.
pub data Drawn { truth: Source, problem: Problem }

pub type StationCount = Int where 1 <= it <= 8

pub fn any_survey(edit rng: random.Rng, station_count: Int) -> Drawn {
  truth = any_source(edit rng)
  Drawn { truth, problem: noisy_survey(edit rng, truth, station_count) }
}

pub fn any_scenes(edit rng: random.Rng, least_points: Int = 2) -> Drawn {
  truth = any_source(edit rng)
  Drawn { truth, problem: noisy_scenes(edit rng, truth, least_points) }
}

// Returns data that says little about this source's depth: a line or a ring of levels, one site
// with two marks, or stations whose sigmas drown the signal. Places are rounded to the meter.
pub fn weak_problem(edit rng: random.Rng, source: Source) -> Problem {
  heading = between(edit rng, 0.0, 6.0)
  exact = match rng.below(4) {
    0 => levels(source, List.filled_by(8, at => polar(1500.0 * F64(at - 4), heading)))
    1 => levels(source, List.filled_by(9, at => polar(3000.0, heading + 0.7 * F64(at))))
    2 => exact_survey(source, [polar(1000.0, heading), polar(1005.0, heading)])
    else => return with_sigmas_times(noisy_survey(edit rng, source, 6), 20.0)
  }

  with_noise(edit rng, exact)
}

fn levels(source: Source, places: [(F64, F64)]) -> Problem {
  scene_alone(exact_scene(source, places))
}

fn polar(distance: F64, bearing: F64) -> (F64, F64) {
  ((distance * bearing.sin()).round(), (distance * bearing.cos()).round())
}
