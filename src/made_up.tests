// Made-up surveys for the tests, and a plain version of the spec that calls none of the program.
import random
import ./bounds { Bounds, Interval }
import ./fit { Fit }
import ./measurement { Reading, Station }
import ./model { Problem, Source }
import ./scene { Point, Scene }

pub const elastic = 0.25
pub const chamber = Source { east: 300.0, north: -200.0, depth: 2500.0, volume: 2e6 }

pub fn span(low: F64, high: F64) -> Interval { Interval { low, high } }

pub const roomy = Bounds {
  east: span(-8000.0, 8000.0),
  north: span(-8000.0, 8000.0),
  depth: span(200.0, 10000.0),
  volume: span(-1e8, 1e8),
}

// This works from a bearing and an angle of climb, so that it shares no formula with the program.
pub fn plain_movement(source: Source, east: F64, north: F64) -> [F64; 3] {
  across = (east - source.east).hypot(north - source.north)
  size = source.volume * elastic / across.hypot(source.depth).powi(2)
  bearing = (east - source.east).atan2(north - source.north)
  climb = source.depth.atan2(across)
  [size * climb.cos() * bearing.sin(), size * climb.cos() * bearing.cos(), size * climb.sin()]
}

pub fn plain_look_movement(source: Source, point: Point) -> F64 {
  [east, north, up] = plain_movement(source, point.east, point.north)
  east * point.look[0] + north * point.look[1] + up * point.look[2]
}

// The misfit's slope by the offset is zero here.
pub fn plain_offset(scene: Scene, source: Source) -> F64 {
  scene.points.sum(point => {
    (point.reading.movement - plain_look_movement(source, point))
      / point.reading.uncertainty.powi(2)
  }) / scene.points.sum(point => 1.0 / point.reading.uncertainty.powi(2))
}

pub fn plain_point_errors(scene: Scene, source: Source, offset: F64) -> List<F64> {
  scene.points.map(point => {
    predicted = plain_look_movement(source, point) + offset
    (predicted - point.reading.movement) / point.reading.uncertainty
  })
}

pub fn plain_errors(problem: Problem, source: Source) -> List<F64> {
  var errors = List<F64>()
  for station in problem.stations {
    predicted = plain_movement(source, station.east, station.north)
    for axis, reading in station.readings {
      errors.push((predicted[axis] - reading.movement) / reading.uncertainty)
    }
  }

  for scene in problem.scenes {
    errors.append(plain_point_errors(scene, source, plain_offset(scene, source)))
  }

  errors
}

pub fn plain_misfit(problem: Problem, source: Source) -> F64 {
  plain_errors(problem, source).sum(error => error * error)
}

pub const network: List<(F64, F64)> = [
  (0.0, 0.0),
  (2000.0, 500.0),
  (-1500.0, 1800.0),
  (-2500.0, -1000.0),
  (900.0, -3200.0),
  (4500.0, 4000.0),
]

// Returns four places that are this far from the point above `chamber`.
pub fn huddle(radius: F64) -> List<(F64, F64)> {
  [(radius, 0.0), (-radius, 0.0), (0.0, radius), (0.0, -radius)].map(((east, north)) => {
    (chamber.east + east, chamber.north + north)
  })
}

// Returns a survey whose stations moved exactly as this source predicts.
pub fn exact_survey(source: Source, places: [(F64, F64)], uncertainty: F64 = 0.002) -> Problem {
  stations = places.map(((east, north)) => {
    [a, b, c] = plain_movement(source, east, north)
    readings = [
      Reading { movement: a, uncertainty },
      Reading { movement: b, uncertainty },
      Reading { movement: c, uncertainty },
    ]

    Station { name: "{east}/{north}", east, north, readings }
  })

  Problem { stations, elastic }
}

fn between(edit rng: random.Rng, low: F64, high: F64) -> F64 { low + (high - low) * rng.float() }

pub fn any_source(edit rng: random.Rng) -> Source {
  Source {
    east: between(edit rng, -3000.0, 3000.0),
    north: between(edit rng, -3000.0, 3000.0),
    depth: between(edit rng, 500.0, 6000.0),
    volume: between(edit rng, -5e6, 5e6),
  }
}

// Returns bounds that are drawn without regard to any source, so that searches often end on them.
pub fn any_bounds(edit rng: random.Rng) -> Bounds {
  a = any_source(edit rng)
  b = any_source(edit rng)
  Bounds {
    east: span(min(a.east, b.east), max(a.east, b.east)),
    north: span(min(a.north, b.north), max(a.north, b.north)),
    depth: span(min(a.depth, b.depth), max(a.depth, b.depth)),
    volume: span(min(a.volume, b.volume), max(a.volume, b.volume)),
  }
}

// Returns a survey of this source with scattered stations, uneven uncertainties and noise.
pub fn noisy_survey(edit rng: random.Rng, source: Source, station_count: Int) -> Problem {
  places = List.filled_by(station_count, _ => {
    (between(edit rng, -6000.0, 6000.0), between(edit rng, -6000.0, 6000.0))
  })

  var problem = exact_survey(source, places)
  for edit station in problem.stations {
    for edit reading in station.readings {
      reading.uncertainty = between(edit rng, 0.001, 0.008)
      reading.movement += reading.uncertainty * rng.normal()
    }
  }

  problem
}

pub const upward = [0.0, 0.0, 1.0]
pub const ascending = [-0.61, -0.11, 0.78]

// Returns a scene whose points moved exactly as this source predicts, with no offset.
pub fn exact_scene(source: Source, places: [(F64, F64)], look: [F64; 3] = upward) -> Scene {
  points = places.map(((east, north)) => {
    reading = Reading { movement: 0.0, uncertainty: 0.002 }
    var point = Point { name: "{east}/{north}", east, north, look, reading }
    point.reading.movement = plain_look_movement(source, point)
    point
  })

  Scene("exact", points)
}

pub fn scene_alone(take scene: Scene) -> Problem {
  Problem { stations: [], scenes: [scene], elastic }
}

pub fn with_readings(scene: Scene, change: fn(Int, Reading) -> Reading) -> Scene {
  var points = copy scene.points
  for at in 0..points.size { points[at].reading = change(at, points[at].reading) }
  Scene(scene.name, points)
}

pub fn shifted(scene: Scene, constant: F64) -> Scene {
  with_readings(scene, (_, reading) => Reading { ..reading, movement: reading.movement + constant })
}

pub fn with_sigmas_times(take problem: Problem, factor: F64) -> Problem {
  for edit station in problem.stations {
    for edit reading in station.readings { reading.uncertainty *= factor }
  }

  for edit scene in problem.scenes {
    scene = with_readings(scene, (_, reading) => {
      Reading { ..reading, uncertainty: reading.uncertainty * factor }
    })
  }

  problem
}

// Returns levels or a radar scene of this source, with scattered points, uneven looks and
// uncertainties, noise and an offset.
pub fn noisy_scene(edit rng: random.Rng, source: Source, name: Str, point_count: Int) -> Scene {
  (heading, offset) = (between(edit rng, 0.0, 6.0), between(edit rng, -0.1, 0.1))
  is_levelling = rng.chance(0.3)
  points = List.filled_by(point_count, at => {
    (east, north) = (between(edit rng, -6000.0, 6000.0), between(edit rng, -6000.0, 6000.0))
    tilt = if is_levelling { 0.0 } else { between(edit rng, 0.4, 0.8) }
    look = [tilt.sin() * heading.sin(), tilt.sin() * heading.cos(), tilt.cos()]
    reading = Reading { movement: offset, uncertainty: between(edit rng, 0.001, 0.008) }
    var point = Point { name: "P{at}", east, north, look, reading }
    point.reading.movement += plain_look_movement(source, point)
      + reading.uncertainty * rng.normal()
    point
  })

  Scene(name, points)
}

// Returns one to three scenes of this source, and often a station or two.
pub fn noisy_scenes(edit rng: random.Rng, source: Source, least_points: Int = 2) -> Problem {
  station_count = max(rng.below(4) - 1, 0)
  stations = noisy_survey(edit rng, source, 2).stations.first_items(station_count)
  scenes = List.filled_by(1 + rng.below(3), at => {
    point_count = least_points + rng.below(6)
    noisy_scene(edit rng, source, "S{at}", point_count)
  })

  Problem { stations, scenes, elastic }
}

// Keeps the places, looks and sigmas, and gives them just the movements that this source predicts.
pub fn without_noise(take problem: Problem, source: Source) -> Problem {
  for edit station in problem.stations {
    for axis, movement in plain_movement(source, station.east, station.north) {
      station.readings[axis].movement = movement
    }
  }

  for edit scene in problem.scenes {
    scene = with_readings(scene, (at, reading) => {
      Reading { ..reading, movement: plain_look_movement(source, scene.points[at]) }
    })
  }

  problem
}

// Returns data that says little about this source's depth: a line or a ring of levels, one site
// with two marks, or stations whose sigmas drown the signal. Places are rounded to the meter.
pub fn weak_problem(edit rng: random.Rng, source: Source) -> Problem {
  heading = between(edit rng, 0.0, 6.0)
  var problem = match rng.below(4) {
    0 => levels(source, List.filled_by(8, at => polar(1500.0 * F64(at - 4), heading)))
    1 => levels(source, List.filled_by(9, at => polar(3000.0, heading + 0.7 * F64(at))))
    2 => exact_survey(source, [polar(1000.0, heading), polar(1005.0, heading)])
    else => return with_sigmas_times(noisy_survey(edit rng, source, 6), 20.0)
  }

  for edit station in problem.stations {
    for edit reading in station.readings { reading = with_noise(edit rng, reading) }
  }

  for edit scene in problem.scenes {
    scene = with_readings(scene, (_, reading) => with_noise(edit rng, reading))
  }

  problem
}

fn levels(source: Source, places: [(F64, F64)]) -> Problem {
  scene_alone(exact_scene(source, places))
}

fn polar(distance: F64, bearing: F64) -> (F64, F64) {
  ((distance * bearing.sin()).round(), (distance * bearing.cos()).round())
}

fn with_noise(edit rng: random.Rng, reading: Reading) -> Reading {
  Reading { ..reading, movement: reading.movement + reading.uncertainty * rng.normal() }
}

pub fn is_close(actual: F64, expected: F64, fraction: F64) -> Bool {
  actual.is_near(expected, expected.abs() * fraction)
}

pub fn nudged(source: Source, parameter: Int, amount: F64) -> Source {
  var values = source.to_vector()
  values[parameter] += amount
  Source.from_vector(values)
}

// Returns a fit of a source that differs from `chamber` only in how far east it is.
pub fn fit_at(east: F64, misfit: F64) -> Fit {
  Fit { source: Source { ..chamber, east }, misfit, reach: 3000.0 }
}

// A CSV file, and the line that each of its rows starts on.
pub data Sheet { text: Text, lines: List<Int> }

// Writes these rows, whose first is the header, among blank rows and extra columns of all kinds.
pub fn untidy_sheet(edit rng: random.Rng, rows: [Str]) -> Sheet {
  var table = rows.map(row => row.split(',').map(cell => "{cell}"))
  for _ in 0..rng.below(5) {
    column = rng.below(table[0].size + 1)
    for at in 0..table.size {
      cells = if at == 0 {
        ["flag", " flag", "East", "", " "]
      } else {
        ["ok", "7", "", " ", "\"a,\n \n\"\"b\""]
      }

      // A damaged row may be short.
      table[at].insert(min(column, table[at].size), cells[rng.below(5)])
    }
  }

  ending = if rng.chance(0.5) { "\n" } else { "\r\n" }
  var sheet = Sheet { text: if rng.chance(0.5) { "" } else { "\u{feff}" }, lines: [] }
  for cells in table {
    while rng.chance(0.5) { sheet.text += blank_row(edit rng, cells.size) + ending }
    sheet.lines.push(1 + sheet.text.count("\n"))
    sheet.text += cells.join(",") + ending
  }

  sheet.text += blank_row(edit rng, table[0].size)
  sheet
}

fn blank_row(edit rng: random.Rng, width: Int) -> Text {
  cell_count = [1, 1, 3, width, width + 1][rng.below(5)]
  List.filled_by(cell_count, _ => ["", "", "  ", "\t", " \t", "\"\""][rng.below(6)]).join(",")
}
