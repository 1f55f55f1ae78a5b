// Made-up sources, bounds and exact measurements, and ways to change them.
import ../bounds { Bounds, Interval }
import ../fit { Fit }
import ../measurement { Reading, Station }
import ../model { Problem, Source }
import ../scene { Point, Scene }
import ./plain_model { elastic, plain_look_movement, plain_movement }

pub const chamber = Source { east: 300.0, north: -200.0, depth: 2500.0, volume: 2e6 }

pub fn span(low: F64, high: F64) -> Interval { Interval { low, high } }

pub const roomy = Bounds {
  east: span(-8000.0, 8000.0),
  north: span(-8000.0, 8000.0),
  depth: span(200.0, 10000.0),
  volume: span(-1e8, 1e8),
}

pub const network: List<(F64, F64)> = [
  (0.0, 0.0),
  (2000.0, 500.0),
  (-1500.0, 1800.0),
  (-2500.0, -1000.0),
  (900.0, -3200.0),
  (4500.0, 4000.0),
]

// Returns four places that are this far from the point above `chamber`.
pub fn huddle(radius: F64) -> List<(F64, F64)> {
  [(radius, 0.0), (-radius, 0.0), (0.0, radius), (0.0, -radius)].map(((east, north)) => {
    (chamber.east + east, chamber.north + north)
  })
}

// Returns a survey whose stations moved exactly as this source predicts.
pub fn exact_survey(source: Source, places: [(F64, F64)], uncertainty: F64 = 0.002) -> Problem {
  stations = places.map(((east, north)) => {
    [a, b, c] = plain_movement(source, east, north)
    readings = [
      Reading { movement: a, uncertainty },
      Reading { movement: b, uncertainty },
      Reading { movement: c, uncertainty },
    ]

    Station { name: "{east}/{north}", east, north, readings }
  })

  Problem { stations, elastic }
}

pub const upward = [0.0, 0.0, 1.0]
pub const ascending = [-0.61, -0.11, 0.78]

// Returns a scene whose points moved exactly as this source predicts, with no offset.
pub fn exact_scene(source: Source, places: [(F64, F64)], look: [F64; 3] = upward) -> Scene {
  points = places.map(((east, north)) => {
    reading = Reading { movement: 0.0, uncertainty: 0.002 }
    var point = Point { name: "{east}/{north}", east, north, look, reading }
    point.reading.movement = plain_look_movement(source, point)
    point
  })

  Scene("exact", points)
}

pub fn scene_alone(take scene: Scene) -> Problem {
  Problem { stations: [], scenes: [scene], elastic }
}

pub fn with_readings(scene: Scene, change: fn(Int, Reading) -> Reading) -> Scene {
  var points = copy scene.points
  for at in 0..points.size { points[at].reading = change(at, points[at].reading) }
  Scene(scene.name, points)
}

pub fn shifted(scene: Scene, constant: F64) -> Scene {
  with_readings(scene, (_, reading) => Reading { ..reading, movement: reading.movement + constant })
}

pub fn with_sigmas_times(take problem: Problem, factor: F64) -> Problem {
  for edit station in problem.stations {
    for edit reading in station.readings { reading.uncertainty *= factor }
  }

  for edit scene in problem.scenes {
    scene = with_readings(scene, (_, reading) => {
      Reading { ..reading, uncertainty: reading.uncertainty * factor }
    })
  }

  problem
}

// Keeps the places, looks and sigmas, and gives them just the movements that this source predicts.
pub fn without_noise(take problem: Problem, source: Source) -> Problem {
  for edit station in problem.stations {
    for axis, movement in plain_movement(source, station.east, station.north) {
      station.readings[axis].movement = movement
    }
  }

  for edit scene in problem.scenes {
    scene = with_readings(scene, (at, reading) => {
      Reading { ..reading, movement: plain_look_movement(source, scene.points[at]) }
    })
  }

  problem
}

pub fn is_close(actual: F64, expected: F64, fraction: F64) -> Bool {
  actual.is_near(expected, expected.abs() * fraction)
}

pub fn nudged(source: Source, parameter: Int, amount: F64) -> Source {
  var values = source.to_vector()
  values[parameter] += amount
  Source.from_vector(values)
}

// Returns a fit of a source that differs from `chamber` only in how far east it is.
pub fn fit_at(east: F64, misfit: F64) -> Fit {
  Fit { source: Source { ..chamber, east }, misfit, reach: 3000.0 }
}
