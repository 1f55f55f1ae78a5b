import random
import ./measurement { Reading }
import ./numbers { Finite }
import ./testing/drawn { any_scenes, any_source, any_survey, noisy_scene }
import ./testing/made_up {
  chamber, exact_scene, exact_survey, is_close, network, scene_alone, shifted, with_readings,
}
import ./testing/plain_model { plain_misfit, plain_point_errors }

test "a station's misfit matches a case worked by hand" {
  // The offset is (3, 4, 12), which is 13 long, so the station moves 4394 * 0.5 / 169 = 13.
  source = Source { east: 1.0, north: -1.0, depth: 12.0, volume: 4394.0 }
  readings = [
    Reading { movement: 1.0, uncertainty: 2.0 },
    Reading { movement: 5.0, uncertainty: 0.5 },
    Reading { movement: 0.0, uncertainty: 4.0 },
  ]

  station = Station { name: "A", east: 4.0, north: 3.0, readings }
  problem = Problem { stations: [station, station], elastic: 0.5 }
  expect source.movement_at(station.place(), 0.5) == [3.0, 4.0, 12.0]
  expect problem.errors_at(station, source) == [1.0, -2.0, 3.0]
  expect problem.misfit(source) == 28.0
  expect Problem { ..problem, stations: [station, Station { ..station, east: 9.0 }] }.reach(source)
    == 13.0
}

test "the misfit matches the plain version" (seed: u32) {
  var rng = random.new(seed)
  problem = any_survey(edit rng, 7).problem
  guess = any_source(edit rng)
  expect is_close(problem.misfit(guess), plain_misfit(problem, guess), 1e-11)
}

test "no other volume change fits as well as the best" (seed: u32) {
  var rng = random.new(seed)
  problem = any_survey(edit rng, 7).problem
  guess = any_source(edit rng)
  volume = problem.best_volume(guess) else panic("these numbers are ordinary")
  expect plain_misfit(problem, Source { ..guess, volume })
    < plain_misfit(problem, Source { ..guess, volume: volume + each(-10.0, 10.0) })
}

test "a faint source isn't taken for rounding error" {
  var problem = exact_survey(chamber, [(0.0, 0.0), (0.0, 0.0)])
  for edit reading in problem.stations[1].readings { reading.movement *= -1.0 + 1e-9 }
  volume = problem.best_volume(chamber) else panic("these numbers are ordinary")
  expect is_close(volume, 0.001, 1e-4)
}

test "a scene's offset and misfit match a case worked by hand" {
  // The ground moves by (3, 4, 12), as above. With weights of 1 and 4, the offset is (5 + 40) / 5.
  source = Source { east: 1.0, north: -1.0, depth: 12.0, volume: 4394.0 }
  reading = Reading { movement: 8.0, uncertainty: 2.0 }
  a = Point { name: "A", east: 4.0, north: 3.0, look: [1.0, 0.0, 0.0], reading }
  b = Point { ..a, look: [0.0, 0.0, 1.0], reading: Reading { movement: 22.0, uncertainty: 1.0 } }
  problem = Problem { stations: [], scenes: [Scene("S", [a, b])], elastic: 0.5 }
  expect is_close(problem.offset(problem.scenes[0], source), 9.0, 1e-15)
  expect is_close(problem.misfit(source), 2.0 * 2.0 + 1.0 * 1.0, 1e-15)
}

test "with scenes, the misfit matches the plain version, and no other offset or volume is as good" (
  seed: u32,
) {
  var rng = random.new(seed)
  problem = any_scenes(edit rng, 3).problem
  guess = any_source(edit rng)
  for source in [guess, Source { ..guess, volume: 0.0 }] {
    expect is_close(problem.misfit(source), plain_misfit(problem, source), 1e-10)
    for scene in problem.scenes {
      offset = problem.offset(scene, source)
      for change in [-1e-6, 1e-6] {
        errors = plain_point_errors(scene, source, offset + change)
        expect errors.sum(error => error * error) > problem.scene_misfit(scene, source)
      }
    }
  }

  volume = problem.best_volume(guess) else panic("these numbers are ordinary")
  for change in [-100.0, 100.0] {
    expect plain_misfit(problem, Source { ..guess, volume })
      < plain_misfit(problem, Source { ..guess, volume: volume + change })
  }
}

test "the nearest station may be a point of any scene" {
  var problem = exact_survey(chamber, network)
  problem.scenes = List.filled(3, exact_scene(chamber, network))
  problem.scenes[each(0..3)] = exact_scene(chamber, [(0.0, 0.0), (chamber.east, chamber.north)])
  expect problem.reach(chamber) == chamber.depth
}

test "equal moves show exactly no movement" (seed: u32, movement: Finite) {
  var rng = random.new(seed)
  scene = noisy_scene(edit rng, chamber, "S", 7)
  problem = scene_alone(with_readings(scene, (_, reading) => Reading { ..reading, movement }))
  no_source = Source { ..chamber, volume: 0.0 }
  expect problem.best_volume(chamber) == 0.0
  expect problem.misfit(no_source) == 0.0
  expect problem.offset(problem.scenes[0], no_source) == movement
}

test "moves that cancel out are no volume change, whatever constant they share" (seed: u32) {
  scene = exact_scene(chamber, [(0.0, 0.0), (0.0, 0.0), (900.0, 0.0), (900.0, 0.0)])
  cancelling = with_readings(scene, (at, reading) => {
    Reading { ..reading, movement: [0.05, -0.05, 0.03, -0.03][at] }
  })

  var rng = random.new(seed)
  problem = scene_alone(shifted(cancelling, each(0.0, 0.1, 1024.0, -1e6)))
  expect problem.best_volume(any_source(edit rng)) == 0.0
}

test "a benchmark with a tiny sigma sets the offset, and adds no rounding error" {
  (benchmark, uncertainty) = (each(0..6), each(1e-12, 1e-30, 1e-200))
  scene = with_readings(shifted(exact_scene(chamber, network), 0.3), (at, reading) => {
    if at == benchmark { Reading { ..reading, uncertainty } } else { reading }
  })

  problem = scene_alone(scene)
  expect problem.misfit(chamber) < 1e-24
  expect is_close(problem.offset(scene, chamber), 0.3, 1e-14)
  expect problem.best_volume(chamber) is some(volume) and is_close(volume, chamber.volume, 1e-12)
}
