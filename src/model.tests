import random
import ./made_up { any_source, is_close, noisy_survey, plain_misfit }
import ./survey { Reading }

test "a case worked by hand" {
  // The offset is (3, 4, 12), which is 13 long, so the station moves 4394 * 0.5 / 169 = 13.
  source = Source { east: 1.0, north: -1.0, depth: 12.0, volume: 4394.0 }
  readings = [
    Reading { movement: 1.0, uncertainty: 2.0 },
    Reading { movement: 5.0, uncertainty: 0.5 },
    Reading { movement: 0.0, uncertainty: 4.0 },
  ]

  station = Station { name: "A", east: 4.0, north: 3.0, readings }
  problem = Problem { stations: [station, station], elastic: 0.5 }
  expect source.movement_at(station.place(), 0.5) == [3.0, 4.0, 12.0]
  expect problem.errors_at(station, source) == [1.0, -2.0, 3.0]
  expect problem.misfit(source) == 28.0
  expect Problem { ..problem, stations: [station, Station { ..station, east: 9.0 }] }.reach(source)
    == 13.0
}

test "the misfit matches the plain version" (seed: u32) {
  var rng = random.new(seed)
  truth = any_source(edit rng)
  problem = noisy_survey(edit rng, truth, 7)
  guess = any_source(edit rng)
  expect is_close(problem.misfit(guess), plain_misfit(problem, guess), 1e-11)
}

test "no other volume change fits as well as the best" (seed: u32) {
  var rng = random.new(seed)
  truth = any_source(edit rng)
  problem = noisy_survey(edit rng, truth, 7)
  guess = any_source(edit rng)
  volume = problem.best_volume(guess) else panic("these numbers are ordinary")
  expect plain_misfit(problem, Source { ..guess, volume })
    < plain_misfit(problem, Source { ..guess, volume: volume + each(-10.0, 10.0) })
}

test "a faint source isn't taken for rounding error" {
  var problem = made_up.exact_survey(made_up.chamber, [(0.0, 0.0), (0.0, 0.0)])
  for edit reading in problem.stations[1].readings { reading.movement *= -1.0 + 1e-9 }
  volume = problem.best_volume(made_up.chamber) else panic("these numbers are ordinary")
  expect is_close(volume, 0.001, 1e-4)
}
