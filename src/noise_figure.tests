import random
import ./measurement { Reading }
import ./testing/drawn { StationCount, noisy_scenes, noisy_survey }
import ./testing/made_up {
  chamber, exact_scene, exact_survey, network, roomy, scene_alone, span, with_readings,
  with_sigmas_times,
}

fn left_out(edit rng: random.Rng) -> Reading {
  Reading {
    movement: [0.0, 0.03, -9999.0, 1e6, -1e30][rng.below(5)],
    uncertainty: [1e6, 1e6 * 10.0.pow(rng.float()), 1e300][rng.below(3)],
  }
}

test "a lone station only has a measurement to spare if two parameters are fixed" {
  problem = exact_survey(chamber, network[..1])
  bounds = Bounds { ..roomy, east: span(0.0, 0.0) }
  expect noise_figure(problem, bounds) == 0
  expect noise_figure(problem, Bounds { ..bounds, north: span(-200.0, -200.0) }) == 1
}

test "the noise figure counts just the movements that weren't left out" (
  seed: u32,
  stations: StationCount,
) {
  var rng = random.new(seed), used = 0
  var problem = noisy_survey(edit rng, chamber, stations)
  for edit station in problem.stations {
    for edit reading in station.readings {
      if used == 0 or rng.chance(0.5) {
        used += 1
      } else {
        reading.movement = [reading.movement, 0.0, -9999.0][rng.below(3)]
        reading.uncertainty = 10.0.pow(8.0 + 200.0 * rng.float())
      }
    }
  }

  expect noise_figure(problem, roomy) == used - 4
}

test "a movement isn't left out for being zero, or for being less precise than another" {
  var problem = exact_survey(chamber, network[1..])
  problem.stations[0].readings[0] = each(
    Reading { movement: 0.0, uncertainty: 0.002 },
    Reading { movement: 0.03, uncertainty: 1e-9 },
    Reading { movement: -9999.0, uncertainty: 999_999.9 },
  )

  expect noise_figure(problem, roomy) == 15 - 4
}

test "each point with a sigma below 1e6 is a measurement, and each offset is a free parameter" {
  (uncertainty, points) = each((1e-12, 12), (0.002, 12), (999_999.9, 12), (1e6, 10), (1e12, 10))
  scene = with_readings(exact_scene(chamber, network), (at, reading) => {
    if at == 0 { Reading { ..reading, uncertainty } } else { reading }
  })

  // A point's tiny sigma doesn't leave out the movements of the station above the source.
  var problem = exact_survey(chamber, [(chamber.east, chamber.north)])
  problem.scenes = [scene, scene]
  expect noise_figure(problem, roomy) == 3 + points - 4 - 2
}

test "a scene's offset counts unless all of its points are left out" {
  kept = each(0..4)
  scene = with_readings(exact_scene(chamber, network), (at, reading) => {
    if at < kept { reading } else { Reading { ..reading, uncertainty: 1e6 } }
  })

  problem = Problem { ..exact_survey(chamber, network), scenes: [scene] }
  expect noise_figure(problem, roomy) == [14, 14, 15, 16][kept]
}

test "five points of one scene leave none to spare" {
  count = each(5, 6)
  problem = scene_alone(exact_scene(chamber, network[..count]))
  expect noise_figure(problem, roomy) == count - 5
}

test "stations, points and scenes with sigmas of 1e6 or more don't change the noise figure" (
  seed: u32,
) {
  var rng = random.new(seed)
  drawn = noisy_scenes(edit rng, chamber)
  given = with_sigmas_times(drawn, each(1.0, 1e7))
  var padded = copy given
  for _ in 0..rng.below(3) {
    readings = [left_out(edit rng), left_out(edit rng), left_out(edit rng)]
    padded.stations.push(Station { name: "X", east: 0.0, north: 0.0, readings })
  }

  for scene in given.scenes {
    unused = with_readings(scene, (_, _) => left_out(edit rng))
    match rng.below(3) {
      0 => padded.scenes.push(unused)
      1 => padded.scenes[0] = Scene("S0", unused.points + padded.scenes[0].points)
      else => {}
    }
  }

  expect noise_figure(padded, roomy) == noise_figure(given, roomy)
}
