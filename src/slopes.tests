import random
import ./measurement { Reading }
import ./testing/drawn { any_scenes, any_source, any_survey }
import ./testing/made_up {
  chamber, exact_scene, exact_survey, is_close, network, nudged, scene_alone, with_readings,
}
import ./testing/plain_model { plain_misfit }

const nudges = [0.01, 0.01, 0.01, 10.0]

test "the derivatives match finite differences, far from any fit" (seed: u32) {
  var rng = random.new(seed)
  problem = any_survey(edit rng, 5).problem
  expect_finite_differences(problem, any_source(edit rng))
}

test "the derivatives match finite differences for scenes, whose offsets follow the source" (
  seed: u32,
) {
  var rng = random.new(seed)
  problem = any_scenes(edit rng, 5).problem
  expect_finite_differences(problem, any_source(edit rng))
}

fn expect_finite_differences(problem: Problem, source: Source) {
  slopes = Slopes.at(problem, source)
  misfit = plain_misfit(problem, source)
  for row, nudge in nudges {
    (above, below) = (nudged(source, row, nudge), nudged(source, row, -nudge))
    rise = (plain_misfit(problem, above) - plain_misfit(problem, below)) / 4.0
    expect rise.is_near(slopes.gradient[row] * nudge, misfit * 1e-11)

    (slopes_above, slopes_below) = (Slopes.at(problem, above), Slopes.at(problem, below))
    for column in 0..4 {
      change = (slopes_above.gradient[column] - slopes_below.gradient[column]) / 2.0
      expect change.is_near(slopes.hessian[row][column] * nudge, misfit * 1e-14 / nudges[column])
    }
  }
}

test "at an exact fit, the information is the whole Hessian" {
  slopes = Slopes.at(exact_survey(chamber, network), chamber)
  (row, column) = (each(0..4), each(0..4))
  expect is_close(slopes.information[row][column], slopes.hessian[row][column], 1e-10)
}

test "once a benchmark's sigma is tiny, making it tinier changes nothing" {
  scene = exact_scene(chamber, network)
  [usual, tiniest] = [1e-10, each(1e-30, 1e-200)].map(uncertainty => {
    pinned = with_readings(scene, (at, reading) => {
      if at == 2 { Reading { ..reading, uncertainty } } else { reading }
    })

    Slopes.at(scene_alone(pinned), nudged(chamber, 2, 900.0))
  }) else panic("there are two")

  (row, column) = (each(0..4), each(0..4))
  expect is_close(tiniest.hessian[row][column], usual.hessian[row][column], 1e-10)
}
