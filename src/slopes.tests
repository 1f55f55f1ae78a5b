import random
import ./made_up { any_source, chamber, exact_survey, network, noisy_survey, nudged, plain_misfit }

const nudges = [0.01, 0.01, 0.01, 10.0]

test "the derivatives match finite differences, far from any fit" (seed: u32) {
  var rng = random.new(seed)
  truth = any_source(edit rng)
  problem = noisy_survey(edit rng, truth, 5)
  source = any_source(edit rng)
  slopes = Slopes.at(problem, source)
  misfit = plain_misfit(problem, source)
  for row, nudge in nudges {
    (above, below) = (nudged(source, row, nudge), nudged(source, row, -nudge))
    rise = (plain_misfit(problem, above) - plain_misfit(problem, below)) / 4.0
    expect rise.is_near(slopes.gradient[row] * nudge, misfit * 1e-11)

    (slopes_above, slopes_below) = (Slopes.at(problem, above), Slopes.at(problem, below))
    for column in 0..4 {
      change = (slopes_above.gradient[column] - slopes_below.gradient[column]) / 2.0
      expect change.is_near(slopes.hessian[row][column] * nudge, misfit * 1e-14 / nudges[column])
    }
  }
}

test "at an exact fit, the information is the whole Hessian" {
  slopes = Slopes.at(exact_survey(chamber, network), chamber)
  (row, column) = (each(0..4), each(0..4))
  expect made_up.is_close(slopes.information[row][column], slopes.hessian[row][column], 1e-10)
}
