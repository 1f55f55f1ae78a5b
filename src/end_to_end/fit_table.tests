// The printed table of fits, checked against the plain model.
import random
import server/scenarios
import ../model { Problem, Source }
import ../testing/drawn { StationCount, any_scenes, any_survey }
import ../testing/made_up { roomy }
import ../testing/plain_model { plain_misfit, plain_movement }
import ./command { invert, invert_problem, likely_bounds, with_tool }
import ./printed { is_refused_for_its_depth, shown_fits }
import ./samples { caldera }

// Returns how far the rounding of a shown source can shift the square root of its misfit. Each
// coordinate is off by at most 5e-5 of the distance to a station, so a movement is off by less than
// 2e-4 of its size, though perhaps along the axis that's measured best.
fn shift_from_rounding(problem: Problem, source: Source) -> F64 {
  var total = 0.0
  for station in problem.stations {
    movement = plain_movement(source, station.east, station.north)
    [a, b, c] = station.readings
    sigma = min(a.uncertainty, min(b.uncertainty, c.uncertainty))
    total += movement.sum(part => (2e-4 * part / sigma).powi(2))
  }

  for scene in problem.scenes {
    for point in scene.points {
      movement = plain_movement(source, point.east, point.north)
      total += movement.sum(part => (2e-4 * part / point.reading.uncertainty).powi(2))
    }
  }

  total.sqrt()
}

fn expect_true_table_for(edit rng: random.Rng, problem: Problem) {
  bounds = likely_bounds(edit rng)
  margin = [0.0, 4.0, 1000.0][rng.below(3)]
  run = invert_problem(problem, bounds, margin)
  fits = shown_fits(run.stdout, bounds)
  expect run.exit_code == if fits.size == 1 { 0 } else { 3 }
  if is_refused_for_its_depth(run) {
    expect 2 <= fits.size <= 3
  } else {
    expect run.stdout.starts_with(if fits.size == 1 { "Accepted" } else { "Refused: {fits.size} " })
    expect fits.all(fit => fits[0].misfit <= fit.misfit)
  }

  for fit in fits {
    expect bounds.has(fit.source)

    // A misfit is shown to six digits.
    tie = 1e-9 * (1.0 + fits[0].misfit)
    expect fit.misfit <= (fits[0].misfit + max(margin, tie)) * (1.0 + 1e-5)
    rounding = 3e-6 * fit.misfit.sqrt() + shift_from_rounding(problem, fit.source)
    expect plain_misfit(problem, fit.source).sqrt().is_near(fit.misfit.sqrt(), rounding)
  }
}

fn expect_true_table(seed: u32, stations: StationCount) {
  var rng = random.new(seed)
  problem = any_survey(edit rng, stations).problem
  expect_true_table_for(edit rng, problem)
}

test "what's shown is in bounds, within the margin, and has the spec's misfit" (
  seed: u32,
  stations: StationCount,
) with scenarios {
  with_tool(() => expect_true_table(seed, stations))
}

test "what's shown is true where uneven sigmas magnify its rounding" with scenarios {
  with_tool(() => expect_true_table(79693546, 1))
}

test "with scenes too, what's shown is in bounds, within the margin, and has the spec's misfit" (
  seed: u32,
) with scenarios {
  with_tool(() => {
    var rng = random.new(seed)
    problem = any_scenes(edit rng).problem
    expect_true_table_for(edit rng, problem)
  })
}

test "a depth on a very shallow bound isn't shown as zero" with scenarios {
  with_tool(() => {
    run = invert(caldera, options: "--depth 0.001:0.002 --east 8000:8000 --north 0:0")
    expect shown_fits(run.stdout, roomy)[0].source.depth >= 0.001
  })
}
