// The noise figure is the misfit that noise alone would give if the sigmas were right. That's the
// degrees of freedom: the measurements that count, less the parameters that are free to fit them.
import ./bounds { Bounds }
import ./measurement { Station }
import ./model { Problem }
import ./scene { Scene }

// This is zero or less if there's no measurement to spare.
pub fn noise_figure(problem: Problem, bounds: Bounds) -> Int {
  // It's never more than the sigmas below 1e6 can account for, with one of each scene's spent on
  // its offset.
  spec movements =
    problem.stations.sum(station => station.readings.count(reading => reading.uncertainty < 1e6))

  spec points = problem.scenes.sum(scene => {
    max(scene.points.count(point => point.reading.uncertainty < 1e6) - 1, 0)
  })

  spec unknowns = bounds.intervals().count(interval => interval.low < interval.high)
  claim result <= movements + points - unknowns

  free_count = bounds.intervals().count(interval => not interval.is_fixed())
  counted_movements(problem.stations)
    + problem.scenes.sum(scene => spare_points(scene))
    - free_count
}

// A movement or a point has been left out if its sigma is this or more, whatever its value.
const left_out_sigma = 1e6

// So has a station's movement whose sigma is over this many times both itself and the survey's
// smallest sigma.
const huge_sigma = 1000.0

fn counted_movements(stations: [Station]) -> Int {
  var smallest = F64.infinity()
  for station in stations {
    for reading in station.readings { smallest = min(smallest, reading.uncertainty) }
  }

  stations.sum(station => {
    station.readings.count(reading => {
      reading.uncertainty < left_out_sigma
        and reading.uncertainty <= huge_sigma * max(reading.movement.abs(), smallest)
    })
  })
}

// The offset uses up one of the points that count, if there are any.
fn spare_points(scene: Scene) -> Int {
  max(scene.points.count(point => point.reading.uncertainty < left_out_sigma) - 1, 0)
}

// Returns the 99.9th percentile of the chi-squared distribution, by Wilson and Hilferty's formula.
pub fn largest_likely_misfit(figure: Int) -> F64 {
  normal_percentile = 3.0902
  variance = 2.0 / (9.0 * F64(figure))
  F64(figure) * (1.0 - variance + normal_percentile * variance.sqrt()).powi(3)
}
