// How uncertain a fit's depth and volume change are, and how they trade off.
import ./bounds { Bounds }
import ./matrix { Mask, Matrix }
import ./model { Parameter, Problem, Source }
import ./slopes { Slopes }
import ./survey { Positive }

pub data Covariance { depth_variance: Positive, volume_variance: Positive, depth_volume: F64 }

pub fn Covariance.depth_deviation(self) -> F64 { @depth_variance.sqrt() }

pub fn Covariance.volume_deviation(self) -> F64 { @volume_variance.sqrt() }

pub fn Covariance.correlation(self) -> F64 {
  @depth_volume / @depth_deviation() / @volume_deviation()
}

// Returns how much more volume change best makes up for each unit of extra depth.
pub fn Covariance.volume_per_depth(self) -> F64 { @depth_volume / @depth_variance }

// Why the data can't determine the covariance.
pub type Undetermined =
  | no_source
  | fixed(Parameter)
  | on_bound(Parameter)
  | singular
  // One standard deviation reaches the surface, so a linear estimate is no guide.
  | depth_unresolved

// A variance that's this many times what it would be with the other parameters known has lost ten
// of its sixteen digits to rounding.
const max_variance_inflation = 1e10

// Returns the covariance of the model as linearized at this source. It allows for the uncertainty
// in east and north unless they're fixed, and takes the survey's uncertainties as given.
pub fn estimate(problem: Problem, bounds: Bounds, source: Source) -> Covariance {
  if source.volume == 0.0 { fail Undetermined.no_source }

  is_free = free_parameters(bounds, source)
  inverse = invert(Slopes.at(problem, source).information, is_free) else fail Undetermined.singular
  (depth, volume) = (Int(Parameter.depth), Int(Parameter.volume))
  covariance = Covariance {
    depth_variance: inverse[depth][depth],
    volume_variance: inverse[volume][volume],
    depth_volume: inverse[depth][volume],
  }

  if covariance.depth_deviation() >= source.depth { fail Undetermined.depth_unresolved }
  covariance
}

fn free_parameters(bounds: Bounds, source: Source) -> Mask {
  var is_free = [true; 4]
  for index, parameter in Parameter.all {
    (interval, value) = (bounds.intervals()[index], source.to_vector()[index])
    if interval.is_fixed() {
      if parameter is :depth | :volume { fail Undetermined.fixed(parameter) }
      is_free[index] = false
    } else if value == interval.low or value == interval.high {
      fail Undetermined.on_bound(parameter)
    }
  }

  is_free
}

// Returns none if the information is singular, or too nearly so for its inverse to be trusted.
fn invert(information: Matrix, is_free: Mask) -> Matrix? {
  var inverse = [[0.0; 4]; 4]
  for index in 0..4 {
    if not is_free[index] { continue }
    var unit = [0.0; 4]
    unit[index] = 1.0
    inverse[index] = try matrix.solve(information, unit, is_free)
    inflation = inverse[index][index] * information[index][index]
    if not (0.0 < inflation <= max_variance_inflation) { return none }
  }

  inverse
}
