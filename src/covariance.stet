// How uncertain a fit's depth and volume change are, and how they trade off.
import ./bounds { Bounds }
import ./matrix { Mask, Matrix }
import ./model { Parameter, Problem, Source }
import ./numbers { Positive }
import ./scatter { Scatter }
import ./slopes { Slopes }

pub data Covariance { depth_variance: Positive, volume_variance: Positive, depth_volume: F64 }

pub fn Covariance.depth_deviation(self) -> F64 { @depth_variance.sqrt() }

pub fn Covariance.volume_deviation(self) -> F64 { @volume_variance.sqrt() }

pub fn Covariance.correlation(self) -> F64 {
  @depth_volume / @depth_deviation() / @volume_deviation()
}

// Returns how much more volume change best makes up for each unit of extra depth.
pub fn Covariance.volume_per_depth(self) -> F64 { @depth_volume / @depth_variance }

// Why the data can't determine the covariance.
pub type Undetermined =
  | no_source
  | fixed(Parameter)
  | on_bound(Parameter)
  | singular
  // These two leave no scatter to scale by.
  | too_few_measurements
  | exact_fit
  // One standard deviation reaches the surface, so a linear estimate is no guide.
  | depth_unresolved
  // The source could lie so far to one side that a linear estimate understates the depth's doubt.
  | place_unresolved

// A variance that's this many times what it would be with the other parameters known has lost ten
// of its sixteen digits to rounding.
const max_variance_inflation = 1e10

// Returns the covariance of the model as linearized at this source. It allows for the uncertainty
// in the offsets, and in east and north unless they're fixed. It's scaled to the scatter if there
// is one, and otherwise takes the sigmas as given.
pub fn estimate(
  problem: Problem,
  bounds: Bounds,
  source: Source,
  scatter: Scatter? = none,
) -> Covariance {
  require bounds.has(source)

  // No number is given that couldn't be a covariance, or that a bound and not the data decided.
  claim if succeeds {
    -1.0 <= result.correlation() <= 1.0
      and result.depth_volume.is_finite()
      and result.volume_per_depth().is_finite()
      and 0.0 < result.depth_deviation() < source.depth
      and 0.0 < result.volume_deviation() < F64.infinity()
  }

  claim if succeeds {
    source.volume != 0.0
      and is_inside(bounds, source, :depth)
      and is_inside(bounds, source, :volume)
      and (is_inside(bounds, source, :east) or bounds.east.is_fixed())
      and (is_inside(bounds, source, :north) or bounds.north.is_fixed())
  }

  // The numbers are entries of the information's inverse, taken over all that isn't fixed, and all
  // scaled alike.
  spec information = Slopes.at(problem, source).information
  spec unknowns = [not bounds.east.is_fixed(), not bounds.north.is_fixed(), true, true]
  claim if succeeds {
    matrix.solve(information, [0.0, 0.0, 1.0, 0.0], unknowns) is some(by_depth)
      and matrix.solve(information, [0.0, 0.0, 0.0, 1.0], unknowns) is some(by_volume)
      and result.depth_variance == scaled(by_depth[2], scatter)
      and result.depth_volume == scaled(by_depth[3], scatter)
      and result.volume_variance == scaled(by_volume[3], scatter)
  }

  // It's never scaled by a scatter that the data can't show.
  claim if succeeds and scatter is some(shown) { shown.noise_figure > 0 and not shown.is_exact }

  // The source, the bounds and the scatter are never blamed falsely.
  claim (fails :no_source) == (source.volume == 0.0)
  claim if fails :fixed(parameter) { bounds.intervals()[Int(parameter)].is_fixed() }
  claim if fails :on_bound(parameter) { not is_inside(bounds, source, parameter) }
  claim if fails :too_few_measurements { scatter is some(shown) and shown.noise_figure <= 0 }
  claim if fails :exact_fit { scatter is some(shown) and shown.is_exact }

  if source.volume == 0.0 { fail Undetermined.no_source }

  is_free = free_parameters(bounds, source)
  inverse = invert(Slopes.at(problem, source).information, is_free) else fail Undetermined.singular

  // The scaling comes before the tests below, since they judge the numbers that are shown.
  factor = variance_factor(scatter)
  (depth, volume) = (Int(Parameter.depth), Int(Parameter.volume))
  covariance = Covariance {
    depth_variance: Positive.of(inverse[depth][depth] * factor) else fail Undetermined.singular,
    volume_variance: Positive.of(inverse[volume][volume] * factor) else fail Undetermined.singular,
    depth_volume: inverse[depth][volume] * factor,
  }

  prove covariance.depth_variance == scaled(inverse[2][2], scatter)
  prove covariance.volume_variance == scaled(inverse[3][3], scatter)
  if not covariance.is_possible() { fail Undetermined.singular }
  prove covariance.depth_volume == scaled(inverse[2][3], scatter)
  if covariance.depth_deviation() >= source.depth { fail Undetermined.depth_unresolved }
  if sideways_rise(inverse, problem.reach(source)) * factor > covariance.depth_deviation() {
    fail Undetermined.place_unresolved
  }

  covariance
}

// True if the data determines the covariance with the sigmas as given.
pub fn has_covariance(problem: Problem, bounds: Bounds, source: Source) -> Bool {
  require bounds.has(source)

  _ = estimate(problem, bounds, source) catch _ { return false }
  true
}

fn variance_factor(scatter: Scatter?) -> F64 {
  shown = scatter else return 1.0
  if shown.noise_figure <= 0 { fail Undetermined.too_few_measurements }
  if shown.is_exact { fail Undetermined.exact_fit }
  shown.ratio()
}

// This is README.md's rule for rescaling. Keep it separate from `variance_factor`, which it checks.
spec fn scaled(entry: F64, scatter: Scatter?) -> F64 {
  if scatter is some(shown) { entry * (shown.misfit / F64(shown.noise_figure)) } else { entry }
}

// A source that moves sideways has to rise to keep its distance from the stations. A linear
// estimate can't see that, as it goes by the square of the move. Returns about how far the source
// rises for a move of one standard deviation.
fn sideways_rise(inverse: Matrix, reach: F64) -> F64 {
  (east, north) = (Int(Parameter.east), Int(Parameter.north))
  (inverse[east][east] + inverse[north][north]) / (2.0 * reach)
}

// True if the parameter is strictly between its bounds.
pub spec fn is_inside(bounds: Bounds, source: Source, parameter: Parameter) -> Bool {
  interval = bounds.intervals()[Int(parameter)]
  interval.low < source.to_vector()[Int(parameter)] < interval.high
}

// Only rounding or overflow could make this false.
fn Covariance.is_possible(self) -> Bool {
  @correlation().abs() <= 1.0 and @volume_per_depth().is_finite()
}

fn free_parameters(bounds: Bounds, source: Source) -> Mask {
  var is_free = [true; 4]
  for index, parameter in Parameter.all {
    (interval, value) = (bounds.intervals()[index], source.to_vector()[index])
    if interval.is_fixed() {
      if parameter is :depth | :volume { fail Undetermined.fixed(parameter) }
      is_free[index] = false
    } else if value == interval.low or value == interval.high {
      fail Undetermined.on_bound(parameter)
    }
  }

  is_free
}

// Returns none if the information is singular, or too nearly so for its inverse to be trusted.
fn invert(information: Matrix, is_free: Mask) -> Matrix? {
  var inverse = [[0.0; 4]; 4]
  for index in 0..4 {
    if not is_free[index] { continue }
    var unit = [0.0; 4]
    unit[index] = 1.0
    inverse[index] = try matrix.solve(information, unit, is_free)
    inflation = inverse[index][index] * information[index][index]
    if not (0.0 < inflation <= max_variance_inflation) { return none }
  }

  inverse
}
