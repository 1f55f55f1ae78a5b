// The misfit's shape around a point: whether that's a minimum, and where a Newton step leads.
import math
import ./bounds { Bounds, Interval }
import ./fit { Fit }
import ./matrix { Mask, Matrix, Vector }
import ./model { Problem, Source }
import ./slopes { Slopes }

// Damping is relative to the information's diagonal. The least is just enough to keep a perfectly
// flat valley solvable, in spite of rounding.
pub const least_damping = 1e-12

// A small move, as a fraction of the distance to the nearest station.
pub const small_move = 0.001

// A parameter is free unless it's fixed, or the slope presses it against a bound.
pub data Terrain { point: Vector, bounds: Bounds, slopes: Slopes, is_free: Mask }

pub fn Terrain.around(problem: Problem, bounds: Bounds, source: Source) -> Terrain {
  point = source.to_vector()
  slopes = Slopes.at(problem, source)
  var is_free = [true; 4]
  for index, interval in bounds.intervals() {
    is_free[index] = not is_held(interval, point[index], slopes.gradient[index])
  }

  Terrain { point, bounds, slopes, is_free }
}

fn is_held(interval: Interval, value: F64, slope: F64) -> Bool {
  interval.is_fixed()
    or (value == interval.low and slope > 0.0)
    or (value == interval.high and slope < 0.0)
}

fn Terrain.damped_hessian(self, damping: F64) -> Matrix {
  var hessian = @slopes.hessian
  for index in 0..4 {
    hessian[index][index] += damping * @slopes.information[index][index]
  }

  hessian
}

// This ignores the search's own damping, so a search that's merely creeping doesn't pass. Nor does
// a saddle, whose Hessian isn't positive definite.
pub fn Terrain.is_minimum(self, fit: Fit, negligible: F64) -> Bool {
  matrix.solve(@damped_hessian(least_damping), @slopes.gradient, @is_free) is some(uphill)
    and math.dot(uphill, @slopes.gradient) <= negligible + @unreachable_gain()
    and @is_level_after(uphill, fit)
}

// Very precise readings make a valley so narrow that even the least damping all but stops a step
// along it, and their last errors can press a parameter against a bound. The slope that's left
// after the step shows whether a small move would still gain.
fn Terrain.is_level_after(self, uphill: Vector, fit: Fit) -> Bool {
  sizes = [fit.reach, fit.reach, fit.reach, fit.source.volume.abs()]
  has_valley = matrix.solve(@damped_hessian(-least_damping), @slopes.gradient, @is_free) is none
  for index, interval in @bounds.intervals() {
    if @is_free[index] and not has_valley { continue }
    slope = @slopes.gradient[index] - math.dot(@slopes.hessian[index], uphill)
    is_level = slope.abs() * small_move * sizes[index] <= fit.resolution()
    if not (is_level or is_held(interval, @point[index], slope)) { return false }
  }

  true
}

// Returns the gain from a step that's too small to change the point's digits. That matters for a
// very shallow source at large map coordinates.
pub fn Terrain.unreachable_gain(self) -> F64 {
  var gain = 0.0
  for index, value in @point {
    spacing = value * F64.epsilon()
    if @is_free[index] {
      gain += @slopes.information[index][index] * spacing * spacing
    }
  }

  gain
}

// Returns where a Newton step leads, or none if it needs more damping. A step that meets a bound
// stops there, and carries on with the other parameters.
pub fn Terrain.proposal(self, damping: F64) -> Source? {
  hessian = @damped_hessian(damping)
  var point = @point, gradient = @slopes.gradient, is_free = @is_free
  loop {
    uphill = try matrix.solve(hessian, gradient, is_free)
    obstacle = first_obstacle(@bounds, point, uphill, is_free)
    fraction = obstacle?.fraction else 1.0
    for index in 0..4 {
      point[index] -= fraction * uphill[index]
      gradient[index] -= fraction * math.dot(hessian[index], uphill)
    }

    met = obstacle else return Source.from_vector(point)
    point[met.index] = met.bound
    is_free[met.index] = false
  }
}

// A parameter meets its bound after this fraction of a step.
type Obstacle { index: Int, bound: F64, fraction: F64 }

fn first_obstacle(bounds: Bounds, point: Vector, uphill: Vector, is_free: Mask) -> Obstacle? {
  var first: Obstacle? = none
  for index, interval in bounds.intervals() {
    target = point[index] - uphill[index]
    if not is_free[index] or interval.has(target) { continue }
    bound = interval.nearest(target)
    fraction = (point[index] - bound) / uphill[index]
    if first is some(other) and other.fraction <= fraction { continue }
    first = Obstacle { index, bound, fraction }
  }

  first
}
