// One search: damped Newton steps downhill from a starting point, within the bounds.
import math
import ./bounds { Bounds, Interval }
import ./fit { Fit }
import ./matrix { Mask, Matrix, Vector }
import ./model { Parameter, Problem, Source, rounding }
import ./slopes { Slopes }

// How a search ended. Only one that's `finished` has found a solution.
pub type Search =
  | finished(Fit)
  | out_of_steps(Fit)
  | stalled(Fit)  // No step helped, but the point couldn't be shown to be a minimum.
  | overflowed    // The misfit at the starting point is beyond floating point.

// Returns where an unfinished search had got to.
pub fn Search.unfinished_fit(self) -> Fit? {
  match self {
    :out_of_steps(fit) | :stalled(fit) => fit
    :finished(_) | :overflowed => none
  }
}

pub spec fn Search.is_true_to(self, problem: Problem, bounds: Bounds) -> Bool {
  match self {
    :finished(fit) | :out_of_steps(fit) | :stalled(fit) => fit.is_true_to(problem, bounds)
    :overflowed => true
  }
}

// Damping is relative to the information's diagonal. The least is just enough to keep a perfectly
// flat valley solvable, in spite of rounding.
const least_damping = 1e-12
const first_damping = 0.1
const most_damping = 1e30

// A search has finished when a full Newton step would change the predicted movements by less than
// this fraction of the measured ones.
const finish_tolerance = 1e-9

// With tiny sigmas, even such a step could gain a lot. So the gain also has to be below the
// misfit's resolution, as far as rounding allows.
fn negligible_gain(fit: Fit, scale: F64, absorbed: F64) -> F64 {
  min(scale * finish_tolerance * finish_tolerance, fit.resolution() + scale * rounding * rounding)
    + absorbed * rounding * rounding
}

// True if a search could have stopped with this misfit on its way to a fit that's perfect but for
// the rounding of the moves. The gain that it gives up is only an estimate, so this allows twice as
// much.
pub fn is_exact(problem: Problem, bounds: Bounds, fit: Fit) -> Bool {
  scale = problem.misfit(Source { ..fit.source, volume: 0.0 }) + fit.misfit
  negligible = negligible_gain(fit, scale, problem.absorbed_signal(fit.source))
  unreachable = Terrain.around(problem, bounds, fit.source).unreachable_gain()
  rounded = problem.scenes.sum(scene => scene.rounding_misfit())
  fit.misfit <= 2.0 * (negligible + unreachable + rounded)
}

// A foothold is a position where the best allowed volume change isn't zero.
pub fn is_foothold(problem: Problem, bounds: Bounds, position: Source) -> Bool {
  Fit.near(problem, bounds, position) is some(fit) and fit.has_source()
}

pub fn descend(problem: Problem, bounds: Bounds, start: Source, max_steps: Int) -> Search {
  claim result.is_true_to(problem, bounds)
  claim if result is :finished(fit) and is_foothold(problem, bounds, start) { fit.has_source() }

  var fit = Fit.near(problem, bounds, start) else return :overflowed
  signal = problem.misfit(Source { ..fit.source, volume: 0.0 })
  if not (signal + fit.misfit).is_finite() { return :overflowed }

  var damping = first_damping, steps = 0
  loop {
    terrain = Terrain.around(problem, bounds, fit.source)

    // With no volume change, every position fits alike. That can be a minimum if a bound holds the
    // volume there. Otherwise it may be a saddle, where some volume change would help just to one
    // side.
    has_no_source = not fit.has_source()
    if has_no_source and terrain.is_free[Int(Parameter.volume)] { return :stalled(fit) }

    (scale, absorbed) = (signal + fit.misfit, problem.absorbed_signal(fit.source))
    if not absorbed.is_finite() { return :stalled(fit) }

    noise = rounding * fit.misfit.sqrt() * (scale.sqrt() + absorbed.sqrt())
    if has_no_source or terrain.is_minimum(fit, negligible_gain(fit, scale, absorbed)) {
      nearby = if has_no_source {
        step_to_foothold(problem, bounds, fit, terrain.slopes)
      } else {
        step_off_bound(problem, bounds, fit, noise)
      }

      fit = nearby else return :finished(fit)
      steps += 1
      if steps > max_steps { return :out_of_steps(fit) }
      continue
    }

    if steps >= max_steps { return :out_of_steps(fit) }

    // Close to a minimum, the slopes still show the way after rounding hides the misfit's fall.
    ceiling = fit.misfit + noise
    loop {
      if terrain.proposal(damping) is some(wanted)
          and Fit.near(problem, bounds, wanted) is some(next)
          and next.misfit <= ceiling
          and next.has_source()
          and next.source != fit.source {
        fit = next
        break
      }

      damping *= 4.0
      if damping > most_damping { return :stalled(fit) }
    }

    damping = max(damping / 8.0, least_damping)
    steps += 1
  }
}

// A small move, as a fraction of the distance to the nearest station.
const small_move = 0.001

// A bound that's just past the crest of a ridge makes a minimum too narrow to be a solution.
// Returns a better fit that's a small move in from such a bound, if there is one.
fn step_off_bound(problem: Problem, bounds: Bounds, fit: Fit, noise: F64) -> Fit? {
  claim if result is some(next) { next.is_true_to(problem, bounds) and next.has_source() }

  for axis, interval in [bounds.east, bounds.north, bounds.depth] {
    var point = fit.source.to_vector()
    if interval.is_fixed() or interval.low < point[axis] < interval.high { continue }
    inward = if point[axis] == interval.low { 1.0 } else { -1.0 }
    point[axis] += inward * small_move * fit.reach
    next = Fit.near(problem, bounds, Source.from_vector(point)) else continue
    if next.misfit < fit.misfit - noise and next.has_source() { return next }
  }

  none
}

// Returns a fit with some volume change that's a small move from this one with none, if there is
// one. The move goes the way that eases the volume's pressure against its bound.
fn step_to_foothold(problem: Problem, bounds: Bounds, fit: Fit, slopes: Slopes) -> Fit? {
  claim if result is some(next) { next.is_true_to(problem, bounds) and next.has_source() }

  volume = Int(Parameter.volume)
  var point = fit.source.to_vector()
  for axis in 0..3 {
    is_rising = (slopes.hessian[axis][volume] > 0.0) == (slopes.gradient[volume] > 0.0)
    point[axis] += (if is_rising { -small_move } else { small_move }) * fit.reach
  }

  next = try Fit.near(problem, bounds, Source.from_vector(point))
  if next.has_source() { next } else { none }
}

// The misfit's shape around a point. A parameter is free unless it's fixed, or the slope presses it
// against a bound.
type Terrain { point: Vector, bounds: Bounds, slopes: Slopes, is_free: Mask }

fn Terrain.around(problem: Problem, bounds: Bounds, source: Source) -> Terrain {
  point = source.to_vector()
  slopes = Slopes.at(problem, source)
  var is_free = [true; 4]
  for index, interval in bounds.intervals() {
    is_free[index] = not is_held(interval, point[index], slopes.gradient[index])
  }

  Terrain { point, bounds, slopes, is_free }
}

fn is_held(interval: Interval, value: F64, slope: F64) -> Bool {
  interval.is_fixed()
    or (value == interval.low and slope > 0.0)
    or (value == interval.high and slope < 0.0)
}

fn Terrain.damped_hessian(self, damping: F64) -> Matrix {
  var hessian = @slopes.hessian
  for index in 0..4 {
    hessian[index][index] += damping * @slopes.information[index][index]
  }

  hessian
}

// This ignores the search's own damping, so a search that's merely creeping doesn't pass. Nor does
// a saddle, whose Hessian isn't positive definite.
fn Terrain.is_minimum(self, fit: Fit, negligible: F64) -> Bool {
  matrix.solve(@damped_hessian(least_damping), @slopes.gradient, @is_free) is some(uphill)
    and math.dot(uphill, @slopes.gradient) <= negligible + @unreachable_gain()
    and @is_level_after(uphill, fit)
}

// Very precise readings make a valley so narrow that even the least damping all but stops a step
// along it, and their last errors can press a parameter against a bound. The slope that's left
// after the step shows whether a small move would still gain.
fn Terrain.is_level_after(self, uphill: Vector, fit: Fit) -> Bool {
  sizes = [fit.reach, fit.reach, fit.reach, fit.source.volume.abs()]
  has_valley = matrix.solve(@damped_hessian(-least_damping), @slopes.gradient, @is_free) is none
  for index, interval in @bounds.intervals() {
    if @is_free[index] and not has_valley { continue }
    slope = @slopes.gradient[index] - math.dot(@slopes.hessian[index], uphill)
    is_level = slope.abs() * small_move * sizes[index] <= fit.resolution()
    if not (is_level or is_held(interval, @point[index], slope)) { return false }
  }

  true
}

// Returns the gain from a step that's too small to change the point's digits. That matters for a
// very shallow source at large map coordinates.
fn Terrain.unreachable_gain(self) -> F64 {
  var gain = 0.0
  for index, value in @point {
    spacing = value * F64.epsilon()
    if @is_free[index] {
      gain += @slopes.information[index][index] * spacing * spacing
    }
  }

  gain
}

// Returns where a Newton step leads, or none if it needs more damping. A step that meets a bound
// stops there, and carries on with the other parameters.
fn Terrain.proposal(self, damping: F64) -> Source? {
  hessian = @damped_hessian(damping)
  var point = @point, gradient = @slopes.gradient, is_free = @is_free
  loop {
    uphill = try matrix.solve(hessian, gradient, is_free)
    obstacle = first_obstacle(@bounds, point, uphill, is_free)
    fraction = obstacle?.fraction else 1.0
    for index in 0..4 {
      point[index] -= fraction * uphill[index]
      gradient[index] -= fraction * math.dot(hessian[index], uphill)
    }

    met = obstacle else return Source.from_vector(point)
    point[met.index] = met.bound
    is_free[met.index] = false
  }
}

// A parameter meets its bound after this fraction of a step.
type Obstacle { index: Int, bound: F64, fraction: F64 }

fn first_obstacle(bounds: Bounds, point: Vector, uphill: Vector, is_free: Mask) -> Obstacle? {
  var first: Obstacle? = none
  for index, interval in bounds.intervals() {
    target = point[index] - uphill[index]
    if not is_free[index] or interval.has(target) { continue }
    bound = interval.nearest(target)
    fraction = (point[index] - bound) / uphill[index]
    if first is some(other) and other.fraction <= fraction { continue }
    first = Obstacle { index, bound, fraction }
  }

  first
}
