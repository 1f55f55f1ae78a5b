// One search: damped Newton steps downhill from a starting point, within the bounds.
import ./bounds { Bounds }
import ./fit { Fit }
import ./model { Parameter, Problem, Source }
import ./terrain { Terrain, least_damping, small_move }
import ./tolerance { Tolerance }

// How a search ended. Only one that's `finished` has found a solution.
pub type Search =
  | finished(Fit)
  | out_of_steps(Fit)
  | stalled(Fit)  // No step helped, but the point couldn't be shown to be a minimum.
  | overflowed    // The misfit at the starting point is beyond floating point.

// Returns where an unfinished search had got to.
pub fn Search.unfinished_fit(self) -> Fit? {
  match self {
    :out_of_steps(fit) | :stalled(fit) => fit
    :finished(_) | :overflowed => none
  }
}

pub spec fn Search.is_true_to(self, problem: Problem, bounds: Bounds) -> Bool {
  match self {
    :finished(fit) | :out_of_steps(fit) | :stalled(fit) => fit.is_true_to(problem, bounds)
    :overflowed => true
  }
}

// A foothold is a position where the best allowed volume change isn't zero.
pub fn is_foothold(problem: Problem, bounds: Bounds, position: Source) -> Bool {
  Fit.near(problem, bounds, position) is some(fit) and fit.has_source()
}

pub fn descend(problem: Problem, bounds: Bounds, start: Source, max_steps: Int) -> Search {
  claim result.is_true_to(problem, bounds)
  claim if result is :finished(fit) and is_foothold(problem, bounds, start) { fit.has_source() }

  var fit = Fit.near(problem, bounds, start) else return :overflowed
  signal = problem.signal(fit.source)
  if not (signal + fit.misfit).is_finite() { return :overflowed }

  var damping = first_damping, steps = 0
  loop {
    terrain = Terrain.around(problem, bounds, fit.source)
    tolerance = Tolerance.of(problem, fit, signal)
    match judge(problem, terrain, fit, tolerance) {
      :minimum => return :finished(fit)
      :unclear => return :stalled(fit)
      :beside_better(better) => {
        fit = better
        if steps >= max_steps { return :out_of_steps(fit) }
      }
      :on_slope => {
        if steps >= max_steps { return :out_of_steps(fit) }
        fit = step_downhill(problem, terrain, fit, tolerance, edit damping)
          else return :stalled(fit)
      }
    }

    steps += 1
  }
}

// Where a search stands.
type Standing =
  | minimum
  | beside_better(Fit)  // The slopes show a minimum, but a small move fits better.
  | on_slope
  | unclear  // The slopes show neither a minimum nor a way on.

fn judge(problem: Problem, terrain: Terrain, fit: Fit, tolerance: Tolerance) -> Standing {
  if tolerance.has_overflowed() { return :unclear }
  if not fit.has_source() { return judge_no_source(problem, terrain, fit) }
  if not terrain.is_minimum(fit, tolerance.negligible_gain()) { return :on_slope }

  :beside_better(step_off_bound(problem, terrain.bounds, fit, tolerance) else return :minimum)
}

// With no volume change, every position fits alike. That can be a minimum if a bound holds the
// volume there. Otherwise it may be a saddle, where some volume change would help just to one side.
fn judge_no_source(problem: Problem, terrain: Terrain, fit: Fit) -> Standing {
  if terrain.is_free[Int(Parameter.volume)] { return :unclear }

  :beside_better(step_to_foothold(problem, terrain, fit) else return :minimum)
}

const first_damping = 0.1
const most_damping = 1e30

// Raises the damping until a Newton step helps, and eases it for the next. Returns none if no step
// helps.
fn step_downhill(
  problem: Problem,
  terrain: Terrain,
  fit: Fit,
  tolerance: Tolerance,
  edit damping: F64,
) -> Fit? {
  claim if result is some(next) {
    next.is_true_to(problem, terrain.bounds) and next.has_source()
  }

  // Close to a minimum, the slopes still show the way after rounding hides the misfit's fall.
  ceiling = fit.misfit + tolerance.rounding_error()
  while damping <= most_damping {
    if terrain.proposal(damping) is some(wanted)
        and Fit.near(problem, terrain.bounds, wanted) is some(next)
        and next.misfit <= ceiling
        and next.has_source()
        and next.source != fit.source {
      damping = max(damping / 8.0, least_damping)
      return next
    }

    damping *= 4.0
  }

  none
}

// A bound that's just past the crest of a ridge makes a minimum too narrow to be a solution.
// Returns a better fit that's a small move in from such a bound, if there is one.
fn step_off_bound(problem: Problem, bounds: Bounds, fit: Fit, tolerance: Tolerance) -> Fit? {
  claim if result is some(next) { next.is_true_to(problem, bounds) and next.has_source() }

  for axis, interval in [bounds.east, bounds.north, bounds.depth] {
    var point = fit.source.to_vector()
    if interval.is_fixed() or interval.low < point[axis] < interval.high { continue }
    inward = if point[axis] == interval.low { 1.0 } else { -1.0 }
    point[axis] += inward * small_move * fit.reach
    next = Fit.near(problem, bounds, Source.from_vector(point)) else continue
    if next.misfit < fit.misfit - tolerance.rounding_error() and next.has_source() { return next }
  }

  none
}

// Returns a fit with some volume change that's a small move from this one with none, if there is
// one. The move goes the way that eases the volume's pressure against its bound.
fn step_to_foothold(problem: Problem, terrain: Terrain, fit: Fit) -> Fit? {
  claim if result is some(next) {
    next.is_true_to(problem, terrain.bounds) and next.has_source()
  }

  (slopes, volume) = (terrain.slopes, Int(Parameter.volume))
  var point = fit.source.to_vector()
  for axis in 0..3 {
    is_rising = (slopes.hessian[axis][volume] > 0.0) == (slopes.gradient[volume] > 0.0)
    point[axis] += (if is_rising { -small_move } else { small_move }) * fit.reach
  }

  next = try Fit.near(problem, terrain.bounds, Source.from_vector(point))
  if next.has_source() { next } else { none }
}
