// A source, with how well it explains the measurements.
import ./bounds { Bounds }
import ./model { Problem, Source }

pub type Misfit = F64 where it >= 0.0 and it.is_finite(), "must be zero or more"

// `reach` is the distance from the source to the nearest station or point.
pub data Fit { source: Source, misfit: Misfit, reach: F64 }
  where source.is_finite() and reach >= 0.0

// Returns the best allowed fit at the allowed position that's nearest to this source's, or none if
// the arithmetic overflows there.
pub fn Fit.near(problem: Problem, bounds: Bounds, wanted: Source) -> Fit? {
  claim if result is some(fit) { fit.is_true_to(problem, bounds) }

  placed = bounds.nearest(wanted)
  volume = bounds.volume.nearest(try problem.best_volume(placed))
  Fit.at(problem, Source { ..placed, volume })
}

// Returns none if the arithmetic overflows.
pub fn Fit.at(problem: Problem, source: Source) -> Fit? {
  if not source.is_finite() { return none }
  Fit { source, misfit: try Misfit.of(problem.misfit(source)), reach: problem.reach(source) }
}

// A fit with no volume change is "no source", and fits alike at every position.
pub fn Fit.has_source(self) -> Bool {
  claim result == (@source.volume != 0.0)  // Other modules' claims go by this meaning.

  @source.volume != 0.0
}

// Misfits that are closer than this are a tie. Rounding, or just where a search happened to stop,
// could put either one first.
pub fn Fit.resolution(self) -> F64 { 1e-9 * (1.0 + @misfit) }

pub spec fn Fit.is_true_to(self, problem: Problem, bounds: Bounds) -> Bool {
  bounds.has(@source) and @misfit == problem.misfit(@source) and problem.is_reach(@source, @reach)
}
