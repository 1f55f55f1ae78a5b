// The scatter that a fit shows, which --rescale scales the covariance to.
import ./bounds { Bounds }
import ./fit { Fit, Misfit }
import ./model { Problem }
import ./noise_figure { noise_figure }
import ./terrain { Terrain }
import ./tolerance { Tolerance }

pub data Scatter { misfit: Misfit, noise_figure: Int, is_exact: Bool }

pub fn Scatter.of(problem: Problem, bounds: Bounds, fit: Fit) -> Scatter {
  Scatter {
    misfit: fit.misfit,
    noise_figure: noise_figure(problem, bounds),
    is_exact: is_exact(problem, bounds, fit),
  }
}

pub fn Scatter.ratio(self) -> F64 { @misfit / F64(@noise_figure) }

// True if a search could have stopped with this misfit on its way to a fit that's perfect but for
// the rounding of the moves. The gain that it gives up is only an estimate, so this allows twice as
// much.
fn is_exact(problem: Problem, bounds: Bounds, fit: Fit) -> Bool {
  negligible = Tolerance.of(problem, fit, problem.signal(fit.source)).negligible_gain()
  unreachable = Terrain.around(problem, bounds, fit.source).unreachable_gain()
  rounded = problem.scenes.sum(scene => scene.rounding_misfit())
  fit.misfit <= 2.0 * (negligible + unreachable + rounded)
}
