// How small a change in a fit's misfit has to be to mean nothing.
import ./fit { Fit }
import ./model { Problem, rounding }

// Both fields are sizes, as misfits, that rounding error grows with. `scale` is that of the
// measured movements and the fit's errors, and `absorbed` that of the predictions which the offsets
// take up.
pub type Tolerance { fit: Fit, scale: F64, absorbed: F64 }

// A search passes the same `signal` at each step, since working it out takes a pass over the data.
pub fn Tolerance.of(problem: Problem, fit: Fit, signal: F64) -> Tolerance {
  Tolerance { fit, scale: signal + fit.misfit, absorbed: problem.absorbed_signal(fit.source) }
}

// True if the predictions are too large to say how much of the misfit is rounding error.
pub fn Tolerance.has_overflowed(self) -> Bool { not @absorbed.is_finite() }

// Returns how far rounding error could have put the misfit out.
pub fn Tolerance.rounding_error(self) -> F64 {
  rounding * @fit.misfit.sqrt() * (@scale.sqrt() + @absorbed.sqrt())
}

// A search has finished when a full Newton step would change the predicted movements by less than
// this fraction of the measured ones.
const finish_fraction = 1e-9

// With tiny sigmas, even such a step could gain a lot. So the gain also has to be below the
// misfit's resolution, as far as rounding allows.
pub fn Tolerance.negligible_gain(self) -> F64 {
  min(@scale * finish_fraction * finish_fraction, @fit.resolution() + @scale * rounding * rounding)
    + @absorbed * rounding * rounding
}
