// Tests an accepted fit's depth, by holding the source at others. The searches only compare minima,
// and a valley that's all but flat may have just one, at a depth that rounding or noise chose.
part of inversion

// Returns a refusal in place of an accepted fit that fails the test, and otherwise the same
// verdict.
fn Inversion.apply_depth_test(self, verdict: Verdict) -> Verdict {
  require if verdict is :accepted(best, _) { @bounds.has(best.fit.source) }

  // No source is handed over if a held search came within the margin.
  claim if result is :accepted(best, _) and @needs_depth_test(best.fit) {
    @rules_out_depth(best.fit, best.fit.source.depth / 2.0)
      and @rules_out_depth(best.fit, best.fit.source.depth * 2.0)
  }

  // Nothing else changes a verdict, and a refusal lists all of its evidence, shallower first.
  claim if verdict is :accepted(best, _) and @needs_depth_test(best.fit) {
    evidence = @evidence_at(best.fit, best.fit.source.depth / 2.0)
      + @evidence_at(best.fit, best.fit.source.depth * 2.0)

    if evidence.is_empty() {
      identical(result, verdict)
    } else {
      result is :failed_depth_test(fit, held)
        and identical(fit, best.fit)
        and identical(held, evidence)
    }
  } else {
    identical(result, verdict)
  }

  :accepted(Solution { fit: best, .. }, _) = verdict else return verdict
  if not @needs_depth_test(best) { return verdict }

  depth = best.source.depth
  held = @evidence_at(best, depth / 2.0) + @evidence_at(best, depth * 2.0)
  if held.is_empty() { verdict } else { :failed_depth_test(best, held) }
}

// The sigmas are taken as given, so that --rescale can't change the verdict.
fn Inversion.needs_depth_test(self, best: Fit) -> Bool {
  require @bounds.has(best.source)
  claim result
    == (best.source.volume != 0.0
      and not (estimate(@problem, @bounds, best.source, none) returns _))

  best.has_source() and not has_covariance(@problem, @bounds, best.source)
}

// Returns the best finished fit at this depth if it counts against `best`, and otherwise no fit.
fn Inversion.evidence_at(self, best: Fit, depth: F64) -> List<Fit> {
  claim result.size == if @rules_out_depth(best, depth) { 0 } else { 1 }
  claim every held in result {
    held.source.depth == depth
      and held.is_true_to(@problem, @bounds)
      and is_close_to(held, best, @margin)
      and was_found(held, @held_searches(best, depth))
      and every search in @held_searches(best, depth) {
        if search is :finished(fit) { held.misfit <= fit.misfit }
      }
  }

  fits = ranked_fits(@held_searches(best, depth))
  if fits.first() is some(held) and is_within_margin(held, best, @margin) { [held] } else { [] }
}

// These are the searches that fixing --depth would run, and one from the best fit's own place, so
// that its valley is tried however few starts there are.
fn Inversion.held_searches(self, best: Fit, depth: F64) -> List<Search> {
  claim result.size == if @bounds.depth.has(depth) { @effort.starts + 1 } else { 0 }
  claim every search in result {
    if search is :finished(fit) {
      fit.source.depth == depth and fit.is_true_to(@problem, @bounds)
    }
  }

  if not @bounds.depth.has(depth) { return [] }
  held = Bounds { ..@bounds, depth: Interval { low: depth, high: depth } }
  search_all(@problem, held, @effort) + [descend(@problem, held, best.source, @effort.max_steps)]
}

spec fn Inversion.rules_out_depth(self, best: Fit, depth: F64) -> Bool {
  every search in @held_searches(best, depth) {
    if search is :finished(fit) { not is_close_to(fit, best, @margin) }
  }
}
