// Decides whether the searches add up to one answer.
import ./descent { Search }
import ./fit { Fit, Misfit }
import ./solutions {
  Solution, are_counted, are_distinct_and_ranked, finished_fits, gather, is_same, stands_for,
  was_found,
}

pub type Verdict =
  | accepted(best: Solution, runner_up: Solution?)
  | ambiguous(rivals: List<Solution>)              // The best is first.
  | failed_depth_test(best: Fit, held: List<Fit>)  // Half or twice its depth fits about as well.
  | outdone(best: Solution)                        // An unfinished search fits better elsewhere.
  | nothing_finished

// A misfit that's exactly the margin above the best is within it, and a tie is within any margin.
pub fn is_within_margin(fit: Fit, best: Fit, margin: Misfit) -> Bool {
  fit.misfit <= best.misfit + margin or fit.misfit <= best.misfit + best.resolution()
}

fn outdoes(search: Search, best: Fit) -> Bool {
  search.unfinished_fit() is some(fit) and fit.misfit < best.misfit and not is_same(best, fit)
}

pub fn decide(searches: [Search], margin: Misfit) -> Verdict {
  claim (result is :nothing_finished) == every search in searches { search is not :finished(_) }
  claim result is not :failed_depth_test(_, _)

  // An accepted fit comes from a finished search, and nothing that was found rivals or beats it.
  claim if result is :accepted(best, _) {
    is_unrivaled(best.fit, searches, margin) and not is_outdone(best.fit, searches)
  }

  // However small the margin, it isn't chosen over a fit that ties with it.
  claim if result is :accepted(best, _) { is_unrivaled(best.fit, searches, tie_with(best.fit)) }

  // The next best solution is the best fit that's distinct from the accepted one, if there is one.
  claim if result is :accepted(best, runner_up) {
    every search in searches {
      if search is :finished(fit) and not is_same(best.fit, fit) {
        runner_up is some(next) and next.fit.misfit <= fit.misfit
      }
    }
  }

  claim if result is :accepted(best, some(next)) {
    was_found(next.fit, searches)
      and not is_same(best.fit, next.fit)
      and next.fit.misfit > best.fit.misfit + margin
  }

  claim if result is :outdone(best) {
    is_unrivaled(best.fit, searches, margin) and is_outdone(best.fit, searches)
  }

  // A refusal has real rivals, and leaves none out.
  claim if result is :ambiguous(rivals) {
    rivals.size >= 2
      and are_distinct_and_ranked(rivals)
      and every rival in rivals {
        was_found(rival.fit, searches) and is_close_to(rival.fit, rivals[0].fit, margin)
      }
      and every search in searches {
        if search is :finished(fit) and is_close_to(fit, rivals[0].fit, margin) {
          any rival in rivals { stands_for(rival.fit, fit) }
        }
      }
  }

  // The counts that the user is shown are those of the finished searches that reached each
  // solution.
  claim if result is :accepted(best, _) { are_counted([best], finished_fits(searches)) }
  claim if result is :ambiguous(rivals) { are_counted(rivals, finished_fits(searches)) }

  ranked = gather(searches)
  best = ranked.first() else return :nothing_finished
  close_count =
    ranked.find_where(other => not is_within_margin(other.fit, best.fit, margin)) else ranked.size

  proof solutions.dropping_the_worst_keeps_counts(
    ranked,
    finished_fits(searches),
    max(close_count, 1),
  )
  if close_count > 1 { return :ambiguous(copy ranked[..close_count]) }
  if searches.any(search => outdoes(search, best.fit)) { return :outdone(best) }
  :accepted(best, ranked.get(1))
}

// This is README.md's width of a tie. Keep it separate from `Fit.resolution`, which it checks.
spec fn tie_with(best: Fit) -> F64 { 1e-9 * (1.0 + best.misfit) }

pub spec fn is_close_to(fit: Fit, best: Fit, margin: F64) -> Bool {
  fit.misfit <= best.misfit + margin or fit.misfit <= best.misfit + tie_with(best)
}

spec fn is_unrivaled(best: Fit, searches: [Search], margin: F64) -> Bool {
  was_found(best, searches) and every search in searches {
    if search is :finished(fit) and fit.misfit <= best.misfit + margin { stands_for(best, fit) }
  }
}

spec fn is_outdone(best: Fit, searches: [Search]) -> Bool {
  any search in searches {
    search is :out_of_steps(fit) | :stalled(fit)
      and fit.misfit < best.misfit
      and not is_same(best, fit)
  }
}
