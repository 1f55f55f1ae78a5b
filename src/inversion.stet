// The whole job, from the measurements and the user's options to a verdict.
part depth_test

import ./bounds { Bounds, Interval }
import ./covariance { estimate, has_covariance }
import ./descent { Search, descend }
import ./fit { Fit, Misfit }
import ./model { Problem }
import ./multistart { Effort, search_all }
import ./solutions { Solution, ranked_fits, was_found }
import ./verdict { Verdict, decide, is_close_to, is_within_margin }

// All that the verdict may depend on. --rescale isn't here, since it mustn't change one.
pub data Inversion { problem: Problem, bounds: Bounds, effort: Effort, margin: Misfit }

// The depth test's own searches aren't among these.
pub data Findings { searches: List<Search>, verdict: Verdict }

pub fn Inversion.run(self) -> Findings {
  claim @led_to(result)

  searches = search_all(@problem, @bounds, @effort)
  verdict = @apply_depth_test(decide(searches, @margin))
  Findings { searches, verdict }
}

// True if the verdict was reached on all of the searches, just as they ended, and then went through
// the depth test.
pub spec fn Inversion.led_to(self, findings: Findings) -> Bool {
  findings.searches.size == @effort.starts
    and identical(findings.searches, search_all(@problem, @bounds, @effort))
    and identical(findings.verdict, @apply_depth_test(decide(findings.searches, @margin)))
    and every search in findings.searches { search.is_true_to(@problem, @bounds) }
}
