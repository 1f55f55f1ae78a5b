// Gathers the finished searches into distinct solutions.
part sameness, counting

import ./bounds { Bounds }
import ./descent { Search }
import ./fit { Fit }
import ./model { Problem, Source }

// The best fit among the searches that reached one solution, and how many they were.
pub data Solution { fit: Fit, searches: Int }

// Searches usually settle about a million times closer than this.
const same_within = 0.001

// Positions are compared against the distance to the nearest station, which is the scale on which
// the predictions change. So the answer doesn't depend on the units, the origin or the bounds.
pub fn is_same(a: Fit, b: Fit) -> Bool {
  if not a.has_source() and not b.has_source() { return true }

  (one, other) = (a.source, b.source)
  apart = model.length([one.east - other.east, one.north - other.north, one.depth - other.depth])
  apart <= same_within * min(a.reach, b.reach)
    and (one.volume - other.volume).abs() <= same_within * max(one.volume.abs(), other.volume.abs())
}

pub spec fn was_found(fit: Fit, searches: [Search]) -> Bool {
  any search in searches { search is :finished(found) and identical(found, fit) }
}

pub spec fn stands_for(solution: Fit, fit: Fit) -> Bool {
  solution.misfit <= fit.misfit and (identical(solution, fit) or is_same(solution, fit))
}

pub spec fn are_distinct_and_ranked(solutions: [Solution]) -> Bool {
  every later in 0..solutions.size {
    every earlier in 0..later {
      not is_same(solutions[earlier].fit, solutions[later].fit)
        and solutions[earlier].fit.misfit <= solutions[later].fit.misfit
    }
  }
}

// Returns the rank of the one solution that a fit counts under: the best that it's the same as.
pub spec fn rank_of(fit: Fit, bests: [Fit]) -> Int? { bests.find_where(best => is_same(best, fit)) }

pub spec fn fits_of(solutions: [Solution]) -> [Fit] { solutions.map(solution => solution.fit) }

pub spec fn finished_fits(searches: [Search]) -> [Fit] {
  searches.flat_map(search => if search is :finished(fit) { [fit] } else { [] })
}

pub spec fn tally(fits: [Fit], bests: [Fit], rank: Int) -> Int {
  fits.count(fit => rank_of(fit, bests) == rank)
}

pub spec fn are_counted(solutions: [Solution], fits: [Fit]) -> Bool {
  every rank in 0..solutions.size {
    solutions[rank].searches == tally(fits, fits_of(solutions), rank)
  }
}

// Returns the solutions, best first. A fit is only compared with each solution's best, so a chain
// of near neighbors can't join two distant fits.
pub fn gather(searches: [Search]) -> List<Solution> {
  claim are_distinct_and_ranked(result)
  claim every solution in result { was_found(solution.fit, searches) }
  claim every search in searches {
    if search is :finished(fit) {
      any solution in result { stands_for(solution.fit, fit) }
    }
  }

  // Each finished search counts under exactly one solution, and no other search counts at all.
  claim are_counted(result, finished_fits(searches))
  claim result.sum(solution => solution.searches)
    == searches.count(search => search is :finished(_))

  fits = ranked_fits(searches)
  var solutions = List<Solution>()
  for at, fit in fits {
    invariant every solution in solutions {
      every rest in at..fits.size { solution.fit.misfit <= fits[rest].misfit }
    }

    // A new solution ranks last, so it never takes over a fit that's already counted.
    invariant are_counted(solutions, fits[..at])
    invariant solutions.sum(solution => solution.searches) == at

    spec earlier = solutions
    if solutions.find_where(solution => is_same(solution.fit, fit)) is some(index) {
      solutions[index].searches += 1
      proof joining_keeps_counts(earlier, solutions, fits[..at], fit, index)
    } else {
      solutions.push(Solution { fit, searches: 1 })
      proof founding_keeps_counts(earlier, solutions, fits[..at], fit)
    }
  }

  solutions
}

pub fn ranked_fits(searches: [Search]) -> List<Fit> {
  claim is_permutation(result, finished_fits(searches))
  claim result.size == searches.count(search => search is :finished(_))
  claim every fit in result { was_found(fit, searches) }
  claim every search in searches {
    if search is :finished(fit) {
      any ranked in result { identical(ranked, fit) }
    }
  }

  claim every later in 0..result.size {
    every earlier in 0..later { result[earlier].misfit <= result[later].misfit }
  }

  var fits = List<Fit>()
  for search in searches {
    if search is :finished(fit) { fits.push(fit) }
  }

  fits.sort_with((a, b) => a.misfit < b.misfit)
  fits
}
