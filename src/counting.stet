// Lemmas for the proof that each solution's count of searches is right.
part of solutions

proof fn is_same_as_itself(fit: Fit) { claim is_same(fit, fit) }

proof fn joining_keeps_counts(
  earlier: [Solution],
  later: [Solution],
  done: [Fit],
  fit: Fit,
  index: Int,
) {
  require are_counted(earlier, done), later.size == earlier.size
  require earlier.find_where(solution => is_same(solution.fit, fit)) == index
  require every rank in 0..later.size {
    identical(later[rank].fit, earlier[rank].fit)
      and later[rank].searches == earlier[rank].searches + Int(rank == index)
  }

  claim are_counted(later, done + [fit])

  prove identical(fits_of(later), fits_of(earlier))
  prove rank_of(fit, fits_of(earlier)) == index
  prove every rank in 0..later.size {
    later[rank].searches == tally(done + [fit], fits_of(later), rank)
  } by {
    one_more_fit(done, fit, fits_of(earlier), rank)
  }
}

proof fn founding_keeps_counts(earlier: [Solution], later: [Solution], done: [Fit], fit: Fit) {
  require are_counted(earlier, done), identical(later, earlier + [Solution { fit, searches: 1 }])
  require every solution in earlier { not is_same(solution.fit, fit) }
  require every counted in done {
    any solution in earlier { stands_for(solution.fit, counted) }
  }

  claim are_counted(later, done + [fit])

  (few, more) = (fits_of(earlier), fits_of(later))
  is_same_as_itself(fit)
  prove identical(more[..few.size], few)
  prove rank_of(fit, more) == earlier.size
  prove every counted in done { rank_of(counted, more) != earlier.size } by {
    is_same_as_itself(counted)
  }

  prove tally(done, more, earlier.size) == 0
  prove every rank in 0..earlier.size { tally(done, more, rank) == tally(done, few, rank) } by {
    worse_solutions_take_nothing(done, more, few.size, rank)
  }

  prove every rank in 0..later.size { later[rank].searches == tally(done + [fit], more, rank) } by {
    one_more_fit(done, fit, more, rank)
  }
}

proof fn one_more_fit(done: [Fit], fit: Fit, bests: [Fit], rank: Int) {
  claim tally(done + [fit], bests, rank)
    == tally(done, bests, rank) + Int(rank_of(fit, bests) == rank)
}

proof fn worse_solutions_take_nothing(fits: [Fit], bests: [Fit], kept: Int, rank: Int) {
  require 0 <= rank < kept <= bests.size

  claim tally(fits, bests, rank) == tally(fits, bests[..kept], rank)

  count_same(fits, fit => rank_of(fit, bests) == rank, fit => rank_of(fit, bests[..kept]) == rank)
}

proof fn order_keeps_counts(solutions: [Solution], ranked: [Fit], fits: [Fit]) {
  require are_counted(solutions, ranked), is_permutation(ranked, fits)

  claim are_counted(solutions, fits)
}

pub proof fn dropping_the_worst_keeps_counts(solutions: [Solution], fits: [Fit], kept: Int) {
  require are_counted(solutions, fits), 0 <= kept <= solutions.size

  claim are_counted(solutions[..kept], fits)

  bests = fits_of(solutions)
  prove identical(fits_of(solutions[..kept]), bests[..kept])
  prove every rank in 0..kept { tally(fits, bests, rank) == tally(fits, bests[..kept], rank) } by {
    worse_solutions_take_nothing(fits, bests, kept, rank)
  }
}
