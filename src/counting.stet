// Lemmas for the proof that each solution's count of searches is right.
part of solutions

proof fn is_same_as_itself(fit: Fit) { claim is_same(fit, fit) }

proof fn joining_keeps_counts(
  earlier: [Solution],
  later: [Solution],
  done: [Fit],
  fit: Fit,
  index: Int,
) {
  require are_counted(earlier, done), later.size == earlier.size
  require earlier.find_where(solution => is_same(solution.fit, fit)) == index
  require every rank in 0..later.size {
    identical(later[rank].fit, earlier[rank].fit)
      and later[rank].searches == earlier[rank].searches + Int(rank == index)
  }

  claim are_counted(later, done + [fit])

  prove identical(fits_of(later), fits_of(earlier))
  prove rank_of(fit, fits_of(earlier)) == index
}

proof fn founding_keeps_counts(earlier: [Solution], later: [Solution], done: [Fit], fit: Fit) {
  require are_counted(earlier, done), identical(later, earlier + [Solution { fit, searches: 1 }])
  require every solution in earlier { not is_same(solution.fit, fit) }
  require every counted in done {
    any solution in earlier { stands_for(solution.fit, counted) }
  }

  claim are_counted(later, done + [fit])

  (few, more) = (fits_of(earlier), fits_of(later))
  is_same_as_itself(fit)
  prove identical(more[..few.size], few)
  prove rank_of(fit, more) == earlier.size
  prove every counted in done { rank_of(counted, more) != earlier.size } by {
    is_same_as_itself(counted)
  }

  prove every rank in 0..earlier.size { tally(done, more, rank) == tally(done, few, rank) }
}

pub proof fn dropping_the_worst_keeps_counts(solutions: [Solution], fits: [Fit], kept: Int) {
  require are_counted(solutions, fits), 0 <= kept <= solutions.size

  claim are_counted(solutions[..kept], fits)

  bests = fits_of(solutions)
  prove identical(fits_of(solutions[..kept]), bests[..kept])
}
