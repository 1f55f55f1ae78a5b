import ./made_up { fit_at }

fn once(fit: Fit) -> Solution { Solution { fit, searches: 1 } }

const best = fit_at(0.0, 10.0)

test "a rival exactly on the margin is refused, and one just past it isn't" {
  rival = fit_at(900.0, 14.0)
  expect decide([:finished(rival), :finished(best)], 4.0) == :ambiguous([once(best), once(rival)])
  expect decide([:finished(rival), :finished(best)], 3.999) == :accepted(once(best), once(rival))
}

test "a tie is refused even with no margin" {
  expect decide([:finished(best), :finished(fit_at(900.0, 10.0))], 0.0) is :ambiguous(_)
}

test "a solution isn't its own rival" {
  expect decide([:finished(fit_at(0.01, 10.001)), :finished(best)], 1e300)
    == :accepted(Solution { fit: best, searches: 2 }, none)
}

test "the margin is measured from the best, and not from the last rival" {
  (near, far) = (fit_at(900.0, 13.0), fit_at(1800.0, 16.0))
  expect decide([:finished(far), :finished(near), :finished(best)], 4.0)
    == :ambiguous([once(best), once(near)])
}

test "the next best is neither a repeat of the best, nor unfinished, nor the worst" {
  (repeat, next, worst) = (fit_at(1.0, 15.0), fit_at(900.0, 20.0), fit_at(1800.0, 30.0))
  unfinished = Search.stalled(fit_at(2700.0, 16.0))
  expect decide(
    [:finished(worst), :finished(repeat), unfinished, :finished(next), :finished(best)],
    4.0,
  ) == :accepted(Solution { fit: best, searches: 2 }, once(next))
}

test "an unfinished search is never a rival" {
  fit = each(fit_at(900.0, 10.0), fit_at(900.0, 11.0), fit_at(0.01, 9.999))
  unfinished = each(Search.out_of_steps(fit), Search.stalled(fit), Search.overflowed)
  expect decide([unfinished, :finished(best)], 4.0) == :accepted(once(best), none)
}

test "an unfinished search that fits better elsewhere leaves no answer" {
  expect decide([:finished(best), :stalled(fit_at(900.0, 9.0))], 4.0) == :outdone(once(best))
}

expect decide([], 4.0) == :nothing_finished
expect decide([:out_of_steps(best), :stalled(best), :overflowed], 4.0) == :nothing_finished
