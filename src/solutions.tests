import ./made_up { fit_at, nudged }

test "each parameter alone can make two fits distinct" {
  fit = fit_at(0.0, 1.0)
  (parameter, sign) = (each(0..4), each(-1.0, 1.0))
  limit = sign * [3.0, 3.0, 3.0, 2000.0][parameter]
  expect is_same(fit, Fit { ..fit, source: nudged(fit.source, parameter, 0.99 * limit) })
  expect not is_same(fit, Fit { ..fit, source: nudged(fit.source, parameter, 1.01 * limit) })
}

test "sources with no volume change are the same anywhere" {
  var here = fit_at(0.0, 1.0), there = fit_at(5000.0, 1.0)
  here.source.volume = 0.0
  expect not is_same(here, there)
  there.source.volume = 0.0
  expect is_same(here, there)
}

test "searches that reach one solution count once, under the best of them" {
  (worse, better, other) = (fit_at(0.0, 5.1), fit_at(1.0, 5.0), fit_at(900.0, 2.0))
  expect gather([:finished(worse), :finished(other), :finished(better)])
    == [Solution { fit: other, searches: 1 }, Solution { fit: better, searches: 2 }]
}

test "a chain of near neighbors doesn't join its ends" {
  chain = List.filled_by(3, link => Search.finished(fit_at(2.0 * F64(link), F64(link))))
  expect gather(chain).map(solution => solution.fit.source.east) == [0.0, 4.0]
}

test "unfinished searches aren't solutions, and don't add to one's count" {
  fit = fit_at(0.0, 1.0)
  expect gather([:out_of_steps(fit), :stalled(fit), :overflowed]).is_empty()
  expect gather([:out_of_steps(fit), :finished(fit)]) == [Solution { fit, searches: 1 }]
}
