import ./testing/made_up { chamber, exact_survey, fit_at, network, nudged, roomy, span }

test "each parameter alone can make two fits distinct" {
  fit = fit_at(0.0, 1.0)
  (parameter, sign) = (each(0..4), each(-1.0, 1.0))
  limit = sign * [3.0, 3.0, 3.0, 2000.0][parameter]
  expect is_same(fit, Fit { ..fit, source: nudged(fit.source, parameter, 0.99 * limit) })
  expect not is_same(fit, Fit { ..fit, source: nudged(fit.source, parameter, 1.01 * limit) })
}

test "the fit that's nearer to a station sets the scale, whichever comes first" {
  (far, near) = (fit_at(0.0, 1.0), Fit { ..fit_at(2.0, 1.0), reach: each(1990.0, 2010.0) })
  expect is_same(far, near) == (near.reach > 2000.0)
  expect is_same(near, far) == (near.reach > 2000.0)
}

test "half a meter separates two shallow sources under a station, but not two deep ones" {
  problem = exact_survey(chamber, network)
  here = Source { east: 2000.0, north: 500.0, depth: each(400.0, 600.0), volume: 0.0 }
  bounds = Bounds { ..roomy, volume: span(2e6, 2e6) }
  a = Fit.near(problem, bounds, here) else panic("these numbers are ordinary")
  b = Fit.near(problem, bounds, nudged(here, 0, 0.5)) else panic("these numbers are ordinary")
  expect is_same(a, b) == (here.depth > 500.0)
}

test "sources with no volume change are the same anywhere" {
  var here = fit_at(0.0, 1.0), there = fit_at(5000.0, 1.0)
  here.source.volume = 0.0
  expect not is_same(here, there)
  there.source.volume = 0.0
  expect is_same(here, there)
}

test "searches that reach one solution count once, under the best of them" {
  (worse, better, other) = (fit_at(0.0, 5.1), fit_at(1.0, 5.0), fit_at(900.0, 2.0))
  expect gather([:finished(worse), :finished(other), :finished(better)])
    == [Solution { fit: other, searches: 1 }, Solution { fit: better, searches: 2 }]
}

test "a chain of near neighbors doesn't join its ends" {
  chain = List.filled_by(3, link => Search.finished(fit_at(2.0 * F64(link), F64(link))))
  expect gather(chain).map(solution => solution.fit.source.east) == [0.0, 4.0]
}

test "unfinished searches aren't solutions, and don't add to one's count" {
  fit = fit_at(0.0, 1.0)
  expect gather([:out_of_steps(fit), :stalled(fit), :overflowed]).is_empty()
  expect gather([:out_of_steps(fit), :finished(fit)]) == [Solution { fit, searches: 1 }]
}
