// What `is_same` means, in terms of sources, stations and points alone, so that no `reach` is taken
// on trust.
part of solutions

// This is README.md's test for distinctness. Keep it separate from `is_same`, which it checks.
pub spec fn are_alike(problem: Problem, a: Source, b: Source) -> Bool {
  if a.volume == 0.0 and b.volume == 0.0 { return true }

  apart = model.length([a.east - b.east, a.north - b.north, a.depth - b.depth])
  is_slight(problem, a, apart)
    and is_slight(problem, b, apart)
    and (a.volume - b.volume).abs() <= 0.001 * max(a.volume.abs(), b.volume.abs())
}

pub spec fn is_slight(problem: Problem, source: Source, shift: F64) -> Bool {
  (every station in problem.stations { shift <= 0.001 * source.distance_to(station.place()) })
    and every scene in problem.scenes {
      every point in scene.points { shift <= 0.001 * source.distance_to(point.place()) }
    }
}

pub proof fn same_means_alike(problem: Problem, bounds: Bounds, a: Fit, b: Fit) {
  require a.is_true_to(problem, bounds), b.is_true_to(problem, bounds)

  claim is_same(a, b) == are_alike(problem, a.source, b.source)

  (one, other) = (a.source, b.source)
  apart = model.length([one.east - other.east, one.north - other.north, one.depth - other.depth])

  // A shift is slight beside every station's distance if it's slight beside the nearest one's.
  nearest_station_decides(problem, one, a.reach, apart)
  nearest_station_decides(problem, other, b.reach, apart)  // The same goes for the other source.
  shorter_reach_decides(a.reach, b.reach, apart)
}

proof fn shorter_reach_decides(a: F64, b: F64, shift: F64) {
  require a >= 0.0, b >= 0.0

  claim (shift <= 0.001 * min(a, b)) == (shift <= 0.001 * a and shift <= 0.001 * b)
}

proof fn nearest_station_decides(problem: Problem, source: Source, reach: F64, shift: F64) {
  require problem.is_reach(source, reach)

  claim is_slight(problem, source, shift) == (shift <= 0.001 * reach)
}

pub proof fn a_source_is_never_its_own_rival(problem: Problem, bounds: Bounds, a: Fit, b: Fit) {
  require a.is_true_to(problem, bounds), b.is_true_to(problem, bounds)

  claim if a.source == b.source { is_same(a, b) }
}

// The limits on the volumes are the prover's, which only follows rounding within a range.
pub proof fn swelling_and_shrinking_never_merge(a: Fit, b: Fit) {
  require 1e-50 <= a.source.volume <= 1e50, -1e50 <= b.source.volume <= 0.0

  claim not is_same(a, b) and not is_same(b, a)
}
