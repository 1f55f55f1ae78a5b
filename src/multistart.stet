// Runs searches from many starting points within the bounds.
import parallel
import random
import ./bounds { Bounds }
import ./descent { Search, descend }
import ./model { Problem, Source }
import ./survey { Survey }

pub type Count = Int where it >= 1, "must be at least 1"

pub data Effort { starts: Count, max_steps: Count, seed: Int }

pub const default_effort = Effort { starts: 256, max_steps: 500, seed: 1 }

pub fn search_all(problem: Problem, bounds: Bounds, effort: Effort) -> List<Search> {
  claim result.size == effort.starts
  claim every search in result {
    if search is :finished(fit) { fit.is_true_to(problem, bounds) }
  }

  parallel.filled_by(effort.starts, index => {
    start = starting_point(problem.stations, bounds, effort.seed, index)
    descend(problem, bounds, start, effort.max_steps)
  })
}

// Half the points are spread evenly through the bounds. The rest lie close under stations and favor
// shallow depths, since the minima there are narrow, and wide bounds would otherwise hide them.
// The volume change doesn't matter, because a search begins by solving for it.
fn starting_point(stations: Survey, bounds: Bounds, seed: Int, index: Int) -> Source {
  var rng = random.stream(seed, index)
  if index % 2 == 0 {
    east = between(edit rng, bounds.east.low, bounds.east.high)
    north = between(edit rng, bounds.north.low, bounds.north.high)
    depth = between(edit rng, bounds.depth.low, bounds.depth.high)
    return bounds.nearest(Source { east, north, depth, volume: 0.0 })
  }

  station = stations[rng.below(stations.size)]
  depth = between(edit rng, bounds.depth.low.ln(), bounds.depth.high.ln()).exp()
  east = station.east + depth * between(edit rng, -1.0, 1.0)
  north = station.north + depth * between(edit rng, -1.0, 1.0)
  bounds.nearest(Source { east, north, depth, volume: 0.0 })
}

fn between(edit rng: random.Rng, low: F64, high: F64) -> F64 { low + (high - low) * rng.float() }
