// Runs searches from many starting points within the bounds.
import parallel
import random
import ./bounds { Bounds }
import ./descent { Search, descend, is_foothold }
import ./fit { Fit }
import ./measurement { Place }
import ./model { Problem, Source, Triple }

pub type Count = Int where it >= 1, "must be at least 1"

pub data Effort { starts: Count, max_steps: Count, seed: Int }

pub const default_effort = Effort { starts: 256, max_steps: 500, seed: 1 }

pub fn search_all(problem: Problem, bounds: Bounds, effort: Effort) -> List<Search> {
  claim result.size == effort.starts
  claim every search in result { search.is_true_to(problem, bounds) }

  // However few searches there are, one doesn't settle for no source if a probe shows a better fit.
  claim if result[0] is :finished(fit) and not fit.has_source() {
    no_probe_helps(problem, bounds, effort.seed)
  }

  if is_blind_everywhere(problem, bounds, effort.seed) {
    return List.filled_by(effort.starts, index => stay_put(problem, bounds, effort.seed, index))
  }

  foothold = find_foothold(problem, bounds, effort.seed)
  parallel.filled_by(effort.starts, index => search_one(problem, bounds, effort, index, foothold))
}

// A search has no slope to follow from a start where no volume change helps. The first search then
// moves to the foothold, and so does any that may be on a saddle. The rest stay, so that "no
// source" is still a rival if it's within the margin.
fn search_one(
  problem: Problem,
  bounds: Bounds,
  effort: Effort,
  index: Int,
  foothold: Source?,
) -> Search {
  proved require if foothold is some(position) { is_foothold(problem, bounds, position) }
  claim result.is_true_to(problem, bounds)
  claim if index == 0 and result is :finished(fit) and not fit.has_source() { foothold is none }

  start = starting_point(problem, bounds, effort.seed, index)
  search = descend(problem, bounds, start, effort.max_steps)
  no_source = match search {
    :finished(fit) if not fit.has_source() and index == 0 => fit
    :stalled(fit) if not fit.has_source() => fit
    else => return search
  }

  better_start = foothold else return :finished(no_source)
  descend(problem, bounds, better_start, effort.max_steps)
}

const probe_count = 1024

fn is_blind_everywhere(problem: Problem, bounds: Bounds, seed: Int) -> Bool {
  claim if result and bounds.volume.has(0.0) { no_probe_helps(problem, bounds, seed) }

  for index in 0..probe_count {
    position = bounds.nearest(probe(problem, bounds, seed, index))
    if not problem.is_blind_to(position) { return false }
  }

  true
}

// If the offsets hide every allowed source, the bounds are one flat valley. Each search then has
// finished where it starts, with any volume change, and the others are its rivals.
fn stay_put(problem: Problem, bounds: Bounds, seed: Int, index: Int) -> Search {
  claim result.is_true_to(problem, bounds)

  var rng = random.stream(seed, -1 - index)
  volume = between(edit rng, bounds.volume.low, bounds.volume.high)
  source = bounds.nearest(Source { ..starting_point(problem, bounds, seed, index), volume })
  :finished(Fit.at(problem, source) else return :overflowed)
}

pub spec fn no_probe_helps(problem: Problem, bounds: Bounds, seed: Int) -> Bool {
  every index in 0..probe_count {
    not is_foothold(problem, bounds, probe(problem, bounds, seed, index))
  }
}

fn find_foothold(problem: Problem, bounds: Bounds, seed: Int) -> Source? {
  claim if result is some(position) { is_foothold(problem, bounds, position) }
  claim (result is none) == no_probe_helps(problem, bounds, seed)

  for index in 0..probe_count {
    position = probe(problem, bounds, seed, index)
    if is_foothold(problem, bounds, position) { return position }
  }

  none
}

// The best volume change has the sign of a harmonic function of the position, whose extremes are on
// the surface of the bounds. So if there's any foothold, there's one on a face, an edge or a
// corner, and most probes go there. Among many stations, they can miss a foothold that's under just
// one, so the last two go to the likeliest.
fn probe(problem: Problem, bounds: Bounds, seed: Int, index: Int) -> Source {
  if index == probe_count - 2 { return under_keenest_place(problem, bounds, 1.0) }
  if index == probe_count - 1 { return under_keenest_place(problem, bounds, -1.0) }

  var point = starting_point(problem, bounds, seed, index).to_vector()
  var rng = random.stream(seed, probe_count + index)
  for axis, interval in [bounds.east, bounds.north, bounds.depth] {
    if rng.chance(0.5) {
      point[axis] = if rng.chance(0.5) { interval.low } else { interval.high }
    }
  }

  Source.from_vector(point)
}

// Returns the shallowest allowed position under the station or point whose own misfit would fall
// fastest with a volume change of this sign there.
fn under_keenest_place(problem: Problem, bounds: Bounds, sign: F64) -> Source {
  var gains = List<(Place, F64)>()
  for station in problem.stations {
    movement = movement_from_under(station.place(), bounds, sign)
    var gain = 0.0
    for axis, reading in station.readings {
      gain += movement[axis] / reading.uncertainty * (reading.movement / reading.uncertainty)
    }

    gains.push((station.place(), gain))
  }

  for scene in problem.scenes {
    for point in scene.points {
      movement = model.dot(point.look, movement_from_under(point.place(), bounds, sign))
      sigma = point.reading.uncertainty
      gains.push((point.place(), movement / sigma * (scene.relative_move(point) / sigma)))
    }
  }

  keenest = gains.max_by(((_, gain)) => gain) else panic("a problem has a station or a point")
  just_under(keenest.0, bounds)
}

fn movement_from_under(place: Place, bounds: Bounds, volume: F64) -> Triple {
  Source { ..just_under(place, bounds), volume }.movement_at(place, 1.0)
}

fn just_under(place: Place, bounds: Bounds) -> Source {
  bounds.nearest(Source { east: place.east, north: place.north, depth: 0.0, volume: 0.0 })
}

// Half the starts are spread evenly through the bounds. The rest lie close under stations or points
// and favor shallow depths, since the minima there are narrow, and wide bounds would otherwise hide
// them. The volume change doesn't matter, because a search begins by solving for it.
fn starting_point(problem: Problem, bounds: Bounds, seed: Int, index: Int) -> Source {
  var rng = random.stream(seed, index)
  if index % 2 == 0 {
    east = between(edit rng, bounds.east.low, bounds.east.high)
    north = between(edit rng, bounds.north.low, bounds.north.high)
    depth = between(edit rng, bounds.depth.low, bounds.depth.high)
    return bounds.nearest(Source { east, north, depth, volume: 0.0 })
  }

  place = any_place(edit rng, problem)
  depth = between(edit rng, bounds.depth.low.ln(), bounds.depth.high.ln()).exp()
  east = place.east + depth * between(edit rng, -1.0, 1.0)
  north = place.north + depth * between(edit rng, -1.0, 1.0)
  bounds.nearest(Source { east, north, depth, volume: 0.0 })
}

// Every station and every point is as likely as any other.
fn any_place(edit rng: random.Rng, problem: Problem) -> Place {
  var index = rng.below(problem.stations.size + problem.scenes.sum(scene => scene.points.size))
  if index < problem.stations.size { return problem.stations[index].place() }
  index -= problem.stations.size
  for scene in problem.scenes {
    if index < scene.points.size { return scene.points[index].place() }
    index -= scene.points.size
  }

  panic("the index is below the number of places")
}

fn between(edit rng: random.Rng, low: F64, high: F64) -> F64 { low + (high - low) * rng.float() }
