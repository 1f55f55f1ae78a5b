// A point source under flat ground, and how badly it explains the stations and scenes.
import ./matrix { Vector }
import ./measurement { Place, Station }
import ./numbers { Positive }
import ./scene { Mean, Point, Scene }

// The depth is positive downward, and `volume` is the change in volume.
pub data Source { east: F64, north: F64, depth: F64, volume: F64 }

// A source's four numbers, in the order that every Vector and Matrix has them.
pub type Parameter = east | north | depth | volume

pub fn Source.to_vector(self) -> Vector { [@east, @north, @depth, @volume] }

pub fn Source.from_vector(values: Vector) -> Source {
  Source { east: values[0], north: values[1], depth: values[2], volume: values[3] }
}

pub fn Source.is_finite(self) -> Bool {
  @east.is_finite() and @north.is_finite() and @depth.is_finite() and @volume.is_finite()
}

pub data Problem { stations: List<Station>, scenes: List<Scene> = [], elastic: Positive }
  where stations.size > 0 or scenes.size > 0

// An eastward, a northward and an upward component.
pub type Triple = [F64; 3]

pub fn dot(a: Triple, b: Triple) -> F64 { a[0] * b[0] + a[1] * b[1] + a[2] * b[2] }

pub fn length(offset: Triple) -> F64 { dot(offset, offset).sqrt() }

pub fn Source.offset_to(self, place: Place) -> Triple {
  [place.east - @east, place.north - @north, @depth]
}

// The ground moves directly away from the source, by volume * elastic / distance squared.
pub fn Source.movement_at(self, place: Place, elastic: F64) -> Triple {
  offset = @offset_to(place)
  distance = length(offset)
  scale = @volume * elastic / (distance * distance * distance)
  [offset[0] * scale, offset[1] * scale, offset[2] * scale]
}

// Returns each prediction error at a station (predicted minus measured), over its uncertainty.
pub fn Problem.errors_at(self, station: Station, source: Source) -> Triple {
  var errors = source.movement_at(station.place(), @elastic)
  for axis, reading in station.readings {
    errors[axis] = (errors[axis] - reading.movement) / reading.uncertainty
  }

  errors
}

pub fn Problem.misfit_at(self, station: Station, source: Source) -> F64 {
  errors = @errors_at(station, source)
  dot(errors, errors)
}

// Returns how far a point moves along its look. That's its prediction, but for the offset.
pub fn Problem.look_movement(self, point: Point, source: Source) -> F64 {
  dot(point.look, source.movement_at(point.place(), @elastic))
}

pub fn Problem.mean_movement(self, scene: Scene, source: Source) -> Mean {
  scene.mean(point => @look_movement(point, source))
}

// Returns the offset that fits this source best.
pub fn Problem.offset(self, scene: Scene, source: Source) -> F64 {
  scene.mean_move.value() - @mean_movement(scene, source).value()
}

// Returns a point's prediction error with the best offset, over its uncertainty. `mean` is its
// scene's mean movement.
pub fn Problem.point_error(self, scene: Scene, point: Point, source: Source, mean: Mean) -> F64 {
  (mean.excess(@look_movement(point, source)) - scene.relative_move(point))
    / point.reading.uncertainty
}

pub fn Problem.scene_misfit(self, scene: Scene, source: Source) -> F64 {
  mean = @mean_movement(scene, source)
  scene.points.sum(point => @point_error(scene, point, source, mean).powi(2))
}

pub fn Problem.misfit(self, source: Source) -> F64 {
  @stations.sum(station => @misfit_at(station, source))
    + @scenes.sum(scene => @scene_misfit(scene, source))
}

pub fn Source.distance_to(self, place: Place) -> F64 { length(@offset_to(place)) }

pub spec fn Problem.is_reach(self, source: Source, reach: F64) -> Bool {
  (every station in @stations { reach <= source.distance_to(station.place()) })
    and (every scene in @scenes { source.is_beyond(scene, reach) })
    and ((any station in @stations { reach == source.distance_to(station.place()) })
      or any scene in @scenes { source.has_point_at(scene, reach) })
}

pub spec fn Source.is_beyond(self, scene: Scene, distance: F64) -> Bool {
  every point in scene.points { distance <= @distance_to(point.place()) }
}

pub spec fn Source.has_point_at(self, scene: Scene, distance: F64) -> Bool {
  any point in scene.points { distance == @distance_to(point.place()) }
}

// Returns the distance from the source to the nearest station or point.
pub fn Problem.reach(self, source: Source) -> F64 {
  claim if source.is_finite() { @is_reach(source, result) }

  var nearest = F64.infinity()
  for at, station in @stations {
    invariant if source.is_finite() {
      every done in 0..at { nearest <= source.distance_to(@stations[done].place()) }
    }

    invariant if at == 0 {
      nearest == F64.infinity()
    } else if source.is_finite() {
      any done in 0..at { nearest == source.distance_to(@stations[done].place()) }
    }

    prove if source.is_finite() { source.distance_to(station.place()) >= 0.0 }
    nearest = min(nearest, source.distance_to(station.place()))
  }

  spec to_stations = nearest
  for at, scene in @scenes {
    invariant if source.is_finite() {
      nearest <= to_stations and every done in 0..at { source.is_beyond(@scenes[done], nearest) }
    }

    invariant if source.is_finite() {
      (nearest == to_stations and (at == 0 or @stations.size > 0))
        or any done in 0..at { source.has_point_at(@scenes[done], nearest) }
    }

    nearest = min(nearest, source.distance_to_scene(scene))
  }

  nearest
}

fn Source.distance_to_scene(self, scene: Scene) -> F64 {
  claim if @is_finite() { @is_beyond(scene, result) and @has_point_at(scene, result) }

  var nearest = F64.infinity()
  for at, point in scene.points {
    invariant if @is_finite() {
      every done in 0..at { nearest <= @distance_to(scene.points[done].place()) }
    }

    invariant if at == 0 {
      nearest == F64.infinity()
    } else if @is_finite() {
      any done in 0..at { nearest == @distance_to(scene.points[done].place()) }
    }

    prove if @is_finite() { @distance_to(point.place()) >= 0.0 }
    nearest = min(nearest, @distance_to(point.place()))
  }

  nearest
}

// A generous bound on the relative rounding error in a predicted movement.
pub const rounding = 1e-13

// Returns the size of the measured movements, as the misfit of no volume change at this position.
pub fn Problem.signal(self, position: Source) -> F64 { @misfit(Source { ..position, volume: 0.0 }) }

// Returns the size, as a misfit, of the predicted movement that the offsets make up for. It can be
// far more than what's left to fit, and its rounding error stays behind.
pub fn Problem.absorbed_signal(self, source: Source) -> F64 {
  @scenes.sum(scene => scene.misfit_of(@look_movement(scene.anchor(), source)))
}

// Movements that agree to this fraction may only differ by the rounding of map coordinates.
const alike_within = 1e-10

// True if a source at this position would move each scene as a whole, as it would a ring of levels
// around it. The offsets then make up for any volume change.
pub fn Problem.is_blind_to(self, position: Source) -> Bool {
  unit_source = Source { ..position, volume: 1.0 }
  @stations.is_empty() and @scenes.all(scene => {
    base = @look_movement(scene.anchor(), unit_source)
    slack = alike_within * @elastic / position.distance_to(scene.anchor().place()).powi(2)
    scene.points.all(point => (@look_movement(point, unit_source) - base).abs() < slack)
  })
}

// Returns the volume change that fits best at this source's position. Movement is proportional to
// it, so it needs no search. Returns none if the sums are too large or small for floating point.
pub fn Problem.best_volume(self, source: Source) -> F64? {
  if @is_blind_to(source) { return 0.0 }

  unit_source = Source { ..source, volume: 1.0 }
  var overlap = 0.0, gross_overlap = 0.0, strength = 0.0
  for station in @stations {
    movement = unit_source.movement_at(station.place(), @elastic)
    var predicted = [0.0; 3], terms = [0.0; 3]
    for axis, reading in station.readings {
      predicted[axis] = movement[axis] / reading.uncertainty
      terms[axis] = predicted[axis] * (reading.movement / reading.uncertainty)
    }

    // Adding a whole station at a time is faster than adding each reading.
    overlap += terms[0] + terms[1] + terms[2]
    gross_overlap += terms[0].abs() + terms[1].abs() + terms[2].abs()
    strength += dot(predicted, predicted)
  }

  var doubt = rounding * gross_overlap
  for scene in @scenes {
    mean = @mean_movement(scene, unit_source)
    for point in scene.points {
      movement = @look_movement(point, unit_source)
      weight = 1.0 / point.reading.uncertainty
      (predicted, measured) = (mean.excess(movement) * weight, scene.relative_move(point) * weight)
      overlap += predicted * measured
      strength += predicted * predicted

      // Taking away a mean leaves all of the rounding error in a prediction, or in a move as read.
      doubt += rounding * (movement.abs() + mean.base.abs()) * weight * measured.abs()
        + F64.epsilon() * point.reading.movement.abs() * weight * predicted.abs()
    }
  }

  if not (0.0 < strength < F64.infinity()) { return none }

  // What rounding leaves of terms that cancel would pass for a distinct source at every position.
  if overlap.abs() < doubt { 0.0 } else { overlap / strength }
}
