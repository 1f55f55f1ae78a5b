// A plain version of the spec's model. It checks the program's, so it must call none of that.
import ../model { Problem, Source }
import ../scene { Point, Scene }

pub const elastic = 0.25

// This works from a bearing and an angle of climb, so that it shares no formula with the program.
pub fn plain_movement(source: Source, east: F64, north: F64) -> [F64; 3] {
  across = (east - source.east).hypot(north - source.north)
  size = source.volume * elastic / across.hypot(source.depth).powi(2)
  bearing = (east - source.east).atan2(north - source.north)
  climb = source.depth.atan2(across)
  [size * climb.cos() * bearing.sin(), size * climb.cos() * bearing.cos(), size * climb.sin()]
}

pub fn plain_look_movement(source: Source, point: Point) -> F64 {
  [east, north, up] = plain_movement(source, point.east, point.north)
  east * point.look[0] + north * point.look[1] + up * point.look[2]
}

// The misfit's slope by the offset is zero here.
pub fn plain_offset(scene: Scene, source: Source) -> F64 {
  scene.points.sum(point => {
    (point.reading.movement - plain_look_movement(source, point))
      / point.reading.uncertainty.powi(2)
  }) / scene.points.sum(point => 1.0 / point.reading.uncertainty.powi(2))
}

pub fn plain_point_errors(scene: Scene, source: Source, offset: F64) -> List<F64> {
  scene.points.map(point => {
    predicted = plain_look_movement(source, point) + offset
    (predicted - point.reading.movement) / point.reading.uncertainty
  })
}

pub fn plain_errors(problem: Problem, source: Source) -> List<F64> {
  var errors = List<F64>()
  for station in problem.stations {
    predicted = plain_movement(source, station.east, station.north)
    for axis, reading in station.readings {
      errors.push((predicted[axis] - reading.movement) / reading.uncertainty)
    }
  }

  for scene in problem.scenes {
    errors.append(plain_point_errors(scene, source, plain_offset(scene, source)))
  }

  errors
}

pub fn plain_misfit(problem: Problem, source: Source) -> F64 {
  plain_errors(problem, source).sum(error => error * error)
}
