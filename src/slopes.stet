// The misfit's exact first and second derivatives by a source's four parameters.
import ./matrix { Matrix, Vector }
import ./measurement { Place }
import ./model { Problem, Source, Triple, dot, length }
import ./scene { Mean, Point, Scene }

// The gradient and the Hessian are those of half the misfit. The information is the part of the
// Hessian that doesn't depend on the prediction errors, and its inverse is the covariance.
pub data Slopes {
  gradient: Vector = [0.0; 4],
  hessian: Matrix = [[0.0; 4]; 4],
  information: Matrix = [[0.0; 4]; 4],
}

// How the offset from a source to a place changes as the source goes east, north and deeper.
const offset_sign: Triple = [-1.0, -1.0, 1.0]

pub fn Slopes.at(problem: Problem, source: Source) -> Slopes {
  var slopes = Slopes {}
  for station in problem.stations {
    errors = problem.errors_at(station, source)
    view = View.of(source, station.place(), problem.elastic)
    var weights = [0.0; 3]
    for axis, reading in station.readings {
      slopes.add_reading(view.derivatives(axis, reading.uncertainty), errors[axis])
      weights[axis] = errors[axis] / reading.uncertainty
    }

    view.add_second_derivatives(edit slopes.hessian, weights)
  }

  for scene in problem.scenes { slopes.add_scene(scene, source, problem.elastic) }

  slopes
}

// A point's prediction takes some twenty operations, and each can round it by half an epsilon. This
// covers those with a little to spare, and so is far tighter than `model.rounding`.
const prediction_rounding = 16.0 * F64.epsilon()

// The offset follows the source, and takes up the mean of any change in the predictions. Leaving
// that out gives the same covariance as solving for the offset as one more unknown.
fn Slopes.add_scene(edit self, scene: Scene, source: Source, elastic: F64) {
  means = mean_derivatives(scene, source, elastic)
  var total_pull = 0.0
  for point in scene.points {
    view = View.of(source, point.place(), elastic)
    precision = 1.0 / point.reading.uncertainty
    var derivatives = view.derivatives_along(point.look)
    for index, mean in means {
      derivatives[index] = mean.excess(derivatives[index]) * precision
    }

    // Movement is proportional to the volume change.
    predicted = source.volume * derivatives[3]
    error = predicted - scene.relative_move(point) * precision
    @add_reading(derivatives, error)

    // An error that's only rounding could make a flat valley of exact fits look like a saddle.
    is_only_rounding = error.abs() <= prediction_rounding * predicted.abs()
    pull = if is_only_rounding { 0.0 } else { error * precision }
    view.add_second_derivatives(edit @hessian, scaled(point.look, pull))
    total_pull += pull
  }

  // The pulls on the best offset balance. What's missing is the anchor's, which a tiny sigma can
  // make underflow.
  anchor = scene.anchor()
  View.of(source, anchor.place(), elastic)
    .add_second_derivatives(edit @hessian, scaled(anchor.look, -total_pull))
}

fn scaled(look: Triple, factor: F64) -> Triple {
  [look[0] * factor, look[1] * factor, look[2] * factor]
}

fn mean_derivatives(scene: Scene, source: Source, elastic: F64) -> [Mean; 4] {
  var means = [Mean { base: 0.0 }; 4]
  for index, base in derivatives_at(scene.anchor(), source, elastic) { means[index].base = base }
  for point in scene.points {
    share = scene.share(point)
    for index, value in derivatives_at(point, source, elastic) { means[index].add(value, share) }
  }

  means
}

fn derivatives_at(point: Point, source: Source, elastic: F64) -> Vector {
  View.of(source, point.place(), elastic).derivatives_along(point.look)
}

fn Slopes.add_reading(edit self, derivatives: Vector, error: F64) {
  for row in 0..4 {
    @gradient[row] += derivatives[row] * error
    for column in 0..4 {
      product = derivatives[row] * derivatives[column]
      @information[row][column] += product
      @hessian[row][column] += product
    }
  }
}

// A place as seen from a source. It moves by `volume * response` along the unit `direction`.
type View { direction: Triple, distance: F64, volume: F64, response: F64 }

fn View.of(source: Source, place: Place, elastic: F64) -> View {
  offset = source.offset_to(place)
  distance = length(offset)
  direction = [offset[0] / distance, offset[1] / distance, offset[2] / distance]
  View { direction, distance, volume: source.volume, response: elastic / (distance * distance) }
}

fn identity(row: Int, column: Int) -> F64 {
  if row == column { 1.0 } else { 0.0 }
}

// Returns the derivatives of the place's movement along one axis, over its uncertainty.
fn View.derivatives(self, axis: Int, uncertainty: F64) -> Vector {
  scale = @response / uncertainty
  var derivatives = [0.0, 0.0, 0.0, scale * @direction[axis]]
  for along in 0..3 {
    change = identity(axis, along) - 3.0 * @direction[axis] * @direction[along]
    derivatives[along] = offset_sign[along] * change * (scale * @volume / @distance)
  }

  derivatives
}

// Returns the derivatives of the place's movement along a look.
fn View.derivatives_along(self, look: Triple) -> Vector {
  outward = dot(look, @direction)
  var derivatives = [0.0, 0.0, 0.0, @response * outward]
  for along in 0..3 {
    change = look[along] - 3.0 * outward * @direction[along]
    derivatives[along] = offset_sign[along] * change * (@response * @volume / @distance)
  }

  derivatives
}

// Adds the second derivatives of the dot product of `weights` and the place's movement.
fn View.add_second_derivatives(self, edit hessian: Matrix, weights: Triple) {
  outward = dot(weights, @direction)
  scale = @response / @distance
  for row in 0..3 {
    with_volume = offset_sign[row] * scale * (weights[row] - 3.0 * outward * @direction[row])
    hessian[row][3] += with_volume
    hessian[3][row] += with_volume
    for column in 0..3 {
      crossed = weights[row] * @direction[column] + weights[column] * @direction[row]
      bend = 15.0 * outward * @direction[row] * @direction[column]
        - 3.0 * (crossed + outward * identity(row, column))

      sign = offset_sign[row] * offset_sign[column]
      hessian[row][column] += sign * bend * (scale * @volume / @distance)
    }
  }
}
