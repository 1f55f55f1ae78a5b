// A radar scene or a line of levels: points that were measured from one unknown zero.
import ./measurement { Place, Reading }
import ./model { Triple }
import ./numbers { Finite }

// The reading is the ground's movement along `look`, plus the scene's offset.
pub data Point { name: Text, east: Finite, north: Finite, look: Triple, reading: Reading }

pub fn Point.place(self) -> Place { Place { east: @east, north: @north } }

pub type Points = List<Point> where it.size > 0

// The last three fields are worked out from the points, once.
pub type Scene {
  pub readonly name: Text,
  pub readonly points: Points,
  anchor_index: Int,
  mean_uncertainty: F64,
  pub readonly mean_move: Mean,
}

pub fn Scene.new(take name: Text, take points: Points) -> Scene {
  claim result.name == name and identical(result.points, points)

  anchor_index =
    points.find_min_by(point => point.reading.uncertainty) else panic("a scene has a point")

  least = points[anchor_index].reading.uncertainty
  weight = points.sum(point => (least / point.reading.uncertainty).powi(2))
  mean_uncertainty = least / weight.sqrt()
  var scene = Scene { name, points, anchor_index, mean_uncertainty, mean_move: Mean { base: 0.0 } }
  scene.mean_move = scene.mean(point => point.reading.movement)
  scene
}

// The most precise point.
pub fn Scene.anchor(self) -> read Point { @points[@anchor_index] }

// Returns a point's weight in the scene's means. The shares add up to one.
pub fn Scene.share(self, point: Point) -> F64 {
  (@mean_uncertainty / point.reading.uncertainty).powi(2)
}

// The best offset makes the mean prediction equal the mean move. So the fit only depends on how
// each of them differs from its mean.
pub inline fn Scene.mean(self, value: fn(Point) -> F64) -> Mean {
  var mean = Mean { base: value(@anchor()) }
  for point in @points { mean.add(value(point), @share(point)) }
  mean
}

// Returns the misfit that this error in every point's difference from the anchor would make.
pub fn Scene.misfit_of(self, error: F64) -> F64 {
  var misfit = 0.0
  for at, point in @points {
    if at != @anchor_index { misfit += (error / point.reading.uncertainty).powi(2) }
  }

  misfit
}

// Returns the most misfit that the rounding of the moves could make. That grows with any constant
// in them, though the offset takes the constant itself away.
pub fn Scene.rounding_misfit(self) -> F64 {
  anchor_move = @anchor().reading.movement
  var misfit = 0.0, spread = 0.0
  for at, point in @points {
    Reading { movement, uncertainty } = point.reading
    error = F64.epsilon() / 2.0 * (movement.abs() + anchor_move.abs())
    if at != @anchor_index { misfit += (error / uncertainty).powi(2) }
    spread += (@relative_move(point) / uncertainty).powi(2)
  }

  // Moves that are all equal have no scatter to excuse, however large they are.
  min(misfit, spread)
}

// Returns how much more a point moved than its scene did.
pub fn Scene.relative_move(self, point: Point) -> F64 { @mean_move.excess(point.reading.movement) }

// Any source moves such points alike, and the offset makes up for all of it.
pub fn Scene.tells_nothing(self) -> Bool {
  first = @points[0]
  @points.all(point => point.place() == first.place() and point.look == first.look)
}

// A weighted mean, as the anchor's value plus the rest. Keeping the two apart means that equal
// values differ from it by exactly zero, and that no tiny sigma magnifies its rounding error.
pub data Mean { base: F64, rest: F64 = 0.0 }

pub fn Mean.add(edit self, value: F64, share: F64) { @rest += share * (value - @base) }

pub fn Mean.excess(self, value: F64) -> F64 { (value - @base) - @rest }

pub fn Mean.value(self) -> F64 { @base + @rest }
