// A radar scene or a line of levels: points that were measured from one unknown zero.
import ./model { Triple }
import ./survey { Finite, Place, Reading }

// The reading is the ground's movement along `look`, plus the scene's offset.
pub data Point { name: Text, east: Finite, north: Finite, look: Triple, reading: Reading }

pub fn Point.place(self) -> Place { Place { east: @east, north: @north } }

pub type Points = List<Point> where it.size > 0

pub type Scene { pub readonly name: Text, pub readonly points: Points }

pub fn Scene.new(take name: Text, take points: Points) -> Scene { Scene { name, points } }

// Any source moves such points alike, and the offset makes up for all of it.
pub fn Scene.tells_nothing(self) -> Bool {
  first = @points[0]
  @points.all(point => point.place() == first.place() and point.look == first.look)
}
