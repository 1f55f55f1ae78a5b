// What was measured on the ground, apart from the files that it's read from.
import ./numbers { Finite, Positive }

// A position on the ground.
pub data Place { east: F64, north: F64 }

// A movement along one direction. The uncertainty is one standard deviation.
pub data Reading { movement: Finite, uncertainty: Positive }

// The readings are eastward, northward and upward, in that order.
pub data Station { name: Text, east: Finite, north: Finite, readings: [Reading; 3] }

pub fn Station.place(self) -> Place { Place { east: @east, north: @north } }
