// Symmetric systems of four equations.

pub type Vector = [F64; 4]
pub type Matrix = [Vector; 4]

// Which of the four unknowns are solved for.
pub type Mask = [Bool; 4]

// Solves `system * x = target`, leaving out the equations and unknowns that aren't free. Those
// unknowns come back as zero. Returns none unless what's left is positive definite.
pub fn solve(system: Matrix, target: Vector, is_free: Mask) -> Vector? {
  var rows = system, remainder = target
  for pivot in 0..4 {
    if not is_free[pivot] { continue }
    if not (0.0 < rows[pivot][pivot] < F64.infinity()) { return none }
    for row in pivot + 1..4 {
      factor = rows[row][pivot] / rows[pivot][pivot]
      for column in pivot..4 { rows[row][column] -= factor * rows[pivot][column] }
      remainder[row] -= factor * remainder[pivot]
    }
  }

  var unknowns = [0.0; 4]
  for row in reverse 0..4 {
    if not is_free[row] { continue }
    for column in row + 1..4 { remainder[row] -= rows[row][column] * unknowns[column] }
    unknowns[row] = remainder[row] / rows[row][row]
  }

  if unknowns.all(unknown => unknown.is_finite()) { unknowns } else { none }
}
