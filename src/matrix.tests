const system: Matrix = [
  [4.0, 2.0, 0.0, 1.0],
  [2.0, 5.0, 1.0, 0.0],
  [0.0, 1.0, 3.0, 1.0],
  [1.0, 0.0, 1.0, 2.0],
]

test "the solver solves for all four unknowns" {
  unknowns = solve(system, [12.0, 15.0, 15.0, 12.0], [true; 4]) else panic("it has a solution")
  for index, unknown in unknowns { expect unknown.is_near(F64(index + 1), 1e-14) }
}

test "the solver leaves out the unknowns that aren't free" {
  expect solve(system, [9.0, 10.0, 9.0, 6.0], [false, true, false, true]) == [0.0, 2.0, 0.0, 3.0]
  expect solve(system, [1.0; 4], [false; 4]) == [0.0; 4]
}

test "the solver refuses a system that isn't positive definite" {
  var spoiled = system
  spoiled[1][1] = each(1.0, -5.0, F64.nan(), F64.infinity())
  expect solve(spoiled, [1.0; 4], [true; 4]) is none
}
