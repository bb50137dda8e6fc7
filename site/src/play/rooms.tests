const middle: Cell = 21 * lattice.columns + 26

fn hexagon() -> Plan {
  var floor = Plan()
  for cell in lattice.ring(middle, 5) { floor.set(cell, :wall) }
  floor
}

test "a closed wall makes a room, whose label is in its middle" {
  [outer, inner] = of_plan(hexagon()) else panic("there should be two rooms")
  expect (inner.cells, inner.clearing) == (lattice.disc(middle, 4), middle)
  expect outer.cells.size == 51 * 41 - 91
}

test "a gap joins two rooms, and a door keeps them apart" {
  var floor = hexagon()
  floor.set(middle + 5, :floor)
  expect of_plan(floor).size == 1
  floor.set(middle + 5, :door(plan.Door { keeper: :kelvin, outside: :east }))
  expect of_plan(floor).size == 2
}
