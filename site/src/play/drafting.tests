import shading { vec2 }

const open_floor: Cell = 21 * lattice.columns + 33

test "a line is unbroken, and as short as it can be" (from: Cell, to: Cell) {
  cells = line(from, to)
  expect cells.first() == from and cells.last() == to and cells.size == hops_between(from, to) + 1
  for k in 1..cells.size { expect hops_between(cells[k - 1], cells[k]) == 1 }
}

test "a room reaches as far as the drag, and a tap makes one of the usual size" {
  expect room(:icehouse, open_floor, open_floor + 3) == lattice.ring(open_floor, 3)
  expect room(:icehouse, open_floor, open_floor) == lattice.ring(open_floor, 5)
}

test "a room that begins on the swan goes round it" {
  swan = Scene.icehouse.swan
  expect room(:icehouse, swan + 2, swan + 7) == lattice.ring(swan, 7)
  expect room(:icehouse, swan + 2, swan + 2) == lattice.ring(swan, 9)
}

test "a door goes in a thin wall near the pointer, and keeps away from other doors" {
  var floor = Plan()
  for cell in line(open_floor - 9, open_floor + 9) { floor.set(cell, :wall) }
  expect door_site(floor, center_of(open_floor) + vec2(0.2, 1.5)) == open_floor
  expect door_site(floor, center_of(open_floor) + vec2(0.2, 2.5)) is none

  floor.set(open_floor, :door(plan.Door { keeper: :kelvin, outside: :north_east }))
  expect door_site(floor, center_of(open_floor + 3)) == open_floor + 4

  for cell in line(open_floor - 9, open_floor + 9) { floor.set(cell + lattice.columns, :wall) }
  expect door_site(floor, center_of(open_floor + 5)) is none
}
