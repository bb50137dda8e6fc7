test "a point near a cell's center belongs to that cell" (cell: Cell, heading: Heading) {
  expect cell_near(center_of(cell) + step_of(heading) * 0.45) == cell
  next = lattice.neighbor(cell, heading) else return
  expect cell_near(center_of(cell) + step_of(heading) * 0.55) == next
}

test "a point far outside belongs to a corner" {
  expect cell_near(vec2(-900, -900)) == 0
  expect cell_near(vec2(900, 900)) == lattice.cell_count - 1
}
