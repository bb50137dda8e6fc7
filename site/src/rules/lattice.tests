test "a hop leads one cell away, and the opposite hop leads back" (cell: Cell, heading: Heading) {
  next = neighbor(cell, heading) else {
    expect is_on_edge(cell)
    return
  }

  expect hops_between(cell, next) == 1
  expect neighbor(next, heading.reversed()) == cell
}

test "odd rows are shifted to the right" {
  expect neighbor(0, :south_east) == cell_at(0, 1)
  expect neighbor(0, :south_west) is none
  expect neighbor(columns, :north_east) == cell_at(1, 0)
}

test "a hexagon has six cells for each step of its radius" {
  middle = 21 * columns + 26
  expect ring(middle, 0) == [middle]
  expect ring(middle, 7).size == 42
  expect disc(middle, 2).size == 19
}
