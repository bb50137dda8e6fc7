// The honeycomb of cells that the gas hops across. Cells are numbered in rows from the top left,
// and every odd row is shifted half a cell to the right.

pub const columns = 53
pub const rows = 43
pub const cell_count = columns * rows

pub type Cell = Int where 0 <= it < cell_count

// The six ways out of a cell, clockwise. `across` is in half cells, so that it's a whole number.
pub table Heading | across: Int | down: Int {
  east            | 2           | 0
  south_east      | 1           | 1
  south_west      | -1          | 1
  west            | -2          | 0
  north_west      | -1          | -1
  north_east      | 1           | -1
}

pub table Heading.right(self) -> Heading {
  :east       => :south_east
  :south_east => :south_west
  :south_west => :west
  :west       => :north_west
  :north_west => :north_east
  :north_east => :east
}

pub fn Heading.reversed(self) -> Heading {
  claim result.across == -@across and result.down == -@down

  @right().right().right()
}

pub fn Heading.left(self) -> Heading {
  claim result.right() == self

  @reversed().right().right()
}

pub fn cell_at(column: Int, row: Int) -> Cell? {
  if 0 <= column < columns and 0 <= row < rows { row * columns + column } else { none }
}

pub fn row_of(cell: Cell) -> Int { cell / columns }

pub fn column_of(cell: Cell) -> Int { cell % columns }

// How far a cell is from the left edge, in half cells.
pub fn across_of(cell: Cell) -> Int { 2 * column_of(cell) + row_of(cell) % 2 }

// It's none past the edge of the lattice.
pub fn neighbor(cell: Cell, heading: Heading) -> Cell? {
  claim if result is some(next) {
    across_of(next) == across_of(cell) + heading.across
      and row_of(next) == row_of(cell) + heading.down
  } else {
    is_on_edge(cell)
  }

  across = across_of(cell) + heading.across
  if across < 0 { return none }
  cell_at(across / 2, row_of(cell) + heading.down)
}

// The fewest hops that lead from one cell to the other.
pub fn hops_between(a: Cell, b: Cell) -> Int {
  down = (row_of(a) - row_of(b)).abs()
  across = (across_of(a) - across_of(b)).abs()
  max(down, (down + across) / 2)
}

pub fn is_on_edge(cell: Cell) -> Bool {
  not (0 < column_of(cell) < columns - 1 and 0 < row_of(cell) < rows - 1)
}

pub fn cells_where(is_wanted: fn(Cell) -> Bool) -> List<Cell> {
  claim every cell: Cell { result.has(cell) == is_wanted(cell) }

  var cells = List<Cell>()
  for cell in 0..cell_count {
    if is_wanted(cell) { cells.push(cell) }
  }

  cells
}

// The outline of a hexagon.
pub fn ring(center: Cell, radius: Int) -> List<Cell> {
  cells_where(cell => hops_between(cell, center) == radius)
}

// A filled hexagon.
pub fn disc(center: Cell, radius: Int) -> List<Cell> {
  cells_where(cell => hops_between(cell, center) <= radius)
}
