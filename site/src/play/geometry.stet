// Where the cells are on the floor. Neighboring cells are one unit apart, and y runs down.
import shading { Camera2d, Vec2, vec2 }
import ../rules/lattice { Cell, Heading }

const row_height: F32 = 0.8660254

// The part of the floor that the canvas shows. The style sheet gives the canvas the same shape.
pub const view = Camera2d { top_left: vec2(-0.75, -0.8), size: vec2(54, 38) }

pub fn center_of(cell: Cell) -> Vec2 {
  vec2(F32(lattice.across_of(cell)) / 2, F32(lattice.row_of(cell)) * row_height)
}

pub fn step_of(heading: Heading) -> Vec2 {
  vec2(F32(heading.across) / 2, F32(heading.down) * row_height)
}

// The cell whose center is nearest. A place outside the lattice gives a cell on its edge.
pub fn cell_near(at: Vec2) -> Cell {
  above = (at.y / row_height).floor().to_int_clamped(0, lattice.rows - 2)
  (upper, lower) = (nearest_in_row(at.x, above), nearest_in_row(at.x, above + 1))
  if (center_of(upper) - at).length() <= (center_of(lower) - at).length() { upper } else { lower }
}

fn nearest_in_row(x: F32, row: Int) -> Cell {
  row * lattice.columns + (x - F32(row % 2) / 2).round().to_int_clamped(0, lattice.columns - 1)
}

// These convert to and from a point on the canvas, from (0, 0) to (1, 1).
pub fn to_canvas(at: Vec2) -> Vec2 { (at - view.top_left) / view.size }

pub fn from_canvas(uv: Vec2) -> Vec2 { view.top_left + uv * view.size }
