// The keyboard's stand-in for a pointer. The arrows move it a cell at a time, and Space presses it.
import shading { Vec2 }
import ../play/geometry { center_of }
import ../rules/lattice { Cell, columns, rows }
import ./hand

var cell: Cell = rows / 2 * columns + columns / 2

// A click gives the hall the focus too. So Space does nothing until an arrow has shown the cursor,
// or it would build in a place that the player hasn't chosen.
var is_shown = false

pub live place: Vec2? = if @is_shown { center_of(@cell) } else { none }

pub fn key_down(event: KeyEvent) {
  if event.ctrl or event.alt or event.meta { return }
  match event.key {
    "ArrowLeft" => step(-1, 0)
    "ArrowRight" => step(1, 0)
    "ArrowUp" => step(0, -1)
    "ArrowDown" => step(0, 1)
    " " => if @place is some(at) and not event.repeat { hand.press(:keyboard, at) }
    else => return
  }

  event.prevent_default()
}

pub fn key_up(event: KeyEvent) {
  if event.key == " " { hand.release(:keyboard, center_of(@cell)) }
}

// A stroke that the keyboard has begun is dropped.
pub fn hide() {
  if not @is_shown { return }
  @is_shown = false
  hand.withdraw(:keyboard)
}

// It stops at the edge of the lattice.
fn step(across: Int, down: Int) {
  @cell =
    lattice.cell_at(lattice.column_of(@cell) + across, lattice.row_of(@cell) + down) else @cell
  @is_shown = true
  hand.move(:keyboard, center_of(@cell))
}
