// Which cells a gesture means: the outline of a room, a straight line, or a place for a door.
import shading { Vec2 }
import ../rules/lattice { Cell, Heading, hops_between }
import ../rules/plan { Plan }
import ./geometry { cell_near, center_of }
import ./scene { Scene }

// A tap makes a room that has this much floor between its middle and its wall.
const usual_room = 5

// Doors keep this far apart, so that each tape can be seen and pressed.
const door_spacing: F32 = 3.4

// How far from the pointer a door can be placed.
const door_reach: F32 = 2

// A room that's drawn from its middle out. One that begins on the swan or the furnace is centered
// on it.
pub fn room(setting: Scene, from: Cell, to: Cell) -> List<Cell> {
  (center, filled) = [
    (setting.swan, scene.plinth_radius),
    (setting.furnace, scene.furnace_radius),
  ].first_where(((middle, radius)) => hops_between(from, middle) <= radius) else (from, 0)
  radius = hops_between(center, to)
  lattice.ring(center, if radius > filled + 1 { radius } else { filled + usual_room })
}

// Each cell of the line touches the next, so no gas can slip through a wall that's built on it.
pub fn line(from: Cell, to: Cell) -> List<Cell> {
  (start, along) = (center_of(from), center_of(to) - center_of(from))
  var cells: List<Cell> = [from], here = from
  while here != to {
    nearer = Heading.all
      .filter_map(heading => lattice.neighbor(here, heading))
      .filter(next => hops_between(next, to) < hops_between(here, to))
    here = nearer.min_by(next => along.cross(center_of(next) - start).abs())
      else panic("some neighbor is always nearer")
    cells.push(here)
  }

  cells
}

// The nearest cell of wall that a door could go in.
pub fn door_site(floor: Plan, at: Vec2) -> Cell? {
  doors = floor.doors()
  lattice.disc(cell_near(at), 3)
    .filter(cell => {
      floor.at(cell) == :wall
        and (center_of(cell) - at).length() <= door_reach
        and Heading.all.any(heading => floor.is_passage(cell, heading))
        and doors.all(((other, _)) => (center_of(other) - center_of(cell)).length() >= door_spacing)
    })
    .min_by(cell => (center_of(cell) - at).length())
}
