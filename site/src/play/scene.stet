// The halls that a game can begin in.
import json { Json }
import random { Rng }
import ../rules/demon { Name }
import ../rules/hall { Hall }
import ../rules/lattice { Cell, Heading, columns, hops_between }
import ../rules/particle { Particle }
import ../rules/plan { Door, Plan, Tile }
import ../rules/temperature { Degrees }

pub const plinth_radius = 4
pub const furnace_radius = 3
const particle_count = 2400

pub table Scene | title: Str       | swan: Cell | furnace: Cell | work_per_tick: u8 {
  icehouse      | "The icehouse"   | at(17, 21) | at(43, 32)    | 4
  divided       | "Maxwell's box"  | at(10, 15) | at(43, 30)    | 5
  nested        | "Rooms in rooms" | at(21, 21) | at(45, 21)    | 4
  bare          | "The bare hall"  | at(22, 21) | at(36, 21)    | 4
}

pub Scene is Json

// A hexagon of wall, and how warm the gas in it is at first.
data Enclosure { center: Cell, radius: Int, degrees: Degrees }

// `degrees` is for the gas that's in none of the rooms. Each door comes with its way out.
data Design {
  degrees: Degrees,
  rooms: List<Enclosure> = [],
  walls: List<Cell> = [],
  doors: List<(Cell, Heading)> = [],
  first_window_column: Int = 0,
}

fn at(column: Int, row: Int) -> Cell { row * columns + column }

fn Scene.design(self) -> Design {
  match self {
    :icehouse => icehouse(@swan)
    :divided => divided()
    :nested => nested(@swan)
    :bare => Design { degrees: -10 }
  }
}

// A cold room, and a hot one whose door faces in.
fn icehouse(swan: Cell) -> Design {
  Design {
    degrees: 20,
    rooms: [
      Enclosure { center: swan, radius: 10, degrees: -14 },
      Enclosure { center: at(40, 11), radius: 6, degrees: 62 },
    ],
    doors: [
      (at(17, 11), :north_east),
      (at(25, 26), :south_east),
      (at(17, 31), :south_west),
      (at(10, 16), :north_west),
      (at(36, 14), :north_east),
    ],
  }
}

// The thought experiment itself: one wall, with the same gas on both sides of it.
fn divided() -> Design {
  wall = List.filled_by(lattice.rows - 2, k => at(27 - k / 2, k + 1))
  Design {
    degrees: 8,
    walls: wall,
    doors: List.filled_by(8, k => (wall[2 + 5 * k], Heading.east)),
    first_window_column: 30,
  }
}

// The inner doors pass heat to the outer ones.
fn nested(swan: Cell) -> Design {
  Design {
    degrees: 20,
    rooms: [
      Enclosure { center: swan, radius: 8, degrees: -18 },
      Enclosure { center: swan, radius: 15, degrees: 0 },
    ],
    doors: [
      (at(21, 13), :north_east),
      (at(27, 25), :south_east),
      (at(15, 25), :south_west),
      (at(33, 14), :north_east),
      (at(21, 36), :south_east),
      (at(10, 14), :north_west),
    ],
  }
}

// The frame has three windows along each side, but none before this column.
fn windows_from(first_column: Int) -> List<Cell> {
  lattice.cells_where(cell => {
    (column, row) = (lattice.column_of(cell), lattice.row_of(cell))
    is_glazed = if row == 0 or row == lattice.rows - 1 {
      column % 17 >= 3
    } else {
      2 <= row % 14 <= 12
    }

    lattice.is_on_edge(cell) and is_glazed and column >= first_column
  })
}

pub fn Scene.plan(self) -> Plan {
  design = @design()
  var floor = Plan()
  lay(edit floor, design.walls, :wall)
  for room in design.rooms {
    lay(edit floor, lattice.ring(room.center, room.radius), :wall)
  }

  for k, (cell, outside) in design.doors {
    floor.set(cell, :door(Door { keeper: Name.all[k], outside }))
  }

  lay(edit floor, windows_from(design.first_window_column), :window)
  lay(edit floor, lattice.disc(@swan, plinth_radius), :plinth)
  lay(edit floor, lattice.disc(@furnace, furnace_radius), :furnace)
  floor
}

// Fills a plan with this scene's gas. It may be one that the player has changed.
pub fn Scene.hall(self, floor: Plan, edit dice: Rng) -> Hall {
  claim result.plan == floor and every one in result.particles { floor.at(one.cell) == :floor }

  Hall.new(floor, @design().scatter_gas(floor, edit dice))
}

fn lay(edit floor: Plan, cells: [Cell], tile: Tile) {
  for cell in cells { floor.set(cell, tile) }
}

fn Design.scatter_gas(self, floor: Plan, edit dice: Rng) -> List<Particle> {
  open = lattice.cells_where(cell => floor.at(cell) == :floor)
  List.filled_by(particle_count, _ => {
    cell = open[dice.below(open.size)]
    room = @rooms.first_where(room => hops_between(cell, room.center) < room.radius)
    is_fast = dice.below(100) < (room?.degrees else @degrees) - temperature.coldest
    Particle {
      cell,
      heading: Heading.all[dice.below(Heading.all.size)],
      speed: if is_fast { :fast } else { :slow },
      is_midway: not is_fast and dice.below(2) == 0,
    }
  })
}
