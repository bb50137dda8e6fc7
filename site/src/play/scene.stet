// The halls that a game can begin in.
import random { Rng }
import ../rules/demon { Name }
import ../rules/hall { Hall }
import ../rules/lattice { Cell, Heading, columns, hops_between }
import ../rules/particle { Particle }
import ../rules/plan { Door, Plan, Tile }
import ../rules/temperature { Degrees }

pub const plinth_radius = 4
pub const furnace_radius = 3
const particle_count = 2400

pub table Scene | title: Str     | swan: Cell | furnace: Cell | work_per_tick: u8 {
  icehouse      | "The icehouse" | at(17, 21) | at(43, 32)    | 3
}

// A hexagon of wall, and how warm the gas in it is at first.
data Room { center: Cell, radius: Int, degrees: Degrees }

data Layout {
  degrees: Degrees,
  rooms: List<Room>,
  doors: List<(Cell, Heading)>,
  windows: List<Cell>,
}

fn at(column: Int, row: Int) -> Cell { row * columns + column }

fn Scene.layout(self) -> Layout {
  match self {
    :icehouse => Layout {
      degrees: 20,
      rooms: [
        Room { center: @swan, radius: 10, degrees: -14 },
        Room { center: at(40, 11), radius: 6, degrees: 62 },
      ],
      doors: [
        (at(17, 11), :north_east),
        (at(25, 26), :south_east),
        (at(17, 31), :south_west),
        (at(10, 16), :north_west),
        (at(36, 14), :north_east),
      ],
      windows: windows_between(0, columns),
    }
  }
}

// The windows that lie between two columns. The frame has three along each side.
fn windows_between(first: Int, last: Int) -> List<Cell> {
  lattice.cells_where(cell => {
    (column, row) = (lattice.column_of(cell), lattice.row_of(cell))
    is_glazed = if row == 0 or row == lattice.rows - 1 {
      column % 17 >= 3
    } else {
      2 <= row % 14 <= 12
    }

    lattice.is_on_edge(cell) and is_glazed and first <= column <= last
  })
}

pub fn Scene.hall(self, edit dice: Rng) -> Hall {
  layout = @layout()
  var floor = Plan()
  for room in layout.rooms {
    lay(edit floor, lattice.ring(room.center, room.radius), :wall)
  }

  for k, (cell, outside) in layout.doors {
    floor.set(cell, :door(Door { keeper: Name.all[k], outside }))
  }

  lay(edit floor, layout.windows, :window)
  lay(edit floor, lattice.disc(@swan, plinth_radius), :plinth)
  lay(edit floor, lattice.disc(@furnace, furnace_radius), :furnace)
  Hall.new(floor, layout.scatter_gas(floor, edit dice))
}

fn lay(edit floor: Plan, cells: [Cell], tile: Tile) {
  for cell in cells { floor.set(cell, tile) }
}

fn Layout.scatter_gas(self, floor: Plan, edit dice: Rng) -> List<Particle> {
  open = lattice.cells_where(cell => floor.at(cell) == :floor)
  List.filled_by(particle_count, _ => {
    cell = open[dice.below(open.size)]
    room = @rooms.first_where(room => hops_between(cell, room.center) < room.radius)
    is_fast = dice.below(100) < (room?.degrees else @degrees) - temperature.coldest
    Particle {
      cell,
      heading: Heading.all[dice.below(Heading.all.size)],
      speed: if is_fast { :fast } else { :slow },
      is_midway: not is_fast and dice.below(2) == 0,
    }
  })
}
