// The rooms that a plan's walls and doors divide the floor into.
import ../rules/lattice { Cell, cell_count }
import ../rules/plan { Plan }

// `clearing` is the cell that's farthest from anything else, where a label has room.
pub data Room { cells: List<Cell>, clearing: Cell }

// A demon's tape reaches this many hops from its door.
const door_reach = 2

pub fn of_plan(floor: Plan) -> List<Room> {
  obstacles = lattice.cells_where(cell => floor.at(cell) != :floor)
    + floor.doors().flat_map(((cell, _)) => lattice.disc(cell, door_reach))
  clearance = floor.hops_from(obstacles)

  var rooms = List<Room>(), is_found = List.filled(cell_count, false)
  for first in 0..cell_count {
    if is_found[first] or floor.at(first) != :floor { continue }
    hops = floor.hops_from([first])
    cells = lattice.cells_where(cell => hops[cell] is not none)
    for cell in cells { is_found[cell] = true }
    rooms.push(Room {
      cells,
      clearing: cells.max_by(cell => (clearance[cell] else 0, -cell)) else first,
    })
  }

  rooms
}
