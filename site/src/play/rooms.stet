// The rooms that a plan's walls and doors divide the floor into.
import ../rules/lattice { Cell, Heading, cell_count }
import ../rules/plan { Plan }

// `clearing` is the cell that's farthest from anything else, where a label has room.
pub data Room { cells: List<Cell>, clearing: Cell }

// A demon's tape reaches this many hops from its door.
const door_reach = 2

pub fn of_plan(floor: Plan) -> List<Room> {
  obstacles = lattice.cells_where(cell => floor.at(cell) != :floor)
    + floor.doors().flat_map(((cell, _)) => lattice.disc(cell, door_reach))
  clearance = hops_from(floor, obstacles)

  var rooms = List<Room>(), is_found = List.filled(cell_count, false)
  for first in lattice.cells_where(cell => floor.at(cell) == :floor) {
    if is_found[first] { continue }
    hops = hops_from(floor, [first])
    cells = lattice.cells_where(cell => hops[cell] is not none)
    for cell in cells { is_found[cell] = true }
    rooms.push(Room {
      cells,
      clearing: cells.max_by(cell => (clearance[cell] else 0, -cell)) else first,
    })
  }

  rooms
}

// For each cell, the fewest hops over the floor from any of `starts`, or none if there's no way.
pub fn hops_from(floor: Plan, starts: [Cell]) -> List<Int?> {
  var hops = List<Int?>.filled(cell_count, none), queue = Deque<(Cell, Int)>()
  for cell in starts {
    hops[cell] = 0
    queue.push_back((cell, 0))
  }

  while queue.pop_front() is some((cell, so_far)) {
    for heading in Heading.all {
      next = lattice.neighbor(cell, heading) else continue
      if floor.at(next) != :floor or hops[next] is not none { continue }
      hops[next] = so_far + 1
      queue.push_back((next, so_far + 1))
    }
  }

  hops
}
