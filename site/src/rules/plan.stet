// The floor plan: what stands on each cell of the lattice.
import json { Json }
import ./demon { Name, Way }
import ./lattice { Cell, Heading, cell_count }

// `outside` points out of the room that the door guards.
pub data Door { keeper: Name, outside: Heading }

pub fn Door.way_of(self, heading: Heading) -> Way {
  leads_out = heading == @outside or heading == @outside.left() or heading == @outside.right()
  if leads_out { :outward } else { :inward }
}

// Whatever goes out by a door would come in by it, if it turned around.
pub proof fn ways_are_opposite(door: Door, heading: Heading) {
  claim door.way_of(heading) != door.way_of(heading.reversed())
}

// A wall is the player's, and can be torn down. The hall's own frame, its windows, the plinth that
// the ice stands on and the furnace are there for good.
pub type Tile = floor | wall | door(Door) | frame | window | plinth | furnace

pub fn Tile.holds_gas(self) -> Bool {
  claim result == not (self == :wall or @is_permanent())

  self is :floor | :door(_)
}

pub fn Tile.is_permanent(self) -> Bool { self is :frame | :window | :plinth | :furnace }

pub type Plan { pub readonly tiles: List<Tile> } where tiles.size == cell_count

pub Plan is Json

// An empty floor inside a frame.
pub fn Plan.new() -> Plan {
  Plan {
    tiles: List.filled_by(cell_count, cell => if lattice.is_on_edge(cell) {
      Tile.frame
    } else {
      Tile.floor
    }),
  }
}

pub fn Plan.at(self, cell: Cell) -> Tile { @tiles[cell] }

pub fn Plan.set(edit self, cell: Cell, tile: Tile) {
  claim every other: Cell {
    @at(other) == if other == cell { tile } else { (old self).at(other) }
  }

  @tiles[cell] = tile
}

// Walls go only on bare floor.
pub fn Plan.with_walls(self, cells: [Cell]) -> Plan {
  claim every cell: Cell {
    result.at(cell) == if cells.has(cell) and @at(cell) == :floor { Tile.wall } else { @at(cell) }
  }

  var walled = copy self
  for cell in cells {
    if @at(cell) == :floor { walled.set(cell, :wall) }
  }

  walled
}

// What a particle would run into next.
pub fn Plan.ahead(self, cell: Cell, heading: Heading) -> Tile {
  @at(lattice.neighbor(cell, heading) else return :frame)
}

// Whether a straight line through this cell has floor on both sides of it, as a way through a door
// has to.
pub fn Plan.is_passage(self, cell: Cell, heading: Heading) -> Bool {
  @ahead(cell, heading) == :floor and @ahead(cell, heading.reversed()) == :floor
}

// Whether a particle would be stuck in a doorway. Nothing collides there, so it can only go on or
// turn back.
pub fn Plan.traps(self, cell: Cell, heading: Heading) -> Bool {
  @at(cell) is :door(_)
    and @ahead(cell, heading) != :floor
    and @ahead(cell, heading.reversed()) != :floor
}

// Whether the wall at this cell lies along a heading, with both of the other ways through it clear.
pub fn Plan.runs_along(self, cell: Cell, heading: Heading) -> Bool {
  not @is_passage(cell, heading)
    and @is_passage(cell, heading.left())
    and @is_passage(cell, heading.right())
}

// The two ways to cross a straight wall from one side of it are both outward, or both inward.
pub spec fn Plan.has_one_sided_doors(self) -> Bool {
  every cell: Cell {
    every along: Heading {
      if @at(cell) is :door(door) and @runs_along(cell, along) {
        door.way_of(along.right()) == door.way_of(along.right().right())
      }
    }
  }
}

pub fn Plan.doors(self) -> List<(Cell, Door)> {
  claim every found in result { @at(found.0) == :door(found.1) }
  claim every cell: Cell {
    if @at(cell) is :door(door) { result.has((cell, door)) }
  }

  var doors = List<(Cell, Door)>()
  for cell in 0..cell_count {
    if @at(cell) is :door(door) { doors.push((cell, door)) }
  }

  doors
}

// The frame, the windows, the plinth and the furnace are just where they are in the other plan.
pub spec fn Plan.has_permanent_tiles_of(self, other: Plan) -> Bool {
  every cell: Cell {
    (now, was) = (@at(cell), other.at(cell))
    now == was or not (now.is_permanent() or was.is_permanent())
  }
}

pub spec fn Plan.gives_door_to(self, name: Name) -> Bool {
  any cell: Cell { @at(cell) is :door(door) and door.keeper == name }
}

pub spec fn Plan.gives_no_demon_two_doors(self) -> Bool {
  every here: Cell {
    every there: Cell {
      if @at(here) is :door(a) and @at(there) is :door(b) { here == there or a.keeper != b.keeper }
    }
  }
}

pub fn Plan.floor_beside(self, cell: Cell) -> Cell? {
  claim if result is some(found) {
    found != cell and @at(found) == :floor and lattice.hops_between(cell, found) == 1
  }

  claim (result is none) == every heading: Heading { @ahead(cell, heading) != :floor }

  for heading in Heading.all {
    if lattice.neighbor(cell, heading) is some(next) and @at(next) == :floor { return next }
  }

  none
}

// For each cell, the fewest hops over the floor from any of `starts`, or none if there's no way.
pub fn Plan.hops_from(self, starts: [Cell]) -> List<Int?> {
  var hops = List<Int?>.filled(cell_count, none), queue = Deque<(Cell, Int)>()
  for cell in starts {
    hops[cell] = 0
    queue.push_back((cell, 0))
  }

  while queue.pop_front() is some((cell, so_far)) {
    for heading in Heading.all {
      next = lattice.neighbor(cell, heading) else continue
      if @at(next) != :floor or hops[next] is not none { continue }
      hops[next] = so_far + 1
      queue.push_back((next, so_far + 1))
    }
  }

  hops
}
