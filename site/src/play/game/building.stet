// The player's changes to the walls and doors.
part of game

pub type DoorRefusal = no_wall | no_demon

// Walls go only on bare floor.
pub fn Game.build_walls(edit self, cells: [Cell]) {
  // Only gas that's under a new wall, or would be stuck in a doorway, is moved.
  claim every index, was in old @hall.particles {
    now = @hall.particles[index]
    is_covered = cells.has(was.cell) and (old @hall.plan).at(was.cell) == :floor
    Particle { ..now, cell: was.cell } == was
      and (now.cell == was.cell or is_covered or @hall.plan.traps(was.cell, was.heading))
  }

  // If there's floor beside it that stays, it goes no farther than one hop.
  claim every index, was in old @hall.particles {
    has_room = any heading: Heading {
      lattice.neighbor(was.cell, heading) is some(next)
        and (old @hall.plan).at(next) == :floor
        and not cells.has(next)
    }

    not has_room or hops_between(was.cell, @hall.particles[index].cell) <= 1
  }

  wanted = @hall.plan.with_walls(cells)
  @hall.make_way(wanted)
  spec aside = @hall.particles

  // Any gas that's still in the way is sealed in. It's driven ahead of the wall, which stops short.
  for cell in cells {
    invariant every index, was in aside {
      now = @hall.particles[index]
      Particle { ..now, cell: was.cell } == was and (now == was or wanted.at(was.cell) == :wall)
    }

    if @hall.plan.at(cell) == :floor { _ = @hall.build(cell, :wall) }
  }

  prove every index, was in old @hall.particles {
    now = @hall.particles[index]
    now == was or @hall.plan.at(now.cell) == :floor
  }

  @hall.free_doorways()
  @follow_new_walls()
}

// Only walls and doors can be torn down.
pub fn Game.tear_down(edit self, cells: [Cell]) {
  claim every cell: Cell {
    cells.has(cell) or still_stands(@hall.plan.at(cell), (old @hall.plan).at(cell))
  }

  doomed = cells.filter(cell => @hall.plan.at(cell) is :wall | :door(_))
  if doomed.is_empty() { return }
  for cell in doomed { _ = @hall.build(cell, :floor) }
  @hall.free_doorways()
  @follow_new_walls()
}

// Puts a door in the wall near a place, and gives it to the first demon who has none.
pub fn Game.add_door(edit self, at: Vec2) {
  claim if fails { identical(@hall, old @hall) }

  cell = drafting.door_site(@hall.plan, at) else fail DoorRefusal.no_wall
  keeper = Name.all.first_where(name => not @keepers().has(name)) else fail DoorRefusal.no_demon
  outside = @way_out(cell) else fail DoorRefusal.no_wall
  _ = @hall.build(cell, :door(Door { keeper, outside }))
  @follow_new_walls()
}

pub fn Game.turn_door(edit self, name: Name) {
  (cell, door) = @hall.plan.doors().first_where(((_, door)) => door.keeper == name) else return
  _ = @hall.build(cell, :door(Door { keeper: name, outside: door.outside.reversed() }))
}

// Goes back to a layout that this game's hall has had. Returns false if gas is sealed in where one
// of its walls has to go.
pub fn Game.return_to(edit self, earlier: Layout) -> Bool {
  require earlier.fits(@hall.plan)
  claim if result {
    earlier.has_orders_of(@hall.fixtures)
      and (@hall.plan == earlier.plan or not earlier.plan.has_one_sided_doors())
  } else {
    identical(self, old self)
  }

  claim @hall.has_only_made_way_since(old @hall, earlier.plan)
  claim result or rebuilding.has_buried_gas(old @hall, earlier.plan)

  @hall = rebuilding.to_plan(@hall, earlier.plan) else return false
  for name in Name.all { @instruct(name, earlier.orders_for(name)) }
  @follow_new_walls()
  true
}

// A door that now points along its wall would take both sides for its outside, so it's turned.
fn Game.follow_new_walls(edit self) {
  claim @hall.plan.has_one_sided_doors() and @hall.particles == old @hall.particles
  claim if (old @hall.plan).has_one_sided_doors() { @hall.plan == old @hall.plan }
  claim every cell: Cell {
    (@hall.plan.at(cell) == :floor) == ((old @hall.plan).at(cell) == :floor)
  }

  @survey.find_rooms(@hall.plan)
  for cell in 0..lattice.cell_count {
    // Turning a door moves no gas. Without this step, the proof needs a long search.
    invariant @hall.particles == old @hall.particles
    invariant every other: Cell {
      (@hall.plan.at(other) == :floor) == ((old @hall.plan).at(other) == :floor)
    }

    invariant every done: Cell {
      if done < cell and @hall.plan.at(done) is :door(turned) {
        not (old @hall.plan).runs_along(done, turned.outside)
      }
    }

    :door(door) = @hall.plan.at(cell) else continue
    if @hall.plan.runs_along(cell, door.outside) and @way_out(cell) is some(outside) {
      _ = @hall.build(cell, :door(Door { ..door, outside }))
    }
  }
}

fn Game.way_out(self, cell: Cell) -> Heading? {
  claim if result is some(found) {
    @hall.plan.is_passage(cell, found)
  } else {
    every heading: Heading { not @hall.plan.is_passage(cell, heading) }
  }

  Heading.all
    .filter(heading => @hall.plan.is_passage(cell, heading))
    .max_by(heading => @outwardness(lattice.neighbor(cell, heading) else cell))
}

// A new door faces out of the swan's room, or else out of the smaller of its two rooms. If both of
// its sides are in one room, it faces away from the swan.
fn Game.outwardness(self, cell: Cell) -> (Bool, Int, Int) {
  cells = @survey.room_of(cell)?.cells else []
  has_swan = cells.any(other => hops_between(other, @scene.swan) <= scene.plinth_radius + 1)
  (not has_swan, cells.size, hops_between(cell, @scene.swan))
}
