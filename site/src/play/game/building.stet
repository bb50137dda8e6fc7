// The player's changes to the walls and doors.
part of game

pub type DoorRefusal = no_wall | no_demon

// Walls go only on bare floor.
pub fn Game.build_walls(edit self, cells: [Cell]) {
  // Only gas that's under a new wall, or would be stuck in a doorway, is moved.
  claim every index, was in old @hall.particles {
    now = @hall.particles[index]
    is_covered = cells.has(was.cell) and (old @hall.plan).at(was.cell) == :floor
    Particle { ..now, cell: was.cell } == was
      and (now.cell == was.cell or is_covered or @hall.plan.traps(was.cell, was.heading))
  }

  // If there's floor beside it that stays, it goes no farther than one hop.
  claim every index, was in old @hall.particles {
    has_room = any heading: Heading {
      lattice.neighbor(was.cell, heading) is some(next)
        and (old @hall.plan).at(next) == :floor
        and not cells.has(next)
    }

    not has_room or hops_between(was.cell, @hall.particles[index].cell) <= 1
  }

  _ = @rebuild(@hall.plan.with_walls(cells), :drive_along(cells))
}

// Only walls and doors can be torn down.
pub fn Game.tear_down(edit self, cells: [Cell]) {
  claim every cell: Cell {
    cells.has(cell) or still_stands(@hall.plan.at(cell), (old @hall.plan).at(cell))
  }

  doomed = cells.filter(cell => @hall.plan.at(cell) is :wall | :door(_))
  if doomed.is_empty() { return }
  var wanted = copy @hall.plan
  for cell in doomed { wanted.set(cell, :floor) }
  _ = @rebuild(wanted)
}

// Puts a door in the wall near a place, and gives it to the first demon who has none.
pub fn Game.add_door(edit self, at: Vec2) {
  claim if fails { identical(@hall, old @hall) }

  cell = drafting.door_site(@hall.plan, at) else fail DoorRefusal.no_wall
  busy = @keepers()
  keeper = Name.all.first_where(name => not busy.has(name)) else fail DoorRefusal.no_demon
  outside = @way_out(cell) else fail DoorRefusal.no_wall
  var wanted = copy @hall.plan
  wanted.set(cell, :door(Door { keeper, outside }))
  _ = @rebuild(wanted)
}

// This changes no floor and no room, so there's nothing to rebuild.
pub fn Game.turn_door(edit self, name: Name) {
  (cell, door) = @hall.plan.doors().first_where(((_, door)) => door.keeper == name) else return
  @hall.turn_door(cell, door.outside.reversed())
}

// Goes back to a layout that this game's hall has had. Returns false if gas is sealed in where one
// of its walls has to go.
pub fn Game.return_to(edit self, earlier: Layout) -> Bool {
  require earlier.fits(@hall.plan)
  claim if result {
    earlier.has_orders_of(@hall.fixtures)
      and (@hall.plan == earlier.plan or not earlier.plan.has_one_sided_doors())
  } else {
    identical(self, old self)
  }

  claim @hall.has_only_made_way_since(old @hall, earlier.plan)
  claim result or hall.has_buried_gas(old @hall, earlier.plan)

  if not @rebuild(earlier.plan) { return false }
  for name in Name.all { @instruct(name, earlier.orders_for(name)) }
  true
}

// ## What those have in common

// Every wall and door comes and goes through here. The hall moves its gas, the rooms are found
// anew, and then the doors can be turned, since a door's way out goes by its rooms. Returns false,
// and changes nothing, if a wall would bury gas that's sealed in. Only an undo can meet that.
fn Game.rebuild(edit self, wanted: Plan, if_sealed_in: IfSealedIn = :refuse) -> Bool {
  proved require if if_sealed_in is :drive_along(stroke) {
    hall.adds_walls(wanted, @hall.plan, stroke)
  }

  proved require wanted.has_permanent_tiles_of(@hall.plan)
  proved require if @hall.plan.gives_no_demon_two_doors() { wanted.gives_no_demon_two_doors() }

  if not @hall.rebuild(wanted, if_sealed_in) { return false }
  @survey.find_rooms(@hall.plan)
  @turn_sideways_doors()
  true
}

// A door that points along its wall would take both sides for its outside, so it's turned.
fn Game.turn_sideways_doors(edit self) {
  claim @hall.plan.has_one_sided_doors() and @hall.particles == old @hall.particles
  claim if (old @hall.plan).has_one_sided_doors() { @hall.plan == old @hall.plan }
  claim every cell: Cell {
    (@hall.plan.at(cell) == :floor) == ((old @hall.plan).at(cell) == :floor)
  }

  for cell in 0..lattice.cell_count {
    // Turning a door moves no gas. Without this step, the proof needs a long search.
    invariant @hall.particles == old @hall.particles
    invariant every other: Cell {
      (@hall.plan.at(other) == :floor) == ((old @hall.plan).at(other) == :floor)
    }

    invariant every done: Cell {
      if done < cell and @hall.plan.at(done) is :door(turned) {
        not (old @hall.plan).runs_along(done, turned.outside)
      }
    }

    :door(door) = @hall.plan.at(cell) else continue
    if @hall.plan.runs_along(cell, door.outside) and @way_out(cell) is some(outside) {
      @hall.turn_door(cell, outside)
    }
  }
}

fn Game.way_out(self, cell: Cell) -> Heading? {
  claim if result is some(found) {
    @hall.plan.is_passage(cell, found)
  } else {
    every heading: Heading { not @hall.plan.is_passage(cell, heading) }
  }

  Heading.all
    .filter(heading => @hall.plan.is_passage(cell, heading))
    .max_by(heading => @outwardness(lattice.neighbor(cell, heading) else cell))
}

// A new door faces out of the swan's room, or else out of the smaller of its two rooms. If both of
// its sides are in one room, it faces away from the swan.
fn Game.outwardness(self, cell: Cell) -> (Bool, Int, Int) {
  cells = @survey.room_of(cell)?.cells else []
  has_swan = cells.any(other => hops_between(other, @scene.swan) <= scene.plinth_radius + 1)
  (not has_swan, cells.size, hops_between(cell, @scene.swan))
}
