// How the hall's walls and doors change, with the gas still in it.
part of hall

// Gas is sealed in if a wall has to go where it is, and it can reach no floor that stays. Then
// either the change is refused, or a stroke of new walls drives that gas ahead, and stops short.
pub type IfSealedIn = refuse | drive_along([Cell])

// Gives the hall another plan, and gets the gas out of its way. Returns false if that's refused.
pub fn Hall.rebuild(edit self, wanted: Plan, if_sealed_in: IfSealedIn) -> Bool {
  proved require if if_sealed_in is :drive_along(stroke) { adds_walls(wanted, @plan, stroke) }
  claim identical(self, Hall { ..old self, plan: @plan, particles: @particles })
  claim if result {
    @has_free_doorways()
  } else {
    if_sealed_in is :refuse and has_buried_gas(old self, wanted) and identical(self, old self)
  }

  claim @plan == wanted or has_buried_gas(old self, wanted)
  claim if result and if_sealed_in is :refuse {
    @plan == wanted and @has_only_made_way_since(old self, wanted)
  }

  var built = copy wanted, gas = copy @particles
  if not make_way(edit gas, @plan, wanted) {
    :drive_along(stroke) = if_sealed_in else return false
    built = drive_sealed_gas(edit gas, @plan, stroke)
  }

  free_doorways(edit gas, built)
  (@plan, @particles) = (built, gas)
  true
}

// The floor stays as it is, so no gas has to move.
pub fn Hall.turn_door(edit self, cell: Cell, outside: Heading) {
  proved require @plan.at(cell) is :door(_)
  claim identical(self, Hall { ..old self, plan: @plan })
  claim (old @plan).at(cell) is :door(was) and @plan.at(cell) == :door(Door { ..was, outside })
  claim every other: Cell { other == cell or @plan.at(other) == (old @plan).at(other) }

  if @plan.at(cell) is :door(door) { @plan.set(cell, :door(Door { ..door, outside })) }
}

// ## The steps of a rebuilding

// Moves the gas that's in the way of new walls and doors to the nearest floor that stays. It goes
// only over what's floor now, so gas that's sealed in stays where it is, and this returns false.
//
// Gas in a door that already stands is left to `free_doorways`, even if the new walls would trap
// it. It mustn't be sent under those walls to floor that's far off, and they may yet stop short.
fn make_way(edit gas: List<Particle>, floor: Plan, wanted: Plan) -> Bool {
  claim result == every one in gas { wanted.at(one.cell).holds_gas() }
  claim gas.size == old gas.size and energy_of(gas) == energy_of(old gas)
  claim every index, was in old gas { has_only_made_way(gas[index], was, wanted) }
  claim every one in gas {
    wanted.at(one.cell).holds_gas() or wanted.floor_beside(one.cell) is none
  }

  claim every index, was in old gas {
    if wanted.at(was.cell) == floor.at(was.cell) and floor.at(was.cell).holds_gas() {
      gas[index] == was
    }
  }

  // The eraser never has gas in its way, and needn't wait for a search.
  if not gas.any(one => has_to_go(one, floor, wanted)) { return true }
  way_out = floor.hops_from(lattice.cells_where(cell => wanted.at(cell) == :floor))
  for edit one in gas {
    if has_to_go(one, floor, wanted) and nearest_floor(wanted, way_out, one.cell) is some(refuge) {
      one.cell = refuge
    }
  }

  gas.all(one => wanted.at(one.cell).holds_gas())
}

fn has_to_go(one: Particle, floor: Plan, wanted: Plan) -> Bool {
  match wanted.at(one.cell) {
    :floor => false
    :door(_) => floor.at(one.cell) == :floor and wanted.traps(one.cell, one.heading)
    else => true
  }
}

// `way_out` has each cell's hops from the floor, so each turn of the loop comes a hop nearer.
fn nearest_floor(wanted: Plan, way_out: [Int?], from: Cell) -> Cell? {
  claim if result is some(found) { wanted.at(found) == :floor }
  claim if wanted.floor_beside(from) is some(found) { result == found }

  var here = from
  while wanted.floor_beside(here) is none {
    (_, here) = try Heading.all
      .filter_map(heading => lattice.neighbor(here, heading))
      .filter_map(next => (try way_out[next], next))
      .min()
  }

  wanted.floor_beside(here)
}

// Builds a stroke's walls one at a time, and returns the plan that they make. By now only gas
// that's sealed in is in their way, and each wall pushes that to the floor that's still beside it.
fn drive_sealed_gas(edit gas: List<Particle>, floor: Plan, stroke: [Cell]) -> Plan {
  proved require every one in gas { floor.at(one.cell).holds_gas() }
  claim gas.size == old gas.size and energy_of(gas) == energy_of(old gas)
  claim every one in gas { result.at(one.cell).holds_gas() }
  claim every cell: Cell {
    result.at(cell) == floor.at(cell)
      or (result.at(cell) == :wall and is_covered(cell, floor, stroke))
  }

  claim every index, was in old gas {
    now = gas[index]
    Particle { ..now, cell: was.cell } == was
      and (now == was or (is_covered(was.cell, floor, stroke) and result.at(now.cell) == :floor))
  }

  var built = copy floor
  for cell in stroke {
    if built.at(cell) == :floor and push_out_of(edit gas, built, cell) { built.set(cell, :wall) }
  }

  built
}

// Returns whether the cell is now empty. The last cell of a closed pocket has to keep its gas.
fn push_out_of(edit gas: List<Particle>, floor: Plan, cell: Cell) -> Bool {
  claim gas.size == old gas.size and energy_of(gas) == energy_of(old gas)
  claim result
    == (floor.floor_beside(cell) is not none or every one in old gas { one.cell != cell })
  claim if result {
    every one in gas { one.cell != cell }
  } else {
    identical(gas, old gas)
  }

  claim every index, was in old gas {
    now = gas[index]
    Particle { ..now, cell: was.cell } == was
      and (now.cell == was.cell or (was.cell == cell and floor.floor_beside(cell) == now.cell))
  }

  if not gas.any(one => one.cell == cell) { return true }
  refuge = floor.floor_beside(cell) else return false
  for edit one in gas {
    if one.cell == cell { one.cell = refuge }
  }

  true
}

// Puts each particle that's stuck in a doorway on the floor beside it, if there is any.
fn free_doorways(edit gas: List<Particle>, floor: Plan) {
  claim gas.size == old gas.size and energy_of(gas) == energy_of(old gas)
  claim every index, was in old gas {
    refuge = if floor.traps(was.cell, was.heading) { floor.floor_beside(was.cell) } else { none }
    gas[index] == Particle { ..was, cell: refuge else was.cell }
  }

  for edit one in gas {
    if floor.traps(one.cell, one.heading) and floor.floor_beside(one.cell) is some(refuge) {
      one.cell = refuge
    }
  }
}

// ## What the claims say

// No particle is stuck in a doorway that has floor beside it.
pub spec fn Hall.has_free_doorways(self) -> Bool {
  every one in @particles {
    if @plan.traps(one.cell, one.heading) {
      every heading: Heading { @plan.ahead(one.cell, heading) != :floor }
    }
  }
}

// Whether a plan has something solid where this particle is, or a door that it would be stuck in.
pub spec fn is_in_the_way(one: Particle, wanted: Plan) -> Bool {
  not wanted.at(one.cell).holds_gas() or wanted.traps(one.cell, one.heading)
}

// A particle keeps its speed and its heading, and its place too unless it was in the way. One
// that's moved ends on the floor, and just one hop away if there's floor there.
spec fn has_only_made_way(now: Particle, was: Particle, wanted: Plan) -> Bool {
  Particle { ..now, cell: was.cell } == was
    and (now.cell == was.cell or (is_in_the_way(was, wanted) and wanted.at(now.cell) == :floor))
    and (wanted.floor_beside(was.cell) is none or lattice.hops_between(was.cell, now.cell) <= 1)
}

pub spec fn Hall.has_only_made_way_since(self, earlier: Hall, wanted: Plan) -> Bool {
  @particles.size == earlier.particles.size
    and every index, was in earlier.particles { has_only_made_way(@particles[index], was, wanted) }
}

// Whether some gas is where a wall has to go, with no floor beside it.
pub spec fn has_buried_gas(standing: Hall, wanted: Plan) -> Bool {
  any one in standing.particles {
    not wanted.at(one.cell).holds_gas() and wanted.floor_beside(one.cell) is none
  }
}

spec fn is_covered(cell: Cell, floor: Plan, stroke: [Cell]) -> Bool {
  stroke.has(cell) and floor.at(cell) == :floor
}

// The wanted plan has a wall on each cell of floor that a stroke covers, and no other change.
pub spec fn adds_walls(wanted: Plan, floor: Plan, stroke: [Cell]) -> Bool {
  every cell: Cell {
    wanted.at(cell) == if is_covered(cell, floor, stroke) { Tile.wall } else { floor.at(cell) }
  }
}
