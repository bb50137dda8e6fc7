// Bringing a hall back to an earlier plan, with its gas still in it.
import ../rules/hall { Hall }
import ../rules/lattice { Cell }
import ../rules/particle { Particle }
import ../rules/plan { Plan }
import ./rooms

// It's none if some gas is sealed in where a wall has to go.
pub fn to_plan(standing: Hall, wanted: Plan) -> Hall? {
  claim if result is some(rebuilt) {
    rebuilt.plan == wanted
      and identical(rebuilt.fixtures, standing.fixtures)
      and rebuilt.opening_energy == standing.opening_energy
      and rebuilt.energy() == standing.energy()
      and rebuilt.has_free_doorways()
      and moves_only_gas_in_the_way(rebuilt, standing, wanted)
  } else {
    any one in standing.particles { is_in_the_way(one, standing.plan, wanted) }
  }

  var next = copy standing
  changed = lattice.cells_where(cell => standing.plan.at(cell) != wanted.at(cell))
  for cell in changed {
    invariant next.particles == standing.particles
    invariant every other: Cell {
      changed.has(other) or next.plan.at(other) == wanted.at(other)
    }

    _ = next.build(cell, :floor)
  }

  // The cells that are farthest from any floor that stays are filled first, so a thick wall drives
  // its gas out, and doesn't close round it.
  way_out = rooms.hops_from(next.plan, lattice.cells_where(cell => wanted.at(cell) == :floor))
  in_order = changed.sorted_by(cell => way_out[cell] else 0).reversed()
  prove every cell: Cell {
    in_order.has(cell) == (standing.plan.at(cell) != wanted.at(cell))
  }

  for done, cell in in_order {
    invariant every other: Cell {
      in_order[done..].has(other) or next.plan.at(other) == wanted.at(other)
    }

    invariant moves_only_gas_in_the_way(next, standing, wanted)

    // A door is first made a wall if gas has been pushed onto its cell, or would be trapped there.
    is_fouled = wanted.at(cell) is :door(_)
      and (has_pushed_gas(next, standing, cell)
        or (way_out[cell] is not none and would_trap_gas(next, wanted, cell)))
    if is_fouled and not next.build(cell, :wall) { return none }
    if not next.build(cell, wanted.at(cell)) { return none }
  }

  next.free_doorways()
  next
}

// Whether a wall or a door is to be put where this particle is.
pub spec fn is_in_the_way(one: Particle, floor: Plan, wanted: Plan) -> Bool {
  wanted.at(one.cell) != :floor and wanted.at(one.cell) != floor.at(one.cell)
}

// Each particle keeps its speed and its heading, and its place too unless it was in the way or
// would be stuck. One that's moved ends on the floor, and just one hop away if there's floor there.
pub spec fn moves_only_gas_in_the_way(now: Hall, earlier: Hall, wanted: Plan) -> Bool {
  now.particles.size == earlier.particles.size and every index, was in earlier.particles {
    one = now.particles[index]
    Particle { ..one, cell: was.cell } == was
      and (one.cell == was.cell
        or ((is_in_the_way(was, earlier.plan, wanted) or wanted.traps(was.cell, was.heading))
          and now.plan.at(one.cell) == :floor))
      and (wanted.floor_beside(was.cell) is none or lattice.hops_between(was.cell, one.cell) <= 1)
  }
}

fn has_pushed_gas(now: Hall, earlier: Hall, cell: Cell) -> Bool {
  require now.particles.size == earlier.particles.size
  claim result == any index, one in now.particles {
    one.cell == cell and earlier.particles[index].cell != cell
  }

  for index, one in now.particles {
    if one.cell == cell and earlier.particles[index].cell != cell { return true }
  }

  false
}

// Nothing collides in a doorway, so a particle that's heading along its wall would never leave it.
fn would_trap_gas(standing: Hall, wanted: Plan, cell: Cell) -> Bool {
  standing.particles.any(one => one.cell == cell and not wanted.is_passage(cell, one.heading))
}
