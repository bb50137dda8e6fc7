// Bringing a hall back to an earlier plan, with its gas still in it.
import ../rules/hall { Hall }
import ../rules/lattice { Cell }
import ../rules/plan { Plan, Tile }

// It's none if some gas is sealed in where a wall has to go.
pub fn to_plan(standing: Hall, wanted: Plan) -> Hall? {
  claim if result is some(rebuilt) {
    rebuilt.plan == wanted
      and identical(rebuilt.fixtures, standing.fixtures)
      and rebuilt.opening_energy == standing.opening_energy
      and rebuilt.energy() == standing.energy()
      and rebuilt.has_free_doorways()
      and rebuilt.has_only_made_way_since(standing, wanted)
  } else {
    has_buried_gas(standing, wanted)
  }

  // A door that's only to be turned has to stand meanwhile, or gas could be sent through it.
  var next = copy standing
  changed = lattice.cells_where(cell => standing.plan.at(cell) != wanted.at(cell))
  for done, cell in changed {
    invariant next.particles == standing.particles
    invariant every other: Cell {
      is_cleared = changed[..done].has(other) and wanted.at(other) == :floor
      next.plan.at(other) == if is_cleared { Tile.floor } else { standing.plan.at(other) }
    }

    if wanted.at(cell) == :floor { _ = next.build(cell, :floor) }
  }

  next.make_way(wanted)
  if next.particles.any(one => not wanted.at(one.cell).holds_gas()) { return none }
  spec aside = next.particles
  for done, cell in changed {
    invariant next.particles == aside
    invariant every other: Cell {
      changed[done..].has(other) or next.plan.at(other) == wanted.at(other)
    }

    _ = next.build(cell, wanted.at(cell))
  }

  next.free_doorways()
  next
}

// Whether some gas is where a wall has to go, with no floor beside it.
pub spec fn has_buried_gas(standing: Hall, wanted: Plan) -> Bool {
  any one in standing.particles {
    not wanted.at(one.cell).holds_gas() and wanted.floor_beside(one.cell) is none
  }
}
