// Bringing a hall back to an earlier plan, with its gas still in it.
import ../rules/hall { Hall }
import ../rules/lattice { Cell }
import ../rules/plan { Plan }
import ./rooms

// It's none if some gas is sealed in where a wall has to go.
pub fn to_plan(standing: Hall, wanted: Plan) -> Hall? {
  var next = copy standing
  changed = lattice.cells_where(cell => standing.plan.at(cell) != wanted.at(cell))
  for cell in changed { _ = next.build(cell, :floor) }

  // The cells that are farthest from any floor that stays are filled first, so a thick wall drives
  // its gas out, and doesn't close round it.
  way_out = rooms.hops_from(next.plan, lattice.cells_where(cell => wanted.at(cell) == :floor))
  for cell in changed.sorted_by(cell => way_out[cell] else 0).reversed() {
    if way_out[cell] is not none and would_trap_gas(next, wanted, cell) {
      _ = next.build(cell, :wall)
    }

    if not next.build(cell, wanted.at(cell)) { return none }
  }

  next
}

// Nothing collides in a doorway, so a particle that's heading along its wall would never leave it.
fn would_trap_gas(standing: Hall, wanted: Plan, cell: Cell) -> Bool {
  wanted.at(cell) is :door(_)
    and standing.particles.any(one => one.cell == cell and not wanted.is_passage(cell, one.heading))
}
