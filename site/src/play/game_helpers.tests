// Helpers for any test that plays a game, or names a cell of the hall.
import ../rules/demon { Name, Orders }
import ../rules/lattice { Cell }
import ../rules/particle { Particle }
import ./game { Game }

pub const by_hand = Orders { rule: :sort, wipes_when_full: false }
pub const by_furnace = Orders { rule: :sort, wipes_when_full: true }

pub fn cell_at(column: Int, row: Int) -> Cell { row * lattice.columns + column }

pub fn run(edit played: Game, ticks: Int) {
  for _ in 0..ticks { played.tick() }
}

// A demon's squares, and then its heat.
pub fn account(played: Game, name: Name) -> (Int, Int) {
  keeper = played.hall.fixtures.demon(name)
  (keeper.decisions, keeper.carried)
}

// Whether a particle is in this room. One in a doorway is on the side that it's heading for.
pub fn is_in_room(one: Particle, center: Cell, radius: Int) -> Bool {
  is_in_doorway = lattice.hops_between(one.cell, center) == radius
  cell = if is_in_doorway {
    lattice.neighbor(one.cell, one.heading) else one.cell
  } else {
    one.cell
  }

  lattice.hops_between(cell, center) < radius
}
