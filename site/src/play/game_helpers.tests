// Helpers for any test that plays a game, or names a cell of the hall.
import ../rules/lattice { Cell }
import ./game { Game }

pub fn cell_at(column: Int, row: Int) -> Cell { row * lattice.columns + column }

pub fn run(edit played: Game, ticks: Int) {
  for _ in 0..ticks { played.tick() }
}
