// Tests of where the gas goes when the player builds, erases or undoes.
import ../rules/demon { Orders }
import ../rules/lattice { Cell }
import ../rules/particle { Particle }
import ./drafting
import ./game { Game }

fn cell_at(column: Int, row: Int) -> Cell { row * lattice.columns + column }

fn run(edit played: Game, ticks: Int) {
  for _ in 0..ticks { played.tick() }
}

test "gaps beside a door can be mended or undone at any tick, and its doorway then empties" {
  set_time_limit(4m)
  var played = Game.new(:icehouse, 1)
  whole = played.layout()
  played.tear_down(lattice.disc(cell_at(15, 11), 1))
  one_gap = played.layout()
  played.tear_down(lattice.disc(cell_at(19, 11), 1))
  is_undone = each(false, true)
  for _ in 0..300 {
    played.tick()
    var mended = copy played
    if is_undone {
      expect mended.return_to(one_gap) and mended.return_to(whole)
    } else {
      mended.build_walls(drafting.line(cell_at(13, 11), cell_at(21, 11)))
    }

    expect mended.layout() == whole and mended.hall.fixtures == played.hall.fixtures

    // A slow particle that's in the doorway takes two ticks to leave it.
    mended.instruct(:maxwell, Orders { rule: :sort, wipes_when_full: true, hours: :not_at_all })
    run(edit mended, 2)
    expect mended.hall.particles.all(one => one.cell != cell_at(17, 11))
  }
}

test "gas in a door that's walled in waits there, until the eraser opens any side of it" {
  var played = Game.new(:divided, 1)
  run(edit played, 40)
  index = played.hall.particles.find_where(one => played.hall.plan.at(one.cell) is :door(_))
    else panic("no gas is in a doorway")
  was = played.hall.particles[index]
  played.build_walls(lattice.ring(was.cell, 1))
  expect played.hall.particles[index] == was

  (gap, before) =
    (lattice.neighbor(was.cell, was.heading.left()) else panic("it's inside"), copy played)
  played.tear_down([gap])
  expect played.hall.particles[index] == Particle { ..was, cell: gap }
  expect played.hall.fixtures == before.hall.fixtures
}
