// Tests of where the gas goes when the player builds, erases or undoes.
import ../rules/demon { Orders }
import ../rules/lattice { Cell }
import ../rules/particle { Particle }
import ./drafting
import ./game { Game }

fn cell_at(column: Int, row: Int) -> Cell { row * lattice.columns + column }

fn run(edit played: Game, ticks: Int) {
  for _ in 0..ticks { played.tick() }
}

test "gaps beside a door can be mended or undone at any tick, and its doorway then empties" {
  set_time_limit(4m)
  var played = Game.new(:icehouse, 1)
  whole = played.layout()
  played.tear_down(lattice.disc(cell_at(15, 11), 1))
  one_gap = played.layout()
  played.tear_down(lattice.disc(cell_at(19, 11), 1))
  is_undone = each(false, true)
  for _ in 0..300 {
    played.tick()
    var mended = copy played
    if is_undone {
      expect mended.return_to(one_gap) and mended.return_to(whole)
    } else {
      mended.build_walls(drafting.line(cell_at(13, 11), cell_at(21, 11)))
    }

    expect mended.layout() == whole and mended.hall.fixtures == played.hall.fixtures

    // A slow particle that's in the doorway takes two ticks to leave it.
    mended.instruct(:maxwell, Orders { rule: :sort, wipes_when_full: true, hours: :not_at_all })
    run(edit mended, 2)
    expect mended.hall.particles.all(one => one.cell != cell_at(17, 11))
  }
}

test "gas in a door that's walled in waits there, until the eraser opens any side of it" {
  var played = Game.new(:divided, 1)
  run(edit played, 40)
  index = played.hall.particles.find_where(one => played.hall.plan.at(one.cell) is :door(_))
    else panic("no gas is in a doorway")
  was = played.hall.particles[index]
  played.build_walls(lattice.ring(was.cell, 1))
  expect played.hall.particles[index] == was

  (gap, before) =
    (lattice.neighbor(was.cell, was.heading.left()) else panic("it's inside"), copy played)
  played.tear_down([gap])
  expect played.hall.particles[index] == Particle { ..was, cell: gap }
  expect played.hall.fixtures == before.hall.fixtures
}

// Only the gas that was where walls now stand has moved, and each of those by one hop.
fn expect_one_step_aside(played: Game, before: Game) {
  expect played.hall.particles.size == 2400
  expect before.hall.particles.count(one => played.hall.plan.at(one.cell) == :wall) > 40
  for index, was in before.hall.particles {
    now = played.hall.particles[index]
    expect now == Particle { ..was, cell: now.cell }
    expect lattice.hops_between(was.cell, now.cell) == Int(played.hall.plan.at(was.cell) == :wall)
  }
}

test "the gas under a long wall steps aside, whichever way the wall is dragged" {
  before = Game.new(:icehouse, 1)
  (from, to) = each((1, 51), (51, 1))
  var played = copy before
  played.build_walls(drafting.line(cell_at(from, 37), cell_at(to, 37)))
  expect_one_step_aside(played, before)
  expect played.hall.particles.all(one => lattice.row_of(one.cell) != 37)
}

test "the gas under two walls that come back side by side steps aside" {
  var played = Game.new(:icehouse, 1)
  for row in [20, 21] {
    played.build_walls(drafting.line(cell_at(51, row), cell_at(23, row)))
  }

  both = played.layout()
  played.tear_down(
    drafting.line(cell_at(51, 20), cell_at(23, 20)).flat_map(cell => lattice.disc(cell, 1))
  )
  run(edit played, 50)
  before = copy played
  expect played.return_to(both) and played.layout() == both
  expect_one_step_aside(played, before)
}
