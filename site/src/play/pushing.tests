// Tests of where the gas goes when the player builds, erases or undoes.
import random { Rng }
import ../rules/demon { Orders }
import ../rules/lattice { Cell, Heading }
import ../rules/particle { Particle }
import ../rules/plan { Plan }
import ./drafting
import ./game { Game }
import ./game_helpers { cell_at, run }
import ./layout { Layout }

test "gaps beside a door can be mended or undone at any tick, and its doorway then empties" {
  set_time_limit(4m)
  var played = Game.new(:icehouse, 1)
  whole = played.layout()
  played.tear_down(lattice.disc(cell_at(15, 11), 1))
  one_gap = played.layout()
  played.tear_down(lattice.disc(cell_at(19, 11), 1))
  is_undone = each(false, true)
  for _ in 0..300 {
    played.tick()
    var mended = copy played
    if is_undone {
      expect mended.return_to(one_gap) and mended.return_to(whole)
    } else {
      mended.build_walls(drafting.line(cell_at(13, 11), cell_at(21, 11)))
    }

    expect mended.layout() == whole and mended.hall.fixtures == played.hall.fixtures

    // A slow particle that's in the doorway takes two ticks to leave it.
    mended.instruct(:maxwell, Orders { rule: :sort, wipes_when_full: true, hours: :not_at_all })
    run(edit mended, 2)
    expect mended.hall.particles.all(one => one.cell != cell_at(17, 11))
  }
}

test "gas in a door that's walled in waits there, until the eraser opens any side of it" {
  var played = Game.new(:divided, 1)
  run(edit played, 40)
  index = played.hall.particles.find_where(one => played.hall.plan.at(one.cell) is :door(_))
    else panic("no gas is in a doorway")
  was = played.hall.particles[index]
  played.build_walls(lattice.ring(was.cell, 1))
  expect played.hall.particles[index] == was

  (gap, before) =
    (lattice.neighbor(was.cell, was.heading.left()) else panic("it's inside"), copy played)
  played.tear_down([gap])
  expect played.hall.particles[index] == Particle { ..was, cell: gap }
  expect played.hall.fixtures == before.hall.fixtures
}

// Only the gas that was where walls now stand has moved, and each of those by one hop.
fn expect_one_step_aside(played: Game, before: Game) {
  expect played.hall.particles.size == 2400
  expect before.hall.particles.count(one => played.hall.plan.at(one.cell) == :wall) > 40
  for index, was in before.hall.particles {
    now = played.hall.particles[index]
    expect now == Particle { ..was, cell: now.cell }
    expect lattice.hops_between(was.cell, now.cell) == Int(played.hall.plan.at(was.cell) == :wall)
  }
}

test "the gas under a long wall steps aside, whichever way the wall is dragged" {
  before = Game.new(:icehouse, 1)
  (from, to) = each((1, 51), (51, 1))
  var played = copy before
  played.build_walls(drafting.line(cell_at(from, 37), cell_at(to, 37)))
  expect_one_step_aside(played, before)
  expect played.hall.particles.all(one => lattice.row_of(one.cell) != 37)
}

test "the gas under two walls that come back side by side steps aside" {
  var played = Game.new(:icehouse, 1)
  for row in [20, 21] {
    played.build_walls(drafting.line(cell_at(51, row), cell_at(23, row)))
  }

  both = played.layout()
  played.tear_down(
    drafting.line(cell_at(51, 20), cell_at(23, 20)).flat_map(cell => lattice.disc(cell, 1))
  )
  run(edit played, 50)
  before = copy played
  expect played.return_to(both) and played.layout() == both
  expect_one_step_aside(played, before)
}

test "walls drive a closed room's gas ahead of them, into the one cell that they leave" {
  var played = Game.new(:bare, 1)
  played.build_walls(drafting.room(:bare, cell_at(10, 10), cell_at(12, 10)))
  room = lattice.disc(cell_at(10, 10), 1)
  expect played.hall.particles.count(one => room.has(one.cell)) == 10

  for row in 9..=11 {
    played.build_walls(drafting.line(cell_at(8, row), cell_at(12, row)))
  }

  expect room.filter(cell => played.hall.plan.at(cell) == :floor) == [cell_at(10, 11)]
  expect played.hall.particles.count(one => one.cell == cell_at(10, 11)) == 10
}

// The gas is chaotic, so one particle that went elsewhere would change this figure.
test "after a long wall, a gap and an undo, the icehouse's swan lasts just 3,064 ticks" {
  set_time_limit(2m)
  var played = Game.new(:icehouse, 1)
  played.build_walls(drafting.line(cell_at(1, 37), cell_at(51, 37)))
  whole = played.layout()
  for column in 14..=20 { played.tear_down(lattice.disc(cell_at(column, 11), 1)) }
  run(edit played, 50)
  expect played.return_to(whole)

  run(edit played, 3050)
  expect played.lasted == 3064 and played.verdict is none
}

// ## A slow model

// The cells that are first reached from this one, over the floor that there was, and are floor in
// the plan that's wanted. There are none for gas that's sealed in.
fn nearest_floor(from: Cell, floor: Plan, wanted: Plan) -> List<Cell> {
  var reached: List<Cell> = [from], newest: List<Cell> = [from]
  while not newest.is_empty() and newest.all(cell => wanted.at(cell) != :floor) {
    beside = newest.flat_map(cell => Heading.all.filter_map(way => lattice.neighbor(cell, way)))
    newest.clear()
    for cell in beside {
      if reached.has(cell) or (floor.at(cell) != :floor and wanted.at(cell) != :floor) { continue }
      reached.push(cell)
      newest.push(cell)
    }
  }

  newest.filter(cell => wanted.at(cell) == :floor)
}

fn expect_least_moves(played: Game, before: Game, wanted: Plan) {
  (floor, built) = (before.hall.plan, played.hall.plan)
  for index, was in before.hall.particles {
    now = played.hall.particles[index]
    is_stuck = built.at(was.cell) is :door(_)
      and [was.heading, was.heading.reversed()].all(way => built.ahead(was.cell, way) != :floor)
    places = if wanted.at(was.cell) == :wall or (is_stuck and floor.at(was.cell) == :floor) {
      nearest_floor(was.cell, floor, wanted)
    } else if is_stuck {
      Heading.all
        .filter_map(way => lattice.neighbor(was.cell, way))
        .filter(cell => built.at(cell) == :floor)
    } else {
      []
    }

    expect now == Particle { ..was, cell: now.cell }
    if not places.is_empty() {
      expect places.has(now.cell)
    } else if wanted.at(was.cell) == :wall {
      expect before.survey.room_of(was.cell)?.cells.has(now.cell) == true
    } else {
      expect now.cell == was.cell
    }
  }

  // A wall stops short only where gas is sealed in.
  for cell in lattice.cells_where(cell => wanted.at(cell) == :wall and built.at(cell) != :wall) {
    expect nearest_floor(cell, floor, wanted).is_empty()
  }

  expect played.hall.fixtures == before.hall.fixtures
}

// A line, the outline of a room or a solid block, near Maxwell's door.
fn stroke(edit dice: Rng) -> List<Cell> {
  from = cell_at(14 + dice.below(7), 8 + dice.below(7))
  match dice.below(3) {
    0 => drafting.line(from, cell_at(11 + dice.below(13), 8 + dice.below(7)))
    1 => lattice.ring(from, 1 + dice.below(3))
    else => lattice.disc(from, 1 + dice.below(4))
  }
}

fn walled(floor: Plan, cells: [Cell]) -> Plan {
  var wanted = copy floor
  for cell in cells.filter(cell => floor.at(cell) == :floor) { wanted.set(cell, :wall) }
  wanted
}

test "walls, the eraser and undos move just the gas that they must, to the nearest floor" (
  seed: Int,
) {
  set_time_limit(4m)
  var dice = random.new(seed), played = Game.new(:icehouse, seed), past = List<Layout>()
  for _ in 0..8 {
    (before, cells) = (copy played, stroke(edit dice))
    if dice.below(5) < 2 and past.pop() is some(earlier) {
      is_sealed_in = before.hall.particles.any(one => {
        earlier.plan.at(one.cell) == :wall
          and nearest_floor(one.cell, before.hall.plan, earlier.plan).is_empty()
      })

      expect played.return_to(earlier) == not is_sealed_in
      if is_sealed_in { return }
      expect_least_moves(played, before, earlier.plan)
    } else if dice.below(2) == 0 {
      past.push(played.layout())
      played.build_walls(cells)
      expect_least_moves(played, before, walled(before.hall.plan, cells))
    } else {
      past.push(played.layout())
      played.tear_down(cells)
      expect_least_moves(played, before, played.hall.plan)
    }

    run(edit played, dice.below(5))
  }
}
