// Tests of the demons' hours, in whole games.
import ../rules/demon { Name, Orders }
import ../rules/hours { Hours, Shift }
import ./game { Game }
import ./game_helpers { account, by_furnace, by_hand, cell_at, is_in_room, run }
import ./geometry
import ./sky

fn give_hours(edit played: Game, name: Name, hours: Hours) {
  played.instruct(name, Orders { ..played.hall.fixtures.demon(name).orders(), hours })
}

// Whether each particle is in the icehouse's cold room, and in its hot one.
fn whereabouts(played: Game) -> List<(Bool, Bool)> {
  played.hall.particles.map(
    one => (is_in_room(one, cell_at(17, 21), 10), is_in_room(one, cell_at(40, 11), 6))
  )
}

test "with every demon on Never, nothing passes or is spent, and the swan goes on the second day" {
  set_time_limit(2m)
  var played = Game.new(:icehouse, 1)
  for name in Name.all { give_hours(edit played, name, :not_at_all) }
  at_first = whereabouts(played)
  while not played.is_over() {
    played.tick()
    expect whereabouts(played) == at_first
    if played.ticks == 700 { expect played.hall.fixtures.ice.percent_left() == 63 }
  }

  expect (sky.day_at(played.lasted), sky.clock_at(played.lasted)) == (2, "19:00")
  expect Name.all.all(name => account(played, name) == (0, 0))
  expect played.hall.fixtures.furnace.spent == 0
}

test "a day's demon and a night's change over at 22:00, and at 06:00" {
  var played = Game.new(:icehouse, 1)
  give_hours(edit played, :maxwell, :daily(Shift { from: 6, until: 22 }))
  give_hours(edit played, :szilard, :daily(Shift { from: 22, until: 6 }))
  run(edit played, 799)
  at_dusk = account(played, :maxwell)
  expect at_dusk.0 > 48 and account(played, :szilard) == (0, 0)

  run(edit played, 400)
  at_dawn = account(played, :szilard)
  expect at_dawn.0 > 48 and account(played, :maxwell) == at_dusk

  run(edit played, 50)
  expect account(played, :maxwell).0 > at_dusk.0 and account(played, :szilard) == at_dawn
}

test "the hop that brings the clock to an hour goes by that hour" {
  var played = Game.new(:divided, 1), busy_ticks = List<Int>()
  for name in Name.all {
    give_hours(edit played, name, :daily(Shift { from: 7, until: 8 }))
  }

  for _ in 0..110 {
    before = Name.all.map(name => account(played, name))
    played.tick()
    if Name.all.map(name => account(played, name)) != before { busy_ticks.push(played.ticks) }
  }

  // The clock reads 07:00 from tick 50, and 08:00 from tick 100. Few ticks bring nobody to a door.
  expect (busy_ticks.first(), busy_ticks.last()) == (50, 99) and busy_ticks.size > 40
}

test "a sleeping demon's door can be bolted, wiped by the furnace and moved, and stays bolted" {
  var played = Game.new(:icehouse, 1)
  for name in Name.all { played.instruct(name, by_hand) }
  run(edit played, 300)
  give_hours(edit played, :maxwell, :not_at_all)
  before = copy played.hall.fixtures.demon(:maxwell)

  // A slow particle that's in the doorway takes two ticks to leave it.
  run(edit played, 2)
  for _ in 0..58 {
    played.tick()
    expect played.hall.particles.all(one => one.cell != cell_at(17, 11))
  }

  expect before.is_full() and played.hall.fixtures.demon(:maxwell) == before

  played.instruct(:maxwell, Orders { ..by_furnace, hours: :not_at_all })
  run(edit played, 6)
  expect played.hall.fixtures.demon(:maxwell).tape.is_empty()
  expect played.hall.fixtures.furnace.spent == 48

  played.tear_down([cell_at(17, 11)])
  played.add_door(geometry.center_of(cell_at(40, 5)))
  run(edit played, 60)
  expect played.keepers().has(:maxwell) and account(played, :maxwell) == (48, before.carried)
  expect played.again(2).hall.fixtures.demon(:maxwell).hours == :not_at_all
}
