import ../../rules/demon { Square }
import ../game_helpers { by_furnace, by_hand, cell_at, run }

test "the icehouse keeps its swan through the first day, and its books balance" {
  var played = Game.new(:icehouse, 1)
  run(edit played, 1200)
  expect played.hall.fixtures.ice.percent_left() > 80 and played.lasted == 1200
  expect played.hall.particles.size == 2400
  expect played.hall.energy() == played.hall.opening_energy + played.hall.gained
}

test "with no walls, the swan melts on the first day" {
  var played = Game.new(:icehouse, 1)
  played.tear_down(lattice.ring(played.scene.swan, 10))
  run(edit played, 1000)
  expect played.hall.fixtures.ice.is_gone() and 300 < played.lasted < 1000
}

test "the doors that a scene comes with keep more of the swan than plain walls would" {
  set_time_limit(2m)
  var guarded = Game.new(each(Scene.icehouse, Scene.divided, Scene.nested), 1)
  var sealed = guarded.again(1)
  sites = sealed.hall.plan.doors().map(((cell, _)) => cell)
  sealed.tear_down(sites)
  sealed.build_walls(sites)
  run(edit guarded, 2000)
  run(edit sealed, 2000)
  expect guarded.hall.fixtures.ice.percent_left() > sealed.hall.fixtures.ice.percent_left() + 25
}

test "a room's reading follows its gas" {
  var played = Game.new(:bare, 1)
  middle = cell_at(8, 8)
  played.build_walls(lattice.ring(middle, 3))
  played.candle = geometry.center_of(middle)
  run(edit played, 150)
  expect played.survey.readings().has(survey.Reading { at: middle, degrees: 75 })
}

// A number that changes with any particle's place, heading or speed.
fn fingerprint(played: Game) -> Int {
  var print = 0
  for one in played.hall.particles {
    print = (print * 31 + one.cell * 12 + Int(one.heading) * 2 + Int(one.speed)) % 1_000_000_007
  }

  print
}

test "each scene's first game has just this gas, ice and work after 1,300 untouched ticks" {
  set_time_limit(2m)
  (setting, expected) = each(
    (Scene.icehouse, (918213543, 71, 3600)),
    (Scene.divided, (85125492, 48, 4752)),
    (Scene.nested, (702259117, 78, 3360)),
    (Scene.bare, (93282115, 600, 0)),
  )
  var played = Game.new(setting, 1)
  run(edit played, 1300)
  fixtures = played.hall.fixtures
  expect (fingerprint(played), fixtures.ice.melted, fixtures.furnace.spent) == expected
}

test "a swan that goes in the banquet's own tick misses it, and one that goes a tick later doesn't" {
  var played = Game { ..Game.new(:icehouse, 1), ticks: 3099, lasted: 3099 }

  // A candle brings four quanta in a tick, and the cold gas takes a little of that away again.
  (left, lasted, stars) = each((4, 3100, 0), (6, 3101, 1))
  while played.hall.fixtures.ice.melted < 600 - left { played.hall.warm_ice() }
  played.candle = geometry.center_of(played.scene.swan)
  run(edit played, 3)
  expect played.is_over() and played.lasted == lasted
  expect (played.verdict is none) == (stars == 0) and played.stars_in_reach() == stars
}

// ## Tapes and the furnace

// Whose door a particle came to in a tick, going only by where it was and how it ended up.
fn keeper_met(floor: Plan, was: Particle, now: Particle) -> Name? {
  if was.is_midway { return none }
  heading = if now.cell == was.cell { now.heading.reversed() } else { now.heading }
  ahead = try lattice.neighbor(was.cell, heading)
  :door(door) = floor.at(ahead) else return none
  if floor.at(was.cell) == :floor and floor.ahead(ahead, heading) == :floor {
    door.keeper
  } else {
    none
  }
}

test "a whole tick adds to each tape just what came to that door" {
  var played = Game.new(each(Scene.icehouse, Scene.divided), 1)
  for _ in 0..150 {
    before = copy played.hall
    played.tick()
    var tapes = Name.all.map(name => {
      was = before.fixtures.demon(name)
      if played.hall.fixtures.demon(name).wiped == was.wiped { was.tape } else { List<Square>() }
    })

    for index, was in before.particles {
      now = played.hall.particles[index]
      edit tape = tapes[Int(keeper_met(before.plan, was, now) else continue)]
      if tape.size < 48 {
        tape.push(Square { speed: now.speed, was_admitted: now.cell != was.cell })
      }
    }

    expect Name.all.map(name => played.hall.fixtures.demon(name).tape) == tapes
  }

  expect played.hall.fixtures.furnace.spent > 0
}

test "the furnace wipes only the tapes that it's asked to" {
  var played = Game.new(:icehouse, 1)
  played.hall.instruct(:maxwell, by_hand)
  run(edit played, 300)
  expect played.hall.fixtures.demon(:maxwell).decisions == 48
  expect played.hall.fixtures.demon(:szilard).decisions > 96
}

test "the furnace wipes one tape in six ticks, and gets round to every demon" {
  var played = Game.new(:divided, 1)
  for tick in 1..=600 {
    before = played.hall.fixtures.furnace.spent
    played.tick()
    wiped = played.hall.fixtures.furnace.spent - before
    expect wiped == 0 or (wiped == 48 and tick % 6 == 0)
  }

  share = played.hall.fixtures.furnace.spent / 8
  expect Name.all.all(name => played.hall.fixtures.demon(name).wiped > share / 3)
}

test "when every tape is waiting, any of them may be wiped next" {
  var played = Game.new(:divided, 1)
  for name in Name.all { played.instruct(name, by_hand) }
  run(edit played, 300)
  for name in Name.all { played.instruct(name, by_furnace) }

  var chosen = Set<Name>()
  for seed in 0..80 {
    var trial = Game { ..played, dice: random.new(seed) }
    trial.wipe_a_full_tape()
    awake = Name.all.filter(name => not trial.hall.fixtures.demon(name).is_full())
    expect awake.size == 1
    chosen.add(awake[0])
  }

  expect chosen.size == 8
}

test "a full tape waits for its demon to have a door again, and is then wiped for 48 work" {
  var played = Game.new(:icehouse, 1)
  for name in Name.all { played.instruct(name, by_hand) }
  run(edit played, 300)
  tape = copy played.hall.fixtures.demon(:maxwell).tape
  played.instruct(:maxwell, by_furnace)
  played.tear_down([cell_at(17, 11)])
  run(edit played, 60)
  expect tape.size == 48 and played.hall.fixtures.demon(:maxwell).tape == tape
  expect played.hall.fixtures.furnace.spent == 0

  played.add_door(geometry.center_of(cell_at(20, 11)))
  expect played.keepers().has(:maxwell) and played.hall.fixtures.demon(:maxwell).is_full()
  run(edit played, 6)
  expect played.hall.fixtures.demon(:maxwell).wiped == 48
  expect played.hall.fixtures.furnace.spent == 48
}
