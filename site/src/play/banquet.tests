import ../rules/demon { Name, Orders }
import ../rules/hours { Hours, Shift }
import ../rules/lattice { Cell }
import ./drafting
import ./game { Game }
import ./game_helpers { cell_at, run }
import ./geometry

test "each star needs just what the terms say" {
  for (setting, swan_left, work_spent, stars) in [
    (Scene.icehouse, 70, 7500, 3),
    (Scene.icehouse, 70, 7501, 2),
    (Scene.icehouse, 69, 0, 1),
    (Scene.icehouse, 1, 20000, 1),
    (Scene.icehouse, 0, 0, 0),
    (Scene.divided, 60, 7500, 3),
    (Scene.divided, 59, 7500, 1),
    (Scene.nested, 69, 0, 1),
    (Scene.bare, 69, 0, 1),
  ] {
    expect judge(setting, swan_left, work_spent).stars == stars
  }
}

fn reading(ticks: Int) -> (Int, Text) { (sky.day_at(ticks), sky.clock_at(ticks)) }

test "the untouched icehouse earns one star at Day 3, 20:00, which a later wipe leaves as it is" {
  set_time_limit(2m)
  var played = Game.new(:icehouse, 1)
  run(edit played, due - 1)
  expect played.verdict is none and reading(played.ticks) == (3, "19:30")

  verdict = Verdict { stars: 1, swan_left: 39, work_spent: 9408 }
  played.tick()
  expect played.verdict == verdict and reading(played.ticks) == (3, "20:00")

  expect played.wipe(:maxwell) and played.hall.fixtures.furnace.spent > 9408
  expect played.verdict == verdict and played.again(2).verdict is none
}

test "a swan that goes after the banquet leaves the verdict as it was" {
  set_time_limit(2m)
  var played = Game.new(:icehouse, 1)
  while not played.is_over() { played.tick() }
  expect reading(played.lasted) == (4, "14:30")
  expect played.verdict?.swan_left == 39 and played.stars_in_reach() == 1
}

test "a swan that goes first misses the banquet" {
  set_time_limit(2m)
  var played = Game.new(:bare, 1)
  expect played.stars_in_reach() == 3
  run(edit played, due + 1)
  expect reading(played.lasted) == (1, "20:30")
  expect played.verdict is none and played.stars_in_reach() == 0
}

test "with every demon on Never, only one star is within reach by the first evening" {
  var played = Game.new(:icehouse, 1)
  for name in Name.all {
    played.instruct(name, Orders { rule: :sort, wipes_when_full: true, hours: :not_at_all })
  }

  run(edit played, 700)
  expect reading(played.ticks) == (1, "20:00") and played.stars_in_reach() == 1
}

// The icehouse, with nothing in it but a small room round the swan that has six doors.
fn small_room() -> Game {
  var played = Game.new(:icehouse, 1)
  played.tear_down(lattice.cells_where(_ => true))
  played.build_walls(drafting.room(:icehouse, played.scene.swan, cell_at(24, 21)))
  for (column, row) in [(17, 14), (23, 18), (23, 24), (17, 28), (12, 24), (12, 18)] {
    played.add_door(geometry.center_of(cell_at(column, row)))
  }

  played
}

test "a small room with six doors earns two stars, and three once its demons rest at night" {
  set_time_limit(4m)
  var built = small_room()
  var played = built.again(1)
  run(edit played, due)
  expect played.verdict == Verdict { stars: 2, swan_left: 100, work_spent: 11376 }

  hours = Hours.daily(Shift { from: 5, until: 20 })
  for name in built.keepers() {
    built.instruct(name, Orders { rule: :sort, wipes_when_full: true, hours })
  }

  var triumphs = 0
  for seed in 1..=4 {
    played = built.again(seed)
    run(edit played, due)
    if played.verdict?.stars == 3 { triumphs += 1 }
  }

  expect triumphs >= 2
}
