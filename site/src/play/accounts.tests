// Tests of the demons' accounts, in whole games.
import ../rules/demon { Name }
import ./game { Game }
import ./game_helpers { account, by_hand, cell_at, is_in_room, run }

test "the untouched icehouse has these accounts at Day 3, 20:00, and another try has none" {
  set_time_limit(2m)
  var played = Game.new(:icehouse, 1)
  run(edit played, 3100)
  expect played.keepers().map(name => account(played, name))
    == [(1505, 216), (1389, 209), (1440, 180), (1440, 184), (3810, 234)]

  next = played.again(2)
  expect Name.all.all(name => account(next, name) == (0, 0))
}

fn fast_in_hot_room(played: Game) -> Int {
  played.hall.particles.count(one => one.speed == :fast and is_in_room(one, cell_at(40, 11), 6))
}

test "through the night, Brillouin's heat grows by just the fast particles that his room gains" {
  var played = Game.new(:icehouse, 1)
  run(edit played, 800)
  at_dusk = fast_in_hot_room(played)
  expect account(played, :brillouin).1 == 150
  run(edit played, 399)
  expect account(played, :brillouin).1 == 187 and fast_in_hot_room(played) == at_dusk + 37

  before = account(played, :brillouin)
  expect played.wipe(:brillouin)
  played.turn_door(:brillouin)
  expect account(played, :brillouin) == before
  played.tear_down([cell_at(36, 14)])
  run(edit played, 20)
  expect account(played, :brillouin) == before
}

test "a sleeping door counts by the way that it faces, so that its heat can be negative" {
  var played = Game.new(:icehouse, 1)
  played.instruct(:brillouin, by_hand)
  run(edit played, 800)
  for sign in [1, -1] {
    (heat, fast) = (account(played, :brillouin).1, fast_in_hot_room(played))
    run(edit played, 150)
    gained = fast_in_hot_room(played) - fast
    expect gained != 0 and account(played, :brillouin) == (48, heat + sign * gained)
    played.turn_door(:brillouin)
  }

  expect account(played, :brillouin).1 < 0
}
