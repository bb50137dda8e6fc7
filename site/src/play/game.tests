import ./game_helpers { by_hand }

test "the time that's earned moves on just when the clock's reading does, until the swan goes" {
  var played = Game.new(:bare, 1), expected = 0
  for tick in 1..=1000 {
    was_standing = not played.is_over()
    played.tick()
    if was_standing and (played.is_over() or sky.clock_at(tick) != sky.clock_at(tick - 1)) {
      expected = tick
    }

    expect played.earned() == expected
  }

  expect played.is_over() and expected % 25 != 0
}

test "wipes by hand count toward the work that's spent, and can put the third star out of reach" {
  var played = Game.new(:divided, 1)
  for name in Name.all { played.instruct(name, by_hand) }
  while played.hall.fixtures.furnace.spent <= 7500 {
    expect played.stars_in_reach() == 3
    played.tick()
    _ = played.wipe(Name.all[played.ticks % 8])
  }

  expect played.stars_in_reach() == 2 and played.verdict is none
}
