test "gas that's as warm as a surface gains as much from it as it loses" (surface: Degrees) {
  var slowed = 0, quickened = 0
  for luck in 0..luck_range {
    if after_touch(:fast, surface, luck) == :slow { slowed += 1 }
    if after_touch(:slow, surface, luck) == :fast { quickened += 1 }
  }

  percent_fast = surface + 25
  expect percent_fast * Speed.fast.pace * slowed
    == (100 - percent_fast) * Speed.slow.pace * quickened
  expect slowed + quickened > 0
}
