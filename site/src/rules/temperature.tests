test "gas is at zero when a quarter of it is fast" {
  expect of_gas(0, 8) == -25 and of_gas(2, 8) == 0 and of_gas(8, 8) == 75
  expect of_gas(2, 3) == 42
  expect of_gas(0, 0) is none
}

test "gas that's as warm as a surface gains as much from it as it loses" (surface: Degrees) {
  var slowed = 0, quickened = 0
  for luck in 0..luck_range {
    if after_touch(:fast, surface, luck) == :slow { slowed += 1 }
    if after_touch(:slow, surface, luck) == :fast { quickened += 1 }
  }

  percent_fast = surface + 25
  expect percent_fast * Speed.fast.pace * slowed
    == (100 - percent_fast) * Speed.slow.pace * quickened
  expect slowed + quickened > 0
}
