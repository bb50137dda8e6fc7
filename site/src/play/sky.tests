test "the clock starts at sunrise, and the day changes at midnight" {
  expect [0, 24, 25, 300, 900, 1199, 1200].map(clock_at)
    == ["06:00", "06:00", "06:30", "12:00", "00:00", "05:30", "06:00"]
  expect [0, 899, 900, 1200].map(day_at) == [1, 1, 2, 2]
}

test "the hour is the one that the clock shows" {
  for ticks in 0..2500 {
    expect clock_at(ticks).starts_with(hour_at(ticks).zero_pad(2))
  }
}

test "the sun crosses the floor from left to right, and is gone at night" {
  (left, right) = (vec2(12, 18), vec2(40, 18))
  expect Sky.at(200).sun_on(left) > 0.8 and Sky.at(200).sun_on(right) == 0
  expect Sky.at(600).sun_on(right) > 0.8 and Sky.at(600).sun_on(left) == 0
  expect Sky.at(1000).sun_on(vec2(52, 15)) < 0.001
}

test "each day is hotter than the last, as far as the gas can go" {
  expect [0, 400, 1600, 1_000_000_000].map(ticks => Sky.at(ticks).outdoors()) == [8, 18, 20, 75]
}
