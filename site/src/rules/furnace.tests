fn demon_after(decisions: Int) -> Demon {
  var keeper = Demon()
  for _ in 0..decisions { _ = keeper.decide(:slow, :inward) }
  keeper
}

test "a wipe turns work into heat, which speeds up slow particles" {
  var furnace = Furnace(), keeper = demon_after(7)
  expect furnace.wipe(edit keeper)
  expect (furnace.work, furnace.heat) == (473, 7)

  expect furnace.touch(:fast) == :fast and furnace.heat == 7
  expect furnace.touch(:slow) == :fast and furnace.touch(:slow) == :fast
  expect furnace.touch(:slow) == :slow and furnace.heat == 1
}

test "a furnace that can't shed its heat runs out of work, however it's wound" {
  var furnace = Furnace()
  for round in 0..11 {
    var keeper = demon_after(48)
    expect furnace.wind(200) == 0
    expect furnace.wipe(edit keeper) == (round < 10)
  }

  _ = furnace.touch(:slow)
  expect furnace.wind(200) == 3
}
