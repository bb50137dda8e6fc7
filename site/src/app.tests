// Tests of the page as a whole. Each of its other subjects has a test file beside this one.
import test_tabs { css, open_tab }
import ./page/wording
import ./page_helpers { accounts, clock, let_pass, open_hall }
import ./play/game { Game }
import ./play/game_helpers { run }

with test_tabs

test "a browser with no GPU is told so" {
  expect open_tab("/").is_visible("This page needs WebGPU.")
}

test "the page shows the same readings as a game that's played without it" {
  set_time_limit(32m)
  tab = open_hall()
  let_pass(tab, 40s)
  tab.click("Pause")

  // The first tick comes at once, and 402 more in the 40.25 seconds after it.
  var twin = Game.new(:icehouse, 1)
  run(edit twin, 403)

  (inside, fixtures) = (twin.hall, twin.hall.fixtures)
  expect tab.texts(css(".books p")) == [
    "2,400 particles · {fixtures.furnace.spent.with_commas()} squares wiped",
    "Energy {inside.energy().with_commas()} = {inside.opening_energy.with_commas()} at first + {inside.gained.with_commas()} from outside",
  ]
  expect tab.texts(css("dd"))
    == ["{fixtures.ice.percent_left()}%", wording.degrees(fixtures.ice.degrees()), "18°"]
  expect tab.texts(css("h2 small span"))
    == ["{fixtures.furnace.work} work", "{fixtures.furnace.heat} heat"]
  expect tab.texts(css(".reading"))
    == twin.survey.readings().map(reading => wording.room_temperature(reading.degrees))
  expect clock(tab) == "Day 1, 14:00"

  expect tab.texts(css(".spent")) == ["{fixtures.furnace.spent.with_commas()} work spent"]
  expect accounts(tab) == twin.keepers().map(name => {
    keeper = fixtures.demon(name)
    "{keeper.decisions} squares used · {keeper.carried} heat out"
  })

  tape = twin.keepers().flat_map(name => fixtures.demon(name).tape)
  expect tab.count(css(".tape .hot")) == tape.count(square => square.speed == :fast)
  expect tab.count(css(".tape .refused")) == tape.count(square => not square.was_admitted)
}

test "time can be paused and hurried, and goes on after the GPU is lost" {
  set_time_limit(8m)
  tab = open_hall()
  tab.click("Pause")
  let_pass(tab, 6s)
  expect clock(tab) == "Day 1, 06:00"

  tab.click("Pause")
  tab.click("Hurry")
  let_pass(tab, 5s)
  expect clock(tab) == "Day 1, 10:00"

  tab.click("Hurry")
  tab.lose_gpu(1s)
  let_pass(tab, 5s)
  expect clock(tab) == "Day 1, 10:30"
}

test "random presses of the controls never break the page" {
  set_time_limit(8m)
  open_hall().run_random_steps(60)
}
