// Follows "A first game" in README.md, which has to change if this does.
import test_tabs { css }
import ./page_helpers {
  clock, duties, keepers, open_hall, press, room_count, run_to, scenes, spot, verdict,
}

with test_tabs

test "the README's first game goes from the bare hall to one star at the banquet" {
  set_time_limit(32m)
  tab = open_hall()
  tab.click("Pause")
  tab.type("Scene", "The bare hall")
  expect clock(tab) == "Day 1, 06:00"

  press(tab, spot(22, 21))
  expect room_count(tab) == 2

  tab.click("Door")
  for (column, row) in [(22, 12), (29, 16), (29, 25), (22, 30), (15, 25), (16, 16)] {
    press(tab, spot(column, row))
  }

  expect tab.is_visible("6 of 8 have doors")
  for name in keepers(tab) {
    expect tab.value("{name}'s rule") == "sort"
    tab.type("{name}'s hours", "Daily")
  }

  run_to(tab, "Day 1, 12:00")
  expect tab.texts(css(".reading")) == ["22°", "−12°"]
  run_to(tab, "Day 1, 18:00")
  expect duties(tab) == List.filled(6, "Bolted")

  run_to(tab, "Day 3, 20:00")
  expect scenes(tab).has("The bare hall ★☆☆")
  expect verdict(tab) == [
    "★☆☆ One star at the banquet",
    "34% of the swan was left, for 5,472 work. Two stars needed 70% of the swan.",
  ]
}
