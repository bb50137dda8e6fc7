// Tests of the banquet, as the page shows it.
import test_tabs { BrowserTab, css, open_tab }
import ./looking { clock, let_pass, open_hall, point_at, run_to, spot }

with test_tabs

fn standings(tab: BrowserTab) -> List<Text> { tab.texts(css(".banquet small")) }

fn verdict(tab: BrowserTab) -> List<Text> { tab.texts(css(".verdict :is(p, small)")) }

test "the terms show from the start, and Maxwell's box has its own" {
  tab = open_tab("/")
  for (setting, wanted) in [
    ("The icehouse", 70), ("Maxwell's box", 60), ("Rooms in rooms", 70), ("The bare hall", 70),
  ] {
    tab.type("Scene", setting)
    expect tab.texts(css(".banquet :is(h2, p)")) == [
      "Banquet on Day 3, 20:00",
      "0 work spent",
      "The swan is standing",
      "At least {wanted}% of it is left",
      "And at most 7,500 work spent",
    ]
    expect standings(tab) == ["within reach", "within reach", "within reach"]
  }
}

test "the untouched icehouse gets its verdict at the banquet, even when hurried, and plays on" {
  set_time_limit(32m)
  tab = open_hall()
  run_to(tab, "Day 3, 19:30")
  expect verdict(tab).is_empty()
  expect standings(tab) == ["within reach", "out of reach", "out of reach"]

  run_to(tab, "Day 3, 20:00")
  one_star: List<Text> = [
    "★☆☆ One star at the banquet",
    "39% of the swan was left, for 9,408 work. Two stars needed 70% of the swan.",
  ]
  expect verdict(tab) == one_star and standings(tab) == ["earned", "missed", "missed"]

  tab.click("Wipe Maxwell's tape")
  run_to(tab, "Day 3, 21:00")
  spent = tab.texts(css(".spent"))[0]
  expect spent.ends_with("work spent (9,408 by then)") and not spent.starts_with("9,408")
  tab.click("Candle")
  point_at(tab, spot(17, 21))
  tab.pointer_down()
  tab.press("p")
  let_pass(tab, 8s)
  tab.pointer_up()
  expect tab.count(css(".ending")) == 1 and tab.count(css(".ending small")) == 0
  expect verdict(tab) == one_star and standings(tab) == ["earned", "missed", "missed"]

  // The verdict's button is the next stop after the hall.
  dismissed_at = clock(tab)
  tab.press_in(css("canvas"), "tab")
  tab.press("enter")
  let_pass(tab, 3s)
  expect verdict(tab).is_empty() and clock(tab) != dismissed_at

  tab.click("Carve another")
  expect verdict(tab).is_empty() and standings(tab).all(standing => standing == "within reach")
}

test "with every demon on Never, the accounts stay blank, and one star is left by the evening" {
  set_time_limit(16m)
  tab = open_hall()
  for name in tab.texts(css(".roster b")) { tab.type("{name}'s hours", "Never") }
  tab.reload()
  run_to(tab, "Day 1, 20:00")
  expect standings(tab) == ["within reach", "out of reach", "out of reach"]
  expect tab.texts(css(".account")) == List.filled(5, "0 squares used · 0 heat out")
  expect tab.texts(css(".spent")) == ["0 work spent"]
    and tab.count(css(".tape :is(.hot, .cold)")) == 0
}
