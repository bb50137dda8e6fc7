// Tests of the banquet, as the page shows it.
import test_tabs { BrowserTab, css, open_tab }
import ./page_helpers {
  accounts, best_time, clock, keepers, let_pass, melt_swan, open_hall, run_to, scenes, verdict,
}
import ./play/scene { Scene }

with test_tabs

fn standings(tab: BrowserTab) -> List<Text> { tab.texts(css(".banquet small")) }

const starless: List<Text> = ["The icehouse", "Maxwell's box", "Rooms in rooms", "The bare hall"]

test "the terms show from the start, and Maxwell's box has its own" {
  tab = open_tab("/")
  for (setting, wanted) in [
    ("The icehouse", 70), ("Maxwell's box", 60), ("Rooms in rooms", 70), ("The bare hall", 70),
  ] {
    tab.type("Scene", setting)
    expect tab.texts(css(".banquet :is(h2, p)")) == [
      "Banquet on Day 3, 20:00",
      "0 work spent",
      "The swan is standing",
      "At least {wanted}% of it is left",
      "And at most 7,500 work spent",
    ]
    expect standings(tab) == ["within reach", "within reach", "within reach"]
  }
}

test "the untouched icehouse gets its verdict at the banquet, even when hurried, and plays on" {
  set_time_limit(32m)
  tab = open_hall()
  run_to(tab, "Day 3, 19:30")
  expect verdict(tab).is_empty() and scenes(tab) == starless
  expect standings(tab) == ["within reach", "out of reach", "out of reach"]

  run_to(tab, "Day 3, 20:00")
  one_star: List<Text> = [
    "★☆☆ One star at the banquet",
    "39% of the swan was left, for 9,408 work. Two stars needed 70% of the swan.",
  ]
  expect verdict(tab) == one_star and standings(tab) == ["earned", "missed", "missed"]

  // Another tab would write this if it hadn't yet heard of the star, and this one mends it.
  tab.store(:local, "stars/icehouse", `{"stars":0}`)
  expect tab.stored(:local, "stars/icehouse") == `{"stars":1}`

  tab.click("Wipe Maxwell's tape")
  run_to(tab, "Day 3, 21:00")
  spent = tab.texts(css(".spent"))[0]
  expect spent.ends_with("work spent (9,408 by then)") and not spent.starts_with("9,408")
  tab.press("p")
  melt_swan(tab, :icehouse)
  expect tab.count(css(".ending")) == 1 and tab.count(css(".ending small")) == 0
  expect verdict(tab) == one_star and standings(tab) == ["earned", "missed", "missed"]

  // The verdict's button is the next stop after the hall.
  dismissed_at = clock(tab)
  tab.press_in(css("canvas"), "tab")
  tab.press("enter")
  let_pass(tab, 3s)
  expect verdict(tab).is_empty() and clock(tab) != dismissed_at

  tab.click("Carve another")
  expect verdict(tab).is_empty() and standings(tab).all(standing => standing == "within reach")

  tab.type("Maxwell's hours", "Never")
  tab.click("Start over")
  tab.click("Yes, start over")
  tab.reload()
  expect scenes(tab) == ["The icehouse ★☆☆", "Maxwell's box", "Rooms in rooms", "The bare hall"]
}

test "a star is saved and shown under the scene that earned it, and no other" {
  set_time_limit(32m)
  (setting, figures) = each(
    (Scene.divided, "54% of the swan was left, for 11,040 work. Two stars needed 60% of the swan."),
    (Scene.nested, "27% of the swan was left, for 8,064 work. Two stars needed 70% of the swan."),
  )
  tab = open_hall()
  tab.type("Scene", setting.title)
  tab.reload()
  run_to(tab, "Day 3, 20:00")
  expect verdict(tab) == ["★☆☆ One star at the banquet", figures]

  tab.reload()
  expect scenes(tab).filter(title => not starless.has(title)) == ["{setting.title} ★☆☆"]
  expect tab.stored_keys(:local) == ["records", "scene", "stars/{setting.name}"]
}

test "with every demon on Never, the accounts stay blank, and one star is left by the evening" {
  set_time_limit(16m)
  tab = open_hall()
  for name in keepers(tab) { tab.type("{name}'s hours", "Never") }
  tab.reload()
  run_to(tab, "Day 1, 20:00")
  expect standings(tab) == ["within reach", "out of reach", "out of reach"]
  expect accounts(tab) == List.filled(5, "0 squares used · 0 heat out")
  expect tab.texts(css(".spent")) == ["0 work spent"]
    and tab.count(css(".tape :is(.hot, .cold)")) == 0
}

test "a game that earns one star leaves the three that another tab has saved, even unheard" {
  set_time_limit(32m)
  tab = open_hall()
  run_to(tab, "Day 3, 19:30")
  tab.store(:local, "stars/icehouse", `{"stars":3}`, is_heard: false)
  run_to(tab, "Day 3, 20:00")
  expect verdict(tab)[0] == "★☆☆ One star at the banquet"
  expect tab.stored(:local, "stars/icehouse") == `{"stars":3}`
    and scenes(tab)[0] == "The icehouse ★★★"

  tab.resize(390, 800)
  expect not tab.overflows_horizontally(css("html"))
  tab.tap("Dismiss")
  expect verdict(tab).is_empty()
}

test "each scene shows its own stars, and a best time alone earns none" {
  tab = open_tab("/")
  tab.store(:local, "records", `{"ticks":{"icehouse":4025}}`)
  tab.reload()
  expect scenes(tab) == starless

  for (name, stars) in [("divided", 1), ("nested", 2), ("bare", 3)] {
    tab.store(:local, "stars/{name}", "\{\"stars\":{stars}}")
  }

  expect scenes(tab)
    == ["The icehouse", "Maxwell's box ★☆☆", "Rooms in rooms ★★☆", "The bare hall ★★★"]
}

test "saved stars that are unreadable or impossible count as none, and nothing else is lost" {
  tab = open_tab("/")
  tab.type("Maxwell's hours", "Never")
  tab.store(:local, "records", `{"ticks":{"icehouse":4025}}`)
  tab.store(:local, "stars/bare", `{"stars":2}`)
  tab.store(
    :local,
    "stars/icehouse",
    each(`{"stars":7}`, `{"stars":4}`, `{"stars":-1}`, `{"stars":1.5}`, `{"sta`, "7"),
  )
  tab.reload()
  expect scenes(tab) == ["The icehouse", "Maxwell's box", "Rooms in rooms", "The bare hall ★★☆"]
  expect tab.value("Maxwell's hours") == "not_at_all"
  expect best_time(tab) == ["Your best here: Day 4, 14:30"]
}
