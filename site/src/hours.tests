// Tests of the demons' hours, as the page sets, shows and keeps them.
import json
import shading { vec2 }
import test_tabs { BrowserTab, css, open_tab }
import ./page_helpers {
  accounts, best_time, clock, color_at, duties, is_green, is_red, is_steel, keepers, let_pass,
  open_hall, press, room_count, run_to, set_shift, spot, take_picture, tape_colors,
}
import ./play/game_helpers { cell_at }
import ./play/layout
import ./rules/lattice

with test_tabs

fn shift(tab: BrowserTab, name: Str) -> List<Text> {
  ["{name}'s hours", "{name} works from", "{name} works until"].map(list => tab.value(list))
}

test "a change of hours shows at once, and leaves the other orders and the other demons alone" {
  tab = open_tab("/")
  tab.click("Pause")
  tab.type("Szilárd's rule", "Only fast out")
  tab.type("Szilárd's hours", "Never")
  expect duties(tab) == ["Working", "Bolted", "Working", "Working", "Working"]
  expect tab.value("Szilárd's rule") == "vent" and tab.count(css(".timetable select")) == 5

  tab.type("Szilárd's hours", "Daily")
  expect shift(tab, "Szilárd") == ["daily", "6", "18"] and duties(tab)[1] == "Working"
  tab.type("Szilárd works from", "07:00")
  tab.type("Szilárd's rule", "Only slow in")
  tab.click("Wipe Szilárd's tape whenever it's full")
  expect shift(tab, "Szilárd") == ["daily", "7", "18"] and duties(tab)[1] == "Bolted"

  tab.type("Szilárd's hours", "Always")
  expect duties(tab).all(duty => duty == "Working")
}

test "Maxwell works by day and Szilárd by night, and a bolted door's account stands still" {
  set_time_limit(16m)
  tab = open_hall()
  tab.click("Pause")
  set_shift(tab, "Maxwell", "06:00", "22:00")
  set_shift(tab, "Szilárd", "22:00", "06:00")
  bolted = css(".bolted b")
  expect clock(tab) == "Day 1, 06:00" and tab.texts(bolted) == ["Szilárd"]
  run_to(tab, "Day 1, 21:30")
  expect tab.texts(bolted) == ["Szilárd"]

  run_to(tab, "Day 1, 22:00")
  at_dusk = accounts(tab)[0]
  expect tab.texts(bolted) == ["Maxwell"]
  run_to(tab, "Day 2, 05:30")
  expect tab.texts(bolted) == ["Maxwell"] and accounts(tab)[0] == at_dusk

  run_to(tab, "Day 2, 06:00")
  expect tab.texts(bolted) == ["Szilárd"]
}

test "the keyboard sets hours, and steps over the hour that the other end has" {
  tab = open_tab("/")
  tab.press_in("Maxwell's hours", "down")
  expect duties(tab)[0] == "Bolted"
  tab.press("down")
  tab.press("tab")
  for _ in 0..3 { tab.press("down") }
  tab.press("tab")
  for _ in 0..8 { tab.press("up") }
  expect shift(tab, "Maxwell") == ["daily", "9", "10"]
  expect tab.texts(css("option[disabled]")) == ["10:00", "09:00"]

  tab.press("up")
  expect shift(tab, "Maxwell") == ["daily", "9", "8"]

  // A digit is a shortcut here too, and doesn't choose an hour.
  tab.press("2")
  expect tab.texts(css("[aria-label=Tools] [aria-pressed=true]")) == ["Wall"]
  expect shift(tab, "Maxwell") == ["daily", "9", "8"]
}

test "a bolted demon keeps its full tape until the furnace wipes it, and its hours when it's moved" {
  set_time_limit(8m)
  tab = open_hall()
  (when_full, squares) =
    ("Wipe Maxwell's tape whenever it's full", css(".bolted .tape :is(.hot, .cold)"))
  tab.click(when_full)
  let_pass(tab, 12s)
  expect duties(tab)[0] == "Asleep"
  tab.type("Maxwell's hours", "Never")
  account = accounts(tab)[0]
  let_pass(tab, 6s)
  expect duties(tab)[0] == "Bolted" and tab.count(squares) == 48

  tab.click(when_full)
  let_pass(tab, 4s)
  expect duties(tab)[0] == "Bolted" and tab.count(squares) == 0

  tab.click("Erase")
  press(tab, spot(17, 11))
  expect tab.count(css(".bolted")) == 0
  tab.click("Door")
  press(tab, spot(40, 5))
  expect tab.texts(css(".bolted b")) == ["Maxwell"] and accounts(tab)[0] == account
  expect account.starts_with("48 squares used")
}

test "a bolted door has a padlock, and no arrows and no demon, even while the game is paused" {
  set_time_limit(8m)
  tab = open_hall()
  tab.click("Pause")
  door = spot(17, 11)
  for (choice, is_bolted) in [("Never", true), ("Always", false)] {
    tab.type("Maxwell's hours", choice)
    take_picture(tab)
    for on_padlock in [vec2(-0.45, 0.4), vec2(0.45, 0.4), vec2(0, -1.04)] {
      expect is_steel(color_at(tab, door + on_padlock)) == is_bolted
    }

    expect is_red(color_at(tab, door + vec2(0, -1.1))) != is_bolted
    expect tape_colors(tab, door).any(is_green) != is_bolted
  }
}

test "hours outlast a reload, and make starting over ask" {
  tab = open_tab("/")
  set_shift(tab, "Maxwell", "22:00", "05:00")
  tab.type("Bennett's hours", "Never")
  tab.reload()
  expect shift(tab, "Maxwell") == ["daily", "22", "5"]
  expect tab.texts(css(".bolted b")) == ["Maxwell", "Bennett"]

  tab.click("Start over")
  tab.click("Yes, start over")
  expect tab.value("Maxwell's hours") == "always" and tab.count(css(".bolted")) == 0
}

test "a layout that was saved without hours opens whole, with Always, and so does its best time" {
  set_time_limit(8m)
  var saved = layout.own(:icehouse)
  for cell in lattice.ring(cell_at(8, 36), 3) { saved.plan.set(cell, :wall) }
  plain = `,{"rule":"sort","wipes_when_full":true}`
  orders = `[{"rule":"vent","wipes_when_full":false}` + plain.repeat(7) + "]"
  tab = open_hall()
  tab.store(:local, "layout/icehouse", "\{\"plan\":{json.encode(saved.plan)},\"orders\":{orders}}")
  tab.store(:local, "records", `{"ticks":{"icehouse":4025}}`)
  tab.reload()
  expect room_count(tab) == 4 and tab.value("Maxwell's rule") == "vent"
  expect tab.count(css(".roster [aria-pressed=true]")) == 4
  expect keepers(tab).all(name => tab.value("{name}'s hours") == "always")
  expect best_time(tab) == ["Your best here: Day 4, 14:30"]
}

test "the bare hall keeps a door's hours, and opens with its own layout if they're impossible" {
  set_time_limit(8m)
  tab = open_hall()
  tab.type("Scene", "The bare hall")
  press(tab, spot(22, 21))
  tab.click("Door")
  press(tab, spot(22, 12))
  set_shift(tab, "Maxwell", "22:00", "06:00")
  tab.reload()
  expect shift(tab, "Maxwell") == ["daily", "22", "6"]

  text = tab.stored(:local, "layout/bare") else panic("nothing was saved")
  tab.store(:local, "layout/bare", text.replace(`"from":22`, `"from":25`))
  tab.reload()
  expect tab.is_visible("0 of 8 have doors") and room_count(tab) == 1
}
