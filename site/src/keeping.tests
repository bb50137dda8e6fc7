// Tests of what the browser keeps: the best times, and what the player has built.
import json
import shading { vec2 }
import test_tabs { BrowserTab, css, open_tab, role, wait }
import ./page/wording
import ./page_helpers {
  best_time, clock, color_at, drag, is_brass, is_ice, keepers, let_pass, melt_swan, open_hall,
  place_of, point_at, press, room_count, run_to, saved_layout, scenes, spot, take_picture,
}
import ./play/game { Game }
import ./play/game_helpers { cell_at }
import ./play/layout
import ./play/scene { Scene }
import ./rules/demon { Orders, Rule }
import ./rules/lattice { Cell }
import ./rules/plan { Door, Tile }

with test_tabs

// ## Best times

test "a standing swan sets a best time, which a shorter game leaves as it was" {
  set_time_limit(8m)
  tab = open_hall()
  run_to(tab, "Day 1, 12:00")
  tab.click("Start over")
  expect clock(tab) == "Day 1, 06:00" and best_time(tab) == ["Your best here: Day 1, 12:00"]

  run_to(tab, "Day 1, 09:00")
  tab.reload()
  expect best_time(tab) == ["Your best here: Day 1, 12:00"]

  run_to(tab, "Day 1, 14:00")
  tab.reload()
  expect best_time(tab) == ["Your best here: Day 1, 14:00"]

  tab.click("Pause")
  tab.type("Scene", "The bare hall")
  wait(3s)
  expect best_time(tab).is_empty() and tab.stored(:local, "records") == `{"ticks":{"icehouse":400}}`
}

test "there's no best until the clock moves on, and then it follows each reading" {
  set_time_limit(8m)
  tab = open_hall()
  tab.set_frame_rate(4)
  for _ in 0..24 {
    wait(250ms)
    reading = clock(tab)
    expect best_time(tab)
      == if reading == "Day 1, 06:00" { [] } else { ["Your best here: {reading}"] }
  }

  expect clock(tab) == "Day 1, 07:00"
}

test "two tabs that play at once each keep their scene's best, and mend a save that's lost" {
  set_time_limit(8m)
  (first, second) = (open_hall(), open_hall())
  second.type("Scene", "The bare hall")
  for tab in [first, second] { tab.set_frame_rate(4) }
  wait(6s)
  for tab in [first, second] { tab.click("Pause") }
  expect first.stored(:local, "records") == `{"ticks":{"icehouse":50,"bare":50}}`

  // The second tab would write this if it hadn't yet heard of the first's latest time.
  first.store(:local, "records", `{"ticks":{"icehouse":25,"bare":50}}`)
  expect first.stored(:local, "records") == `{"ticks":{"icehouse":50,"bare":50}}`
}

test "a swan in the bare hall melts to a puddle, and its best time outlasts a reload" {
  set_time_limit(8m)
  tab = open_hall()
  tab.type("Scene", "The bare hall")
  expect tab.is_visible("Draw a room round the swan, and then put doors in its wall.")
  expect tab.count(css(".best-time, .ending")) == 0

  var twin = Game.new(:bare, 2)
  while not twin.is_over() { twin.tick() }
  tab.click("Hurry")
  let_pass(tab, 100ms * (twin.lasted / 4 + 20))
  tab.click("Pause")
  take_picture(tab)
  puddle = color_at(tab, spot(22, 21) + vec2(-1.6, 1.7))
  expect not is_ice(puddle) and puddle.b > 90
  expect tab.is_visible("The swan lasted until {wording.time(twin.lasted)}.")
  expect tab.texts(css("dd"))[..2] == ["0%", "gone"]
  expect tab.is_visible("It missed the banquet, and earns no star.")
  expect tab.count(css(".banquet .lost")) == 3 and tab.count(css(".verdict")) == 0

  tab.click("Carve another")
  take_picture(tab)
  expect is_ice(color_at(tab, spot(22, 21) + vec2(-1.6, 1.7))) and tab.count(css(".ending")) == 0

  tab.reload()
  expect tab.is_visible("Your best here: {wording.time(twin.lasted)}")
  expect tab.stored(:local, "records") == "\{\"ticks\":\{\"bare\":{twin.lasted}}}"
  tab.type("Scene", "The icehouse")
  expect tab.count(css(".best-time")) == 0
}

fn time_of_ending(tab: BrowserTab) -> Text {
  words = tab.texts(css(".ending p")).join("")
  (words.strip_prefix("The swan lasted until ") else panic("the swan hasn't gone")).replace(".", "")
}

test "a worse time leaves the best as it was, and a better one replaces only its own scene's" {
  set_time_limit(8m)
  tab = open_hall()

  // These come as another tab's would.
  tab.store(:local, "records", `{"ticks":{"icehouse":1500,"bare":25}}`)
  melt_swan(tab, :icehouse)
  expect time_of_ending(tab).starts_with("Day 1, 09:")
  expect best_time(tab) == ["Your best here: Day 2, 12:00"]

  tab.type("Scene", "The bare hall")
  expect best_time(tab) == ["Your best here: Day 1, 06:30"]
  melt_swan(tab, :bare)
  ended = time_of_ending(tab)
  expect ended.starts_with("Day 1, 09:")
  expect best_time(tab) == ["Your best here: {ended}"]

  tab.reload()
  tab.type("Scene", "The icehouse")
  expect best_time(tab) == ["Your best here: Day 2, 12:00"]
}

test "a saved time is shown, however large it is" {
  tab = open_tab("/")
  tab.store(:local, "records", `{"ticks":{"icehouse":9223372036854775807}}`)
  expect best_time(tab) == ["Your best here: Day 7686143364045647, 18:00"]
}

// ## Layouts

const maxwell_wipes = "Wipe Maxwell's tape whenever it's full"

fn build_in_icehouse(tab: BrowserTab) {
  tab.click("Pause")
  expect room_count(tab) == 3
  drag(tab, spot(8, 36), spot(11, 36))
  expect room_count(tab) == 4
  tab.type("Maxwell's rule", "Only fast out")
  tab.click(maxwell_wipes)
  tab.click("Turn Szilárd's door around")
}

fn expect_built_icehouse(tab: BrowserTab) {
  expect tab.value("Scene") == "icehouse" and room_count(tab) == 4
  expect tab.value("Maxwell's rule") == "vent"
  expect tab.attribute(maxwell_wipes, "aria-pressed") == "false"

  // Szilárd's name stands on the outer side of his door, which is now the upper one.
  expect place_of(tab, css(".name", text: "Szilárd")).y < spot(25, 26).y
}

fn build_in_bare_hall(tab: BrowserTab) {
  tab.type("Scene", "The bare hall")
  expect room_count(tab) == 1 and tab.is_visible("0 of 8 have doors")
  press(tab, spot(22, 21))
  tab.click("Door")
  press(tab, spot(22, 12))
  expect_built_bare_hall(tab)
}

fn expect_built_bare_hall(tab: BrowserTab) {
  expect tab.value("Scene") == "bare" and room_count(tab) == 2
  expect keepers(tab) == ["Maxwell"] and tab.value("Maxwell's rule") == "sort"
}

test "each scene's building outlasts a reload, and a look at another scene" {
  set_time_limit(8m)
  tab = open_hall()
  wait(3s)
  expect place_of(tab, css(".name", text: "Szilárd")).y > spot(25, 26).y
  build_in_icehouse(tab)
  tab.reload()
  expect_built_icehouse(tab)
  expect clock(tab) == "Day 1, 06:00" and tab.texts(css("dd"))[0] == "100%"
  expect tab.is_visible("2,400 particles · 0 squares wiped")
  take_picture(tab)
  expect is_brass(color_at(tab, spot(11, 36)))

  build_in_bare_hall(tab)
  tab.type("Scene", "The icehouse")
  expect_built_icehouse(tab)
  tab.type("Scene", "The bare hall")
  tab.reload()
  expect_built_bare_hall(tab)
}

test "each scene keeps its own orders, under its own name" {
  tab = open_tab("/")
  rules = [(Scene.icehouse, Rule.vent), (Scene.divided, Rule.chill), (Scene.nested, Rule.pump)]
  for (setting, rule) in rules {
    tab.type("Scene", setting.title)
    tab.type("Bennett's rule", rule.title)
  }

  tab.reload()
  expect tab.value("Scene") == "nested"
  for (setting, rule) in rules {
    tab.type("Scene", setting.title)
    expect tab.value("Bennett's rule") == rule.name
    expect saved_layout(tab, setting)?.orders_for(:bennett).rule == rule
  }
}

test "erasing is saved as it goes, even after the swan has gone, and keeps the demon's orders" {
  set_time_limit(8m)
  tab = open_hall()
  tab.type("Maxwell's rule", "Only fast out")
  melt_swan(tab, :icehouse)
  expect tab.is_visible("Carve another")

  tab.click("Erase")
  point_at(tab, spot(17, 11))
  tab.pointer_down()
  expect saved_layout(tab, :icehouse)?.plan.at(cell_at(17, 11)) == :floor
  tab.pointer_up()
  tab.reload()
  expect room_count(tab) == 2 and tab.is_visible("4 of 8 have doors")

  tab.click("Door")
  press(tab, spot(21, 11))
  expect tab.value("Maxwell's rule") == "vent"
}

// The icehouse's layout with a room of its own, and then with this tile on all of these cells.
fn spoiled(cells: [Cell], tile: Tile) -> Text {
  var saved = layout.own(:icehouse)
  for cell in lattice.ring(cell_at(8, 36), 3) { saved.plan.set(cell, :wall) }
  for cell in cells { saved.plan.set(cell, tile) }
  json.encode(saved)
}

test "a saved layout that's unsound is ignored, and loses no time and no other layout" {
  set_time_limit(8m)
  tab = open_hall()
  build_in_bare_hall(tab)
  tab.store(:local, "records", `{"ticks":{"icehouse":1500}}`)
  tab.store(:local, "layout/icehouse", spoiled([], :wall))
  tab.type("Scene", "The icehouse")
  expect room_count(tab) == 4

  original = Scene.icehouse.plan()
  for text in [
    spoiled([], :wall).first_bytes(900),
    "[".repeat(100_000),
    spoiled(lattice.cells_where(cell => original.at(cell) == :floor), :wall),
    spoiled([cell_at(5, 0)], :wall),
    spoiled([cell_at(21, 11)], :door(Door { keeper: :maxwell, outside: :north_east })),
  ] {
    tab.store(:local, "layout/icehouse", text)
    tab.reload()
    expect room_count(tab) == 3 and tab.count(css(".name")) == 5
    expect best_time(tab) == ["Your best here: Day 2, 12:00"]
    tab.type("Scene", "The bare hall")
    expect_built_bare_hall(tab)
    tab.type("Scene", "The icehouse")
    expect room_count(tab) == 3
  }
}

test "a saved scene that isn't known opens the icehouse" {
  tab = open_tab("/")
  tab.store(:local, "scene", each(`"cellar"`, "7", ""))
  tab.reload()
  expect tab.value("Scene") == "icehouse"
}

test "of two tabs, the later change is kept, and neither alters the other's game" {
  (first, second) = (open_tab("/"), open_tab("/"))
  first.type("Maxwell's rule", "Only fast out")
  expect second.value("Maxwell's rule") == "sort"
  second.type("Bennett's rule", "Only slow in")
  expect first.value("Maxwell's rule") == "vent" and first.value("Bennett's rule") == "sort"

  second.type("Scene", "Rooms in rooms")
  expect first.value("Scene") == "icehouse"
  second.type("Scene", "The icehouse")
  first.reload()
  expect first.value("Maxwell's rule") == "sort" and first.value("Bennett's rule") == "chill"
}

test "choosing a scene finds a layout that was saved while this tab was frozen" {
  tab = open_tab("/")
  var saved = layout.own(:nested)
  saved.orders[0] = Orders { rule: :pump, wipes_when_full: true }
  tab.store(:local, "layout/nested", json.encode(saved), is_heard: false)
  tab.type("Scene", "Rooms in rooms")
  expect tab.value("Maxwell's rule") == "pump"
}

test "choosing any scene finds the stars and the room that another tab saved for it, unheard" {
  set_time_limit(8m)
  tab = open_hall()
  for (setting, rooms) in [(Scene.divided, 3), (:nested, 4), (:bare, 2), (:icehouse, 4)] {
    var saved = layout.own(setting)
    saved.plan = saved.plan.with_walls(lattice.ring(cell_at(5, 37), 3))
    tab.store(:local, "layout/{setting.name}", json.encode(saved), is_heard: false)
    tab.store(:local, "stars/{setting.name}", `{"stars":2}`, is_heard: false)
    tab.type("Scene", setting.title)
    expect scenes(tab).has("{setting.title} ★★☆") and room_count(tab) == rooms
  }
}

test "a tab's change replaces a layout that it never heard of, even a change back" {
  tab = open_tab("/")
  tab.click(maxwell_wipes)
  tab.store(:local, "layout/icehouse", spoiled([], :wall), is_heard: false)
  tab.click(maxwell_wipes)
  expect saved_layout(tab, :icehouse) == layout.own(:icehouse)
}

test "a tab that changes nothing saves no layout, whatever else it does" {
  set_time_limit(8m)
  tab = open_hall()
  expect tab.stored_keys(:local).is_empty()
  others = spoiled([], :wall)
  tab.store(:local, "layout/icehouse", others)
  tab.click("Wipe Maxwell's tape")
  for (tool, at) in [("Erase", spot(4, 4)), ("Door", spot(4, 4)), ("Wall", spot(13, 11))] {
    tab.click(tool)
    press(tab, at)
  }

  melt_swan(tab, :icehouse)
  tab.click("Carve another")
  expect room_count(tab) == 3

  tab.type("Scene", "The bare hall")
  tab.reload()
  expect tab.stored_keys(:local) == ["layout/icehouse", "records", "scene"]
  expect tab.stored(:local, "layout/icehouse") == others
}

test "if the browser can't save, the player is told, and the layout lasts while the page does" {
  tab = open_tab("/")
  tab.set_storage_full(true)
  tab.type("Maxwell's rule", "Only fast out")
  expect tab.has_text(role(:alert), "couldn't be saved")
  tab.type("Scene", "The bare hall")
  tab.type("Scene", "The icehouse")
  expect tab.value("Maxwell's rule") == "vent"
}

// ## Starting over

const question = "Start this scene over?"

test "starting over brings back the scene's own walls" {
  set_time_limit(8m)
  tab = open_hall()
  press(tab, spot(31, 35))
  expect room_count(tab) == 4
  tab.click("Start over")
  tab.click("Yes, start over")
  expect room_count(tab) == 3
}

test "starting over asks first, and only a yes brings back the scene's own layout" {
  set_time_limit(8m)
  tab = open_hall()
  build_in_icehouse(tab)
  build_in_bare_hall(tab)
  tab.type("Scene", "The icehouse")
  run_to(tab, "Day 1, 07:00")
  (shown, built) = (tab.screen(), saved_layout(tab, :icehouse))

  tab.click("Start over")
  expect tab.is_visible(question)
  tab.click("Cancel")
  tab.click("Start over")
  tab.press("escape")
  expect tab.screen() == shown and saved_layout(tab, :icehouse) == built

  tab.click("Start over")
  tab.click("Yes, start over")
  expect clock(tab) == "Day 1, 06:00" and saved_layout(tab, :icehouse) == layout.own(:icehouse)
  for _ in 0..2 {
    expect room_count(tab) == 3 and tab.count(css(".roster [aria-pressed=true]")) == 5
    expect tab.value("Maxwell's rule") == "sort"
    expect place_of(tab, css(".name", text: "Szilárd")).y > spot(25, 26).y
    tab.reload()
  }

  tab.click("Start over")
  expect not tab.is_visible(question) and best_time(tab) == ["Your best here: Day 1, 07:00"]
  tab.type("Scene", "The bare hall")
  expect_built_bare_hall(tab)
}

test "any one change makes starting over ask, and changing it back stops that" {
  tab = open_tab("/")
  control = each(maxwell_wipes, "Turn Szilárd's door around")
  tab.click(control)
  tab.click("Start over")
  expect tab.is_visible(question)
  tab.click("Cancel")

  tab.click(control)
  tab.click("Start over")
  expect not tab.is_visible(question)
}

test "starting over asks before it loses either tab's building, and leaves the other's game" {
  (builder, watcher) = (open_tab("/"), open_tab("/"))
  builder.type("Maxwell's rule", "Only fast out")
  watcher.click("Start over")
  expect watcher.is_visible(question)
  watcher.click("Yes, start over")
  expect saved_layout(watcher, :icehouse) == layout.own(:icehouse)
  expect builder.value("Maxwell's rule") == "vent"

  builder.click("Start over")
  expect builder.is_visible(question)
}

test "starting over asks nothing about a saved layout that was ignored" {
  // A slot leaves text that it can't read in place, for as long as that stands for its default.
  (before, after) =
    each((spoiled([cell_at(5, 0)], :wall), json.encode(layout.own(:icehouse))), ("?", "?"))
  tab = open_tab("/")
  tab.store(:local, "layout/icehouse", before)
  tab.reload()
  tab.click("Start over")
  expect not tab.is_visible(question) and tab.stored(:local, "layout/icehouse") == after
}
