// Tests of Undo, as the player meets it.
import json
import test_tabs { BrowserTab, css, open_blank_tab, open_tab, wait }
import ./page_helpers {
  clock, color_at, drag, is_brass, keepers, let_pass, melt_swan, open_hall, open_paused, place_of,
  point_at, press, room_count, run_to, saved_layout, set_shift, slide, spot, take_picture, touch,
}
import ./play/game_helpers { cell_at }
import ./play/layout
import ./play/scene { Scene }
import ./rules/demon { Rule }
import ./rules/lattice
import ./rules/plan { Door }

with test_tabs

fn has_own_layout(tab: BrowserTab, setting: Scene) -> Bool {
  saved_layout(tab, setting) == layout.own(setting)
}

test "a room and its two doors are undone one at a time, and then there's nothing to start over" {
  set_time_limit(8m)
  tab = open_paused(:bare, "Room")
  expect tab.is_disabled("Undo")
  drag(tab, spot(22, 21), spot(29, 21))
  room = saved_layout(tab, :bare)
  tab.click("Door")
  press(tab, spot(22, 14))
  one_door = saved_layout(tab, :bare)
  press(tab, spot(28, 18))
  expect keepers(tab) == ["Maxwell", "Szilárd"]

  tab.click("Undo")
  expect keepers(tab) == ["Maxwell"] and saved_layout(tab, :bare) == one_door
  expect one_door?.plan.at(cell_at(28, 18)) == :wall
  tab.click("Undo")
  expect keepers(tab).is_empty() and room_count(tab) == 2 and saved_layout(tab, :bare) == room
  tab.click("Undo")
  expect room_count(tab) == 1 and has_own_layout(tab, :bare) and tab.is_disabled("Undo")
  tab.click("Start over")
  expect tab.count(css("dialog")) == 0
}

test "one undo brings back all that a stroke of the eraser took" {
  set_time_limit(8m)
  tab = open_paused(:icehouse, "Erase")
  shown = tab.screen()
  point_at(tab, spot(14, 11))
  tab.pointer_down()
  for column in [17, 20] { point_at(tab, spot(column, 11)) }
  tab.pointer_up()
  (erased, original) = (saved_layout(tab, :icehouse), Scene.icehouse.plan())
  expect lattice.cells_where(
    cell => original.at(cell) == :wall and erased?.plan.at(cell) == :floor
  ).size == 8
  expect room_count(tab) == 2 and not keepers(tab).has("Maxwell")

  tab.click("Undo")
  expect room_count(tab) == 3 and tab.screen() == shown
  take_picture(tab)
  expect is_brass(color_at(tab, spot(14, 11))) and is_brass(color_at(tab, spot(20, 11)))
  expect place_of(tab, css(".name", text: "Maxwell")).y < spot(17, 11).y
  tab.reload()
  expect has_own_layout(tab, :icehouse) and room_count(tab) == 3 and keepers(tab).has("Maxwell")
}

test "a turn and two orders are undone in turn, and strokes that changed nothing don't count" {
  set_time_limit(8m)
  tab = open_paused(:icehouse, "Erase")
  tab.click("Turn Brillouin's door around")
  turned = saved_layout(tab, :icehouse)
  tab.type("Szilárd's rule", "Only fast out")
  tab.type("Landauer's hours", "Never")
  press(tab, spot(30, 35))
  tab.click("Door")
  press(tab, spot(30, 35))
  expect tab.has_text(css(".toast"), "A door needs a wall")

  tab.click("Undo")
  expect tab.value("Landauer's hours") == "always" and tab.value("Szilárd's rule") == "vent"
  tab.click("Undo")
  expect tab.value("Szilárd's rule") == "sort" and saved_layout(tab, :icehouse) == turned
  expect not has_own_layout(tab, :icehouse)
  tab.click("Undo")
  expect has_own_layout(tab, :icehouse) and tab.is_disabled("Undo")
}

test "an undo leaves the clock, the swan and the best time as they are" {
  set_time_limit(8m)
  tab = open_paused(:bare, "Wall")
  drag(tab, spot(8, 0), spot(8, 42))
  run_to(tab, "Day 1, 09:00")
  figures = tab.texts(css("dd, .best-time, .books"))
  expect room_count(tab) == 2 and figures.has("Your best here: Day 1, 09:00")

  tab.click("Undo")
  expect room_count(tab) == 1 and has_own_layout(tab, :bare)
  expect clock(tab) == "Day 1, 09:00" and tab.texts(css("dd, .best-time, .books")) == figures
}

test "changes outlast Carve another, but not a reload" {
  set_time_limit(16m)
  tab = open_paused(:bare, "Wall")
  drag(tab, spot(8, 0), spot(8, 42))
  first_wall = saved_layout(tab, :bare)
  drag(tab, spot(46, 0), spot(46, 42))
  tab.click("Pause")
  tab.click("Hurry")
  let_pass(tab, 25s)
  tab.click("Carve another")
  expect room_count(tab) == 3

  tab.click("Undo")
  expect room_count(tab) == 2 and saved_layout(tab, :bare) == first_wall and tab.is_enabled("Undo")
  tab.reload()
  expect room_count(tab) == 2 and saved_layout(tab, :bare) == first_wall and tab.is_disabled("Undo")
}

test "fifty changes can be undone, and choosing a scene forgets them" {
  set_time_limit(8m)
  tab = open_tab("/")
  turn = "Turn Maxwell's door around"
  tab.click(turn)
  turned_once = saved_layout(tab, :icehouse)
  for _ in 0..50 { tab.click(turn) }
  for _ in 0..50 { tab.click("Undo") }
  expect saved_layout(tab, :icehouse) == turned_once and tab.is_disabled("Undo")

  tab.click(turn)
  expect tab.is_enabled("Undo")
  for title in ["Maxwell's box", "The icehouse"] {
    tab.type("Scene", title)
    expect tab.is_disabled("Undo")
  }
}

test "starting over forgets the changes, unless it's declined" {
  tab = open_tab("/")
  tab.click("Wipe Maxwell's tape whenever it's full")
  tab.click("Start over")
  tab.click("Cancel")
  expect tab.is_enabled("Undo")
  tab.click("Start over")
  tab.click("Yes, start over")
  expect tab.is_disabled("Undo")
}

test "each tab undoes only its own changes, and its undo is saved as any change is" {
  (first, second) = (open_tab("/"), open_tab("/"))
  first.type("Maxwell's rule", "Only fast out")
  expect second.is_disabled("Undo")
  second.type("Bennett's rule", "Only slow in")
  first.click("Undo")
  expect first.value("Maxwell's rule") == "sort" and first.is_disabled("Undo")
  expect second.value("Bennett's rule") == "chill" and second.is_enabled("Undo")
  expect has_own_layout(second, :icehouse)
}

test "on a phone, Undo is under the tools and takes a tap, and nothing scrolls sideways" {
  tab = open_blank_tab()
  tab.add_touch_screen()
  tab.resize(390, 800)
  tab.store(:local, "stars/icehouse", `{"stars":3}`)
  tab.visit("/")
  tab.type("Maxwell's hours", "Never")
  expect not tab.overflows_horizontally(css("html, .play-area, .toolbar"))
  (tools, button) = (tab.bounding_box(css("[aria-label=Tools]")), tab.bounding_box("Undo"))
  expect 0.0 < button.y - (tools.y + tools.height) < 16.0
  expect tab.bounding_box("Start over").x > button.x + button.width + 100.0

  tab.tap("Undo")
  expect tab.value("Maxwell's hours") == "always"
}

test "Undo adds no row to the toolbar, in a wide window or a short one" {
  (width, height, rows) = each((1280, 800, 1.0), (844, 390, 2.0))
  tab = open_tab("/")
  tab.store(:local, "stars/nested", `{"stars":3}`)
  tab.resize(width, height)
  expect tab.bounding_box(css(".toolbar")).height < (rows + 0.5) * tab.bounding_box("Undo").height
}

// ## Keys

fn bolt_two_doors(tab: BrowserTab) {
  for name in ["Maxwell", "Szilárd"] { tab.type("{name}'s hours", "Never") }
}

fn first_two_hours(tab: BrowserTab) -> (Text, Text) {
  (tab.value("Maxwell's hours"), tab.value("Szilárd's hours"))
}

test "Ctrl+Z undoes once while it's held in a list, and not at all while a wall is dragged" {
  set_time_limit(8m)
  tab = open_paused(:icehouse, "Wall")
  bolt_two_doors(tab)
  expect tab.is_focused("Szilárd's hours")
  for key in ["control", "z"] { tab.key_down(key) }
  for _ in 0..20 {
    wait(100ms)
    tab.key_repeat("z")
  }

  for key in ["z", "control"] { tab.key_up(key) }
  expect first_two_hours(tab) == ("not_at_all", "always")

  before = saved_layout(tab, :icehouse)
  point_at(tab, spot(3, 0))
  tab.pointer_down()
  point_at(tab, spot(3, 42))
  tab.press("ctrl+z")
  expect first_two_hours(tab) == ("not_at_all", "always")
  tab.pointer_up()
  expect room_count(tab) == 4
  tab.press("ctrl+z")
  expect saved_layout(tab, :icehouse) == before
}

test "Ctrl+Z and ⌘Z undo, but not Z alone, the keys for a redo, or any key in a dialog" {
  tab = open_tab("/")
  bolt_two_doors(tab)
  for key in ["z", "ctrl+shift+z", "meta+shift+z", "ctrl+y", "?", "ctrl+z"] { tab.press(key) }
  expect tab.has_text(css("dialog .shortcuts"), "Undo")
    and tab.has_text(css("dialog"), "50 changes")
  tab.press("escape")
  tab.click("Start over")
  tab.press("ctrl+z")
  tab.click("Cancel")
  expect first_two_hours(tab) == ("not_at_all", "not_at_all")

  tab.press("meta+z")
  expect first_two_hours(tab) == ("not_at_all", "always")
  for _ in 0..2 {
    tab.press("ctrl+z")
    expect has_own_layout(tab, :icehouse) and tab.is_disabled("Undo")
  }
}

test "a key that's held on the button undoes once, and the shortcuts outlast its last undo" {
  set_time_limit(8m)
  (tab, key) = (open_hall(), each("enter", "space"))
  bolt_two_doors(tab)
  tab.focus("Undo")
  tab.key_down(key)
  for _ in 0..3 { tab.key_repeat(key) }
  tab.key_up(key)
  expect first_two_hours(tab) == ("not_at_all", "always")

  tab.press(key)
  tab.press("p")
  expect tab.is_disabled("Undo") and tab.attribute("Pause", "aria-pressed") == "true"
}

test "the keys go on working when an undo removes the list that has the focus" {
  set_time_limit(8m)
  tab = open_hall()
  tab.type("Maxwell's rule", "Only fast out")
  set_shift(tab, "Maxwell", "22:00", "04:00")
  tab.press("ctrl+z")
  expect (tab.value("Maxwell works from"), tab.value("Maxwell works until")) == ("22", "18")
  for _ in 0..3 { tab.press("ctrl+z") }
  expect has_own_layout(tab, :icehouse) and tab.is_disabled("Undo")
}

// ## Strokes that are interrupted, and an undo that's refused

test "a turn and an order that are chosen while the eraser is held are undone apart from it" {
  set_time_limit(8m)
  tab = open_paused(:icehouse, "Erase")
  touch(tab, spot(14, 11), 1)
  tab.press_in("Turn Maxwell's door around", "enter")
  tab.type("Szilárd's rule", "Only fast out")
  slide(tab, spot(20, 11), 1)
  erased = saved_layout(tab, :icehouse)
  tab.press("ctrl+z")
  tab.press_in("Undo", "enter")
  expect saved_layout(tab, :icehouse) == erased and not keepers(tab).has("Maxwell")
  tab.finger_up(finger: 1)

  var expected = layout.own(:icehouse)
  expected.plan.set(cell_at(17, 11), :door(Door { keeper: :maxwell, outside: :south_west }))
  for rule in [Rule.vent, Rule.sort] {
    tab.click("Undo")
    expected.orders[1].rule = rule
    expect saved_layout(tab, :icehouse) == expected
  }

  tab.click("Undo")
  expect has_own_layout(tab, :icehouse) and tab.is_disabled("Undo")
}

test "a stroke of the eraser is one change, however it's cut short" {
  set_time_limit(8m)
  tab = open_paused(:icehouse, "Erase")
  touch(tab, spot(14, 11), 1)
  tab.cancel_touch()
  one_gap = saved_layout(tab, :icehouse)

  touch(tab, spot(17, 31), 1)
  tab.press("5")
  tab.press("4")
  tab.finger_up(finger: 1)
  two_gaps = saved_layout(tab, :icehouse)

  // The keys begin at column 26 of row 21, beside the cold room's wall.
  tab.press_in(css("canvas"), "right")
  tab.key_down("space")
  tab.press("down")
  tab.focus("Hurry")
  tab.key_up("space")
  for earlier in [two_gaps, one_gap, some(layout.own(:icehouse))] {
    expect saved_layout(tab, :icehouse) != earlier
    tab.click("Undo")
    expect saved_layout(tab, :icehouse) == earlier
  }
}

test "a stroke that goes on into another scene is undone only as far as that scene" {
  set_time_limit(8m)
  tab = open_paused(:icehouse, "Erase")
  touch(tab, spot(14, 11), 1)
  tab.type("Scene", "Rooms in rooms")
  slide(tab, spot(21, 13), 1)
  tab.finger_up(finger: 1)
  expect not keepers(tab).has("Maxwell")
  tab.click("Undo")
  expect has_own_layout(tab, :nested) and tab.is_disabled("Undo")
}

test "an undo that would wall gas in changes nothing and says why, and waits for the candle" {
  set_time_limit(8m)
  var solid = layout.own(:bare)
  for cell in lattice.disc(cell_at(8, 8), 4) { solid.plan.set(cell, :wall) }
  tab = open_hall()
  tab.store(:local, "layout/bare", json.encode(solid))
  tab.type("Scene", "The bare hall")
  tab.click("Erase")
  drag(tab, spot(7, 8), spot(9, 8))
  hollow = saved_layout(tab, :bare)

  melt_swan(tab, :bare, while_held: () => tab.press("ctrl+z"))
  tab.click("Pause")
  tab.click("Carve another")
  shown = tab.texts(css("aside, .reading"))
  expect hollow != solid and tab.count(css(".toast")) == 0

  tab.click("Undo")
  expect tab.has_text(css(".toast"), "gas is sealed in where a wall would come back")
  expect saved_layout(tab, :bare) == hollow and tab.texts(css("aside, .reading")) == shown
  expect tab.is_enabled("Undo")
}

test "an undo works while the game runs, after gas has come into the gap" {
  set_time_limit(8m)
  tab = open_hall()
  tab.click("Erase")
  drag(tab, spot(14, 11), spot(20, 11))
  let_pass(tab, 3s)
  tab.press("ctrl+z")
  expect has_own_layout(tab, :icehouse) and room_count(tab) == 3
  let_pass(tab, 3s)
  expect clock(tab) == "Day 1, 07:00" and tab.has_text(css(".books"), "2,400 particles")
}

test "a hollow in nine walls has gas after Carve another, and its undo is then refused" {
  set_time_limit(8m)
  tab = open_paused(:bare, "Wall")
  for row in 3..=11 { drag(tab, spot(16, row), spot(4, row)) }
  tab.click("Erase")
  press(tab, spot(10, 7))
  hollow = saved_layout(tab, :bare)
  melt_swan(tab, :bare)
  tab.click("Carve another")
  shown = tab.texts(css("aside, .reading"))

  tab.click("Undo")
  expect tab.has_text(css(".toast"), "gas is sealed in where a wall would come back")
  expect saved_layout(tab, :bare) == hollow and tab.texts(css("aside, .reading")) == shown
}
