// Tests of Undo, as the player meets it.
import test_tabs { BrowserTab, css, open_blank_tab, open_tab, wait }
import ./looking {
  cell_at, clock, color_at, drag, is_brass, let_pass, open_hall, place_of, point_at, press,
  room_count, run_to, saved_layout, set_shift, spot, take_picture,
}
import ./play/layout
import ./play/scene { Scene }
import ./rules/lattice

with test_tabs

fn open_paused(setting: Scene, tool: Str) -> BrowserTab {
  tab = open_hall()
  tab.click("Pause")
  tab.type("Scene", setting.title)
  tab.click(tool)
  tab
}

fn keepers(tab: BrowserTab) -> List<Text> { tab.texts(css(".roster b")) }

fn has_own_layout(tab: BrowserTab, setting: Scene) -> Bool {
  saved_layout(tab, setting) == layout.own(setting)
}

test "a room and its two doors are undone one at a time, and then there's nothing to start over" {
  set_time_limit(8m)
  tab = open_paused(:bare, "Room")
  expect tab.is_disabled("Undo")
  drag(tab, spot(22, 21), spot(29, 21))
  room = saved_layout(tab, :bare)
  tab.click("Door")
  press(tab, spot(22, 14))
  one_door = saved_layout(tab, :bare)
  press(tab, spot(28, 18))
  expect keepers(tab) == ["Maxwell", "Szilárd"]

  tab.click("Undo")
  expect keepers(tab) == ["Maxwell"] and saved_layout(tab, :bare) == one_door
  expect one_door?.plan.at(cell_at(28, 18)) == :wall
  tab.click("Undo")
  expect keepers(tab).is_empty() and room_count(tab) == 2 and saved_layout(tab, :bare) == room
  tab.click("Undo")
  expect room_count(tab) == 1 and has_own_layout(tab, :bare) and tab.is_disabled("Undo")
  tab.click("Start over")
  expect tab.count(css("dialog")) == 0
}

test "one undo brings back all that a stroke of the eraser took" {
  set_time_limit(8m)
  tab = open_paused(:icehouse, "Erase")
  shown = tab.screen()
  point_at(tab, spot(14, 11))
  tab.pointer_down()
  for column in [17, 20] { point_at(tab, spot(column, 11)) }
  tab.pointer_up()
  (erased, original) = (saved_layout(tab, :icehouse), Scene.icehouse.plan())
  expect lattice.cells_where(
    cell => original.at(cell) == :wall and erased?.plan.at(cell) == :floor
  ).size == 8
  expect room_count(tab) == 2 and not keepers(tab).has("Maxwell")

  tab.click("Undo")
  expect room_count(tab) == 3 and tab.screen() == shown
  take_picture(tab)
  expect is_brass(color_at(tab, spot(14, 11))) and is_brass(color_at(tab, spot(20, 11)))
  expect place_of(tab, css(".name", text: "Maxwell")).y < spot(17, 11).y
  tab.reload()
  expect has_own_layout(tab, :icehouse) and room_count(tab) == 3 and keepers(tab).has("Maxwell")
}

test "a turn and two orders are undone in turn, and strokes that changed nothing don't count" {
  set_time_limit(8m)
  tab = open_paused(:icehouse, "Erase")
  tab.click("Turn Brillouin's door around")
  turned = saved_layout(tab, :icehouse)
  tab.type("Szilárd's rule", "Only fast out")
  tab.type("Landauer's hours", "Never")
  press(tab, spot(30, 35))
  tab.click("Door")
  press(tab, spot(30, 35))
  expect tab.has_text(css(".toast"), "A door needs a wall")

  tab.click("Undo")
  expect tab.value("Landauer's hours") == "always" and tab.value("Szilárd's rule") == "vent"
  tab.click("Undo")
  expect tab.value("Szilárd's rule") == "sort" and saved_layout(tab, :icehouse) == turned
  expect not has_own_layout(tab, :icehouse)
  tab.click("Undo")
  expect has_own_layout(tab, :icehouse) and tab.is_disabled("Undo")
}

test "an undo leaves the clock, the swan and the best time as they are" {
  set_time_limit(8m)
  tab = open_paused(:bare, "Wall")
  drag(tab, spot(8, 0), spot(8, 42))
  run_to(tab, "Day 1, 09:00")
  figures = tab.texts(css("dd, .record, .books"))
  expect room_count(tab) == 2 and figures.has("Your best here: Day 1, 09:00")

  tab.click("Undo")
  expect room_count(tab) == 1 and has_own_layout(tab, :bare)
  expect clock(tab) == "Day 1, 09:00" and tab.texts(css("dd, .record, .books")) == figures
}

test "changes outlast Carve another, but not a reload" {
  set_time_limit(16m)
  tab = open_paused(:bare, "Wall")
  drag(tab, spot(8, 0), spot(8, 42))
  first_wall = saved_layout(tab, :bare)
  drag(tab, spot(46, 0), spot(46, 42))
  tab.click("Pause")
  tab.click("Hurry")
  let_pass(tab, 25s)
  tab.click("Carve another")
  expect room_count(tab) == 3

  tab.click("Undo")
  expect room_count(tab) == 2 and saved_layout(tab, :bare) == first_wall and tab.is_enabled("Undo")
  tab.reload()
  expect room_count(tab) == 2 and saved_layout(tab, :bare) == first_wall and tab.is_disabled("Undo")
}

test "fifty changes can be undone, and choosing a scene forgets them" {
  set_time_limit(8m)
  tab = open_tab("/")
  turn = "Turn Maxwell's door around"
  tab.click(turn)
  turned_once = saved_layout(tab, :icehouse)
  for _ in 0..50 { tab.click(turn) }
  for _ in 0..50 { tab.click("Undo") }
  expect saved_layout(tab, :icehouse) == turned_once and tab.is_disabled("Undo")

  tab.click(turn)
  expect tab.is_enabled("Undo")
  for title in ["Maxwell's box", "The icehouse"] {
    tab.type("Scene", title)
    expect tab.is_disabled("Undo")
  }
}

test "starting over forgets the changes, unless it's declined" {
  tab = open_tab("/")
  tab.click("Wipe Maxwell's tape whenever it's full")
  tab.click("Start over")
  tab.click("Cancel")
  expect tab.is_enabled("Undo")
  tab.click("Start over")
  tab.click("Yes, start over")
  expect tab.is_disabled("Undo")
}

test "each tab undoes only its own changes, and its undo is saved as any change is" {
  (first, second) = (open_tab("/"), open_tab("/"))
  first.type("Maxwell's rule", "Only fast out")
  expect second.is_disabled("Undo")
  second.type("Bennett's rule", "Only slow in")
  first.click("Undo")
  expect first.value("Maxwell's rule") == "sort" and first.is_disabled("Undo")
  expect second.value("Bennett's rule") == "chill" and second.is_enabled("Undo")
  expect has_own_layout(second, :icehouse)
}

test "on a phone, Undo is under the tools and takes a tap, and nothing scrolls sideways" {
  tab = open_blank_tab()
  tab.add_touch_screen()
  tab.resize(390, 800)
  tab.store(:local, "stars/icehouse", `{"stars":3}`)
  tab.visit("/")
  tab.type("Maxwell's hours", "Never")
  expect not tab.overflows_horizontally(css("html, .table, .toolbar"))
  (tools, button) = (tab.bounding_box(css("[aria-label=Tools]")), tab.bounding_box("Undo"))
  expect 0.0 < button.y - (tools.y + tools.height) < 16.0
  expect tab.bounding_box("Start over").x > button.x + button.width + 100.0

  tab.tap("Undo")
  expect tab.value("Maxwell's hours") == "always"
}

test "Undo adds no row to the toolbar, in a wide window or a short one" {
  (width, height, rows) = each((1280, 800, 1.0), (844, 390, 2.0))
  tab = open_tab("/")
  tab.store(:local, "stars/nested", `{"stars":3}`)
  tab.resize(width, height)
  expect tab.bounding_box(css(".toolbar")).height < (rows + 0.5) * tab.bounding_box("Undo").height
}

// ## Keys

fn bolt_two_doors(tab: BrowserTab) {
  for name in ["Maxwell", "Szilárd"] { tab.type("{name}'s hours", "Never") }
}

fn first_two_hours(tab: BrowserTab) -> (Text, Text) {
  (tab.value("Maxwell's hours"), tab.value("Szilárd's hours"))
}

test "Ctrl+Z undoes once while it's held in a list, and not at all while a wall is dragged" {
  set_time_limit(8m)
  tab = open_paused(:icehouse, "Wall")
  bolt_two_doors(tab)
  expect tab.is_focused("Szilárd's hours")
  for key in ["control", "z"] { tab.key_down(key) }
  for _ in 0..20 {
    wait(100ms)
    tab.key_repeat("z")
  }

  for key in ["z", "control"] { tab.key_up(key) }
  expect first_two_hours(tab) == ("not_at_all", "always")

  before = saved_layout(tab, :icehouse)
  point_at(tab, spot(3, 0))
  tab.pointer_down()
  point_at(tab, spot(3, 42))
  tab.press("ctrl+z")
  expect first_two_hours(tab) == ("not_at_all", "always")
  tab.pointer_up()
  expect room_count(tab) == 4
  tab.press("ctrl+z")
  expect saved_layout(tab, :icehouse) == before
}

test "Ctrl+Z and ⌘Z undo, but not Z alone, the keys for a redo, or any key in a dialog" {
  tab = open_tab("/")
  bolt_two_doors(tab)
  for key in ["z", "ctrl+shift+z", "meta+shift+z", "ctrl+y", "?", "ctrl+z"] { tab.press(key) }
  expect tab.has_text(css("dialog .shortcuts"), "Undo")
    and tab.has_text(css("dialog"), "50 changes")
  tab.press("escape")
  tab.click("Start over")
  tab.press("ctrl+z")
  tab.click("Cancel")
  expect first_two_hours(tab) == ("not_at_all", "not_at_all")

  tab.press("meta+z")
  expect first_two_hours(tab) == ("not_at_all", "always")
  for _ in 0..2 {
    tab.press("ctrl+z")
    expect has_own_layout(tab, :icehouse) and tab.is_disabled("Undo")
  }
}

test "a key that's held on the button undoes once, and the shortcuts outlast its last undo" {
  set_time_limit(8m)
  (tab, key) = (open_hall(), each("enter", "space"))
  bolt_two_doors(tab)
  tab.focus("Undo")
  tab.key_down(key)
  for _ in 0..3 { tab.key_repeat(key) }
  tab.key_up(key)
  expect first_two_hours(tab) == ("not_at_all", "always")

  tab.press(key)
  tab.press("p")
  expect tab.is_disabled("Undo") and tab.attribute("Pause", "aria-pressed") == "true"
}

test "the keys go on working when an undo removes the list that has the focus" {
  set_time_limit(8m)
  tab = open_hall()
  tab.type("Maxwell's rule", "Only fast out")
  set_shift(tab, "Maxwell", "22:00", "04:00")
  tab.press("ctrl+z")
  expect (tab.value("Maxwell works from"), tab.value("Maxwell works until")) == ("22", "18")
  for _ in 0..3 { tab.press("ctrl+z") }
  expect has_own_layout(tab, :icehouse) and tab.is_disabled("Undo")
}
