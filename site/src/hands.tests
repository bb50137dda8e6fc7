// Tests of the ways to work in the hall, other than with one mouse.
import test_tabs { BrowserTab, css, wait }
import ./page/hand { Tool }
import ./page_helpers { keepers, open_hall, place_of, point_at, room_count, slide, spot, touch }

with test_tabs

test "a second finger doesn't drag the eraser through the walls between the two" {
  set_time_limit(8m)
  tab = open_hall()
  tab.click("Pause")
  tab.click("Erase")
  touch(tab, spot(3, 21), 1)
  touch(tab, spot(31, 21), 2)
  slide(tab, spot(3, 23), 1)
  expect room_count(tab) == 3
}

// Every tool does something on this stroke, which ends on the hot room's wall.
const stroke_from = spot(32, 8)
const stroke_to = spot(36, 8)

fn run_a_second(tab: BrowserTab) {
  tab.press("p")
  wait(1s)
  tab.press("p")
}

// All that the page says after a stroke that's held for a second at its end. The gas runs on after
// it, so a wall or a candle that's out of place changes the figures.
fn outcome(tab: BrowserTab, tool: Tool, draw: fn(), let_go: fn()) -> Text {
  tab.set_frame_rate(4)
  for key in tab.stored_keys(:local) { tab.store(:local, key, none) }
  tab.reload()
  tab.click("Pause")
  tab.click(tool.title)
  draw()
  run_a_second(tab)
  let_go()
  run_a_second(tab)
  tab.screen()
}

fn outcome_by_mouse(tab: BrowserTab, tool: Tool) -> Text {
  outcome(
    tab,
    tool,
    () => {
      point_at(tab, stroke_from)
      tab.pointer_down()
      point_at(tab, stroke_to)
    },
    () => tab.pointer_up(),
  )
}

test "each tool's stroke shows in what the page says" {
  set_time_limit(8m)
  tab = open_hall()
  for tool in Tool.all {
    expect outcome_by_mouse(tab, tool) != outcome(tab, tool, () => {}, () => {})
  }
}

test "a finger does what the mouse would, whatever other fingers do meanwhile" {
  set_time_limit(8m)
  tab = open_hall()
  for tool in Tool.all {
    by_fingers = outcome(
      tab,
      tool,
      () => {
        touch(tab, stroke_from, 1)
        touch(tab, spot(4, 4), 2)
        slide(tab, spot(4, 36), 2)
        tab.finger_up(finger: 2)
        slide(tab, stroke_to, 1)
        touch(tab, spot(4, 21), 3)
      },
      () => {
        tab.finger_up(finger: 1)
        slide(tab, spot(12, 21), 3)
        tab.finger_up(finger: 3)
      },
    )
    expect by_fingers == outcome_by_mouse(tab, tool)
  }
}

test "one finger can wipe a tape while another holds the candle" {
  set_time_limit(8m)
  tab = open_hall()
  tab.click("Candle")
  touch(tab, spot(17, 21), 1)
  wait(1s)
  touch(tab, spot(17, 11), 2)
  tab.finger_up(finger: 2)
  expect tab.count(css(".roster li:first-child .tape :is(.hot, .cold)")) == 0
  expect not tab.is_visible("2,400 particles · 0 squares wiped")

  wait(3s)
  expect tab.texts(css("dd"))[1] == "0°"
}

fn press_often(tab: BrowserTab, key: Str, times: Int) {
  for _ in 0..times { tab.press(key) }
}

test "a player with only a keyboard can put the swan in a room, and give that a door" {
  set_time_limit(8m)
  tab = open_hall()
  tab.type("Scene", "The bare hall")
  press_often(tab, "tab", 4)
  expect tab.is_focused(css("canvas"))

  press_often(tab, "left", 4)
  tab.press("space")
  expect room_count(tab) == 2

  tab.press("3")
  press_often(tab, "up", 9)
  tab.press("space")
  expect keepers(tab) == ["Maxwell"]
}

test "the keyboard does what the mouse would, with every tool" {
  set_time_limit(8m)
  tab = open_hall()
  for tool in Tool.all {
    by_keys = outcome(
      tab,
      tool,
      () => {
        // The keys begin in the middle of the hall, at column 26 of row 21.
        tab.focus(css("canvas"))
        press_often(tab, "up", 13)
        press_often(tab, "right", 6)
        tab.key_down("space")
        press_often(tab, "right", 4)
        tab.key_repeat("space")
      },
      () => tab.key_up("space"),
    )
    expect by_keys == outcome_by_mouse(tab, tool)
  }
}

test "Space builds nothing until an arrow shows the cursor, which stays in the hall" {
  set_time_limit(8m)
  tab = open_hall()
  tab.type("Scene", "The bare hall")
  tab.press_in(css("canvas"), "space")
  expect tab.count(css(".cursor")) == 0 and room_count(tab) == 1

  press_often(tab, "down", 23)
  tab.press("left")
  expect (place_of(tab, css(".cursor")) - spot(25, 42)).length() < 0.2
}

test "a stroke is dropped if the focus leaves the hall" {
  set_time_limit(8m)
  tab = open_hall()
  tab.click("Candle")
  tab.focus(css("canvas"))
  press_often(tab, "left", 9)
  tab.key_down("space")
  tab.focus("Hurry")
  wait(4s)
  expect tab.count(css(".cursor")) == 0 and tab.texts(css("dd"))[1].starts_with("−1")
}
