// Tests of the ways to work in the hall, other than with one mouse.
import test_tabs { BrowserTab, css, wait }
import ./looking { open_hall, point_at, slide, spot, touch }
import ./page/hand { Tool }

with test_tabs

test "a second finger doesn't drag the eraser through the walls between the two" {
  set_time_limit(8m)
  tab = open_hall()
  tab.click("Pause")
  tab.click("Erase")
  touch(tab, spot(3, 21), 1)
  touch(tab, spot(31, 21), 2)
  slide(tab, spot(3, 23), 1)
  expect tab.count(css(".reading")) == 3
}

// Every tool does something on this stroke, which ends on the hot room's wall.
const stroke_from = spot(32, 8)
const stroke_to = spot(36, 8)

fn run_a_second(tab: BrowserTab) {
  tab.press("p")
  wait(1s)
  tab.press("p")
}

// All that the page says after a stroke that's held for a second at its end. The gas runs on after
// it, so a wall or a candle that's out of place changes the figures.
fn outcome(tool: Tool, draw: fn(BrowserTab), let_go: fn(BrowserTab)) -> Text {
  tab = open_hall()
  tab.click("Pause")
  tab.click(tool.title)
  draw(tab)
  run_a_second(tab)
  let_go(tab)
  run_a_second(tab)
  shown = tab.screen()
  tab.close()
  shown
}

fn outcome_by_mouse(tool: Tool) -> Text {
  outcome(
    tool,
    tab => {
      point_at(tab, stroke_from)
      tab.pointer_down()
      point_at(tab, stroke_to)
    },
    tab => tab.pointer_up(),
  )
}

test "each tool's stroke shows in what the page says" {
  set_time_limit(8m)
  tool = each(Tool.all)
  expect outcome_by_mouse(tool) != outcome(tool, _ => {}, _ => {})
}

test "a finger does what the mouse would, whatever other fingers do meanwhile" {
  set_time_limit(8m)
  tool = each(Tool.all)
  by_fingers = outcome(
    tool,
    tab => {
      touch(tab, stroke_from, 1)
      touch(tab, spot(4, 4), 2)
      slide(tab, spot(4, 36), 2)
      tab.finger_up(finger: 2)
      slide(tab, stroke_to, 1)
      touch(tab, spot(4, 21), 3)
    },
    tab => {
      tab.finger_up(finger: 1)
      slide(tab, spot(12, 21), 3)
      tab.finger_up(finger: 3)
    },
  )
  expect by_fingers == outcome_by_mouse(tool)
}

test "one finger can wipe a tape while another holds the candle" {
  set_time_limit(8m)
  tab = open_hall()
  tab.click("Candle")
  touch(tab, spot(17, 21), 1)
  wait(1s)
  touch(tab, spot(17, 11), 2)
  tab.finger_up(finger: 2)
  expect tab.count(css(".roster li:first-child .tape :is(.hot, .cold)")) == 0
  expect not tab.is_visible("2,400 particles · 0 squares wiped")

  wait(3s)
  expect tab.texts(css("dd"))[1] == "0°"
}
