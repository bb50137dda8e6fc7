// Tests of double clicks and double taps on what lies over the hall.
import shading { vec2 }
import test_tabs { BrowserTab, css, wait }
import ./page/hand { Tool }
import ./page_helpers {
  let_pass, melt_swan, open_hall, open_paused, open_touch_hall, place_of, point_at, press,
  room_count, run_to, saved_layout, slide, spot, touch, wall_count,
}
import ./play/game { Game }
import ./play/game_helpers { cell_at }
import ./play/layout

with test_tabs

fn click_twice(tab: BrowserTab, target: Str) {
  tab.click(target)
  wait(120ms)
  tab.pointer_down()
  tab.pointer_up()
}

// The second tap lands a little to one side, as a finger's does.
fn tap_twice(tab: BrowserTab, target: Str) {
  (box, page) = (tab.bounding_box(target), tab.bounding_box(css("main")))
  tab.tap(target)
  wait(120ms)
  tab.finger_down(
    css("main"),
    box.x + box.width / 2.0 + 12.0 - page.x,
    box.y + box.height / 2.0 - page.y,
  )
  tab.finger_up()
}

test "a double click on Cancel changes nothing, and one on Yes leaves the scene's own layout" {
  set_time_limit(8m)
  tab = open_hall()
  tab.click("Pause")
  tab.type("Maxwell's rule", "Only fast out")
  tab.click("Start over")
  click_twice(tab, "Cancel")
  expect wall_count(tab, :icehouse) == 91 and room_count(tab) == 3
  expect tab.value("Maxwell's rule") == "vent"

  tab.click("Start over")
  tab.double_click("Yes, start over")
  expect saved_layout(tab, :icehouse) == layout.own(:icehouse) and tab.is_disabled("Undo")
  tab.reload()
  expect room_count(tab) == 3 and tab.value("Maxwell's rule") == "sort"
}

test "a double click on Dismiss only dismisses the verdict" {
  set_time_limit(32m)
  tab = open_hall()
  run_to(tab, "Day 3, 20:00")
  tab.double_click("Dismiss")
  expect tab.count(css(".verdict")) == 0 and wall_count(tab, :icehouse) == 91
}

test "a double tap on Carve another begins one game with no wall, and a second later a drag builds" {
  set_time_limit(8m)
  tab = open_touch_hall(390, 800)
  tab.click("Pause")
  tab.type("Scene", "The bare hall")
  melt_swan(tab, :bare)
  tab.tap("Room")
  tap_twice(tab, "Carve another")
  expect wall_count(tab, :bare) == 0 and tab.count(css(".ending")) == 0

  // The bare hall's first game was this tab's second.
  expect tab.has_text(css(".books"), "Energy {Game.new(:bare, 3).hall.energy().with_commas()} =")

  wait(1s)
  touch(tab, spot(22, 21), 1)
  slide(tab, spot(29, 21), 1)
  tab.finger_up()
  expect wall_count(tab, :bare) == 42 and room_count(tab) == 2
}

// Each of these lies over the hall, and goes away when it's clicked.
type Cover = question | help | message

// Shows one, and returns its button.
fn bring_up(tab: BrowserTab, cover: Cover) -> Text {
  match cover {
    :question => {
      tab.click("Start over")
      "Cancel"
    }
    :help => {
      tab.press("?")
      "Back to the hall"
    }
    :message => {
      tab.press("3")
      press(tab, spot(4, 4))
      css(".toast button")
    }
  }
}

test "whatever the button, the tool and the pointer, a second press begins no stroke" {
  set_time_limit(64m)
  tab = open_hall()
  tab.click("Pause")

  // In a smaller window, the help's button is beside the hall.
  tab.resize(1920, 1080)
  for cover in Cover.all {
    for tool in Tool.all {
      for (is_finger, gap) in [(false, 0ms), (true, 120ms), (false, 450ms)] {
        tab.click(tool.title)
        tab.type("Maxwell's rule", "Only fast out")
        button = bring_up(tab, cover)
        if cover == :message { tab.click(tool.title) }
        under = place_of(tab, button)
        if is_finger { tab.tap(button) } else { tab.click(button) }
        wait(gap)
        if is_finger { touch(tab, under, 1) } else { tab.pointer_down() }

        // Undo would do nothing during a stroke, even the candle's.
        tab.press("ctrl+z")
        if is_finger { tab.finger_up() } else { tab.pointer_up() }
        expect saved_layout(tab, :icehouse) == layout.own(:icehouse) and tab.is_disabled("Undo")
        wait(600ms)
      }
    }
  }
}

test "a double click wipes no door under its button, and builds nothing beside the help" {
  set_time_limit(8m)
  tab = open_hall()
  for tool in ["Wall", "Door"] {
    tab.click(tool)
    press(tab, spot(39, 22))
  }

  let_pass(tab, 2s)
  tab.click("Pause")
  tab.click("Room")
  books = tab.texts(css(".books"))
  tab.click("Start over")
  expect (place_of(tab, "Cancel") - spot(39, 22)).length() < 2.5
  click_twice(tab, "Cancel")
  expect tab.texts(css(".books")) == books and tab.count(css("li:last-child .tape .cold")) > 0

  // A click outside the help closes it.
  wait(1s)
  point_at(tab, spot(3, 21))
  tab.press("?")
  for _ in 0..2 {
    tab.pointer_down()
    tab.pointer_up()
  }

  expect tab.count(css("dialog")) == 0 and wall_count(tab, :icehouse) == 91
}

test "a double tap on Dismiss doesn't press Carve another, which moves up into its place" {
  set_time_limit(32m)
  tab = open_touch_hall(390, 800)
  run_to(tab, "Day 3, 20:00")
  melt_swan(tab, :icehouse)
  was = tab.bounding_box("Dismiss")
  tab.tap("Dismiss")
  wait(120ms)
  expect tab.count(css(".verdict")) == 0 and tab.bounding_box("Carve another").overlaps(was)
  tab.tap("Carve another")
  expect tab.count(css(".ending")) == 1

  wait(1s)
  tab.tap("Carve another")
  expect tab.count(css(".ending")) == 0
}

test "a press counts if it's later or farther than a double click's, or follows one on the hall" {
  set_time_limit(8m)
  tab = open_hall()
  tab.click("Pause")
  tab.type("Maxwell's rule", "Only fast out")
  for (gap, aside) in [(550ms, vec2(0, 0)), (0ms, vec2(-4.5, 0))] {
    tab.click("Start over")
    under = place_of(tab, "Cancel")
    tab.click("Cancel")
    wait(gap)
    press(tab, under + aside)
    expect wall_count(tab, :icehouse) > 91
    tab.click("Undo")
  }

  tab.click("Wall")
  for column in [30, 31] { press(tab, spot(column, 35)) }
  expect wall_count(tab, :icehouse) == 93
}

test "a key is never the second half of a double click" {
  set_time_limit(8m)
  tab = open_paused(:bare, "Wall")
  tab.focus(css("canvas"))
  for _ in 0..10 { tab.press("up") }
  tab.press("space")
  expect wall_count(tab, :bare) == 1 and saved_layout(tab, :bare)?.plan.at(cell_at(26, 11)) == :wall
}
