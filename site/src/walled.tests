// Tests of doors that walls have been built round, as the page shows them.
import shading { Vec2, vec2 }
import test_tabs { BrowserTab, css }
import ./page_helpers {
  accounts, color_at, drag, duties, is_brass, is_green, is_ivory, is_steel, keepers, let_pass,
  open_hall, open_touch_hall, press, room_count, run_to, spot, take_picture, tape_colors,
}

with test_tabs

// A padlock is steel where bricks are brass.
fn shows_bricks(tab: BrowserTab, door: Vec2) -> Bool {
  on_bricks = [vec2(0, 0), vec2(-0.5, 0.55), vec2(0.5, 0.55), vec2(-0.5, -0.55), vec2(0.5, -0.55)]
  on_bricks.all(offset => is_brass(color_at(tab, door + offset)))
    and not is_steel(color_at(tab, door + vec2(0, -1.04)))
    and not tape_colors(tab, door).any(is_green)
}

const four_walled_off: List<Text> = List.filled(4, "Walled off") + ["Working"]

test "a second room round the swan walls off its four doors, until the eraser opens one" {
  set_time_limit(16m)
  tab = open_hall()
  tab.click("Pause")
  drag(tab, spot(17, 21), spot(28, 21))
  expect duties(tab) == four_walled_off
  tab.type("Szilárd's hours", "Never")
  expect duties(tab) == four_walled_off
  tab.hover("Pause")
  take_picture(tab)
  doors = [spot(17, 11), spot(25, 26), spot(17, 31), spot(10, 16), spot(36, 14)]
  expect doors.map(door => shows_bricks(tab, door)) == [true, true, true, true, false]

  tab.click("Erase")
  press(tab, spot(17, 9))
  take_picture(tab)
  expect duties(tab)[0] == "Working" and not shows_bricks(tab, doors[0])
  run_to(tab, "Day 1, 18:00")
  expect accounts(tab)[..4].map(account => account.starts_with("0 squares"))
    == [false, true, true, true]

  tab.click("Undo")
  expect duties(tab)[..4] == four_walled_off[..4]
}

test "a sleeping demon's door reads Walled off too, in words that fit a phone, and can be wiped" {
  set_time_limit(8m)
  tab = open_touch_hall(390, 800)
  tab.click("Wipe Maxwell's tape whenever it's full")
  let_pass(tab, 12s)
  tab.click("Pause")
  expect duties(tab)[0] == "Asleep"
  one_line = tab.bounding_boxes(css(".duty"))[0].height

  drag(tab, spot(17, 21), spot(28, 21))
  expect duties(tab)[0] == "Walled off" and tab.bounding_boxes(css(".duty"))[0].height == one_line
  expect not tab.overflows_horizontally(css("html, .roster ul, .duty"))

  squares = css(".roster li:first-child .tape :is(.hot, .cold)")
  expect tab.count(squares) == 48
  tab.click("Wipe Maxwell's tape")
  expect tab.count(squares) == 0 and duties(tab)[0] == "Walled off"
}

test "the furnace wipes the tape of a door that's walled off, and a reload leaves it walled off" {
  set_time_limit(8m)
  tab = open_hall()
  for name in keepers(tab) { tab.click("Wipe {name}'s tape whenever it's full") }
  run_to(tab, "Day 1, 12:00")
  expect duties(tab) == List.filled(5, "Asleep")

  drag(tab, spot(17, 21), spot(28, 21))
  tab.click("Wipe Maxwell's tape whenever it's full")
  run_to(tab, "Day 1, 13:00")
  expect duties(tab)[0] == "Walled off"
  expect tab.count(css(".roster li:first-child .tape :is(.hot, .cold)")) == 0
  expect accounts(tab)[0].starts_with("48 squares used")
  expect tab.texts(css(".spent")) == ["48 work spent"]

  tab.reload()
  expect duties(tab) == four_walled_off
}

test "after the gaps beside a door are mended or undone, it's drawn shut when nothing is in it" {
  set_time_limit(16m)
  tab = open_hall()
  tab.click("Pause")
  tab.click("Erase")
  for column in [15, 19] { press(tab, spot(column, 11)) }
  run_to(tab, "Day 1, 10:00")
  tapes = tab.texts(css(".account, .books"))
  if each(false, true) {
    for _ in 0..2 { tab.click("Undo") }
  } else {
    tab.click("Wall")
    drag(tab, spot(13, 11), spot(21, 11))
  }

  expect room_count(tab) == 3 and tab.texts(css(".account, .books")) == tapes
  for name in ["Maxwell", "Landauer"] { tab.type("{name}'s hours", "Never") }
  run_to(tab, "Day 1, 18:00")
  for name in ["Maxwell", "Landauer"] { tab.type("{name}'s hours", "Always") }
  let_pass(tab, 1s)
  take_picture(tab)
  for door in [spot(17, 11), spot(17, 31)] {
    expect [F32(-0.2), 0.2].all(x => is_ivory(color_at(tab, door + vec2(x, 0))))
  }
}
