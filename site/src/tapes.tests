// Tests of the demons' tapes and their wiping, as the page shows them.
import shading { vec2 }
import test_tabs { BrowserTab, becomes_true, css, open_tab, wait }
import ./page_helpers {
  color_at, drag, is_blue, is_gold, is_green, is_ivory, is_red, is_spark, keepers, let_pass,
  open_hall, press, room_count, spot, take_picture, tape_colors,
}

with test_tabs

test "a full tape puts its demon to sleep, and wiping it turns 48 work into heat" {
  set_time_limit(8m)
  tab = open_hall()
  for name in ["Maxwell", "Szilárd", "Landauer", "Bennett", "Brillouin"] {
    tab.click("Wipe {name}'s tape whenever it's full")
  }

  let_pass(tab, 20s)
  tab.click("Pause")
  take_picture(tab)
  door = spot(17, 11)
  expect tab.count(css(".asleep")) == 5 and tab.count(css(".tape .hot, .tape .cold")) == 5 * 48
  expect not tape_colors(tab, door).any(is_green)
    and not is_red(color_at(tab, door + vec2(0, -1.1)))
  expect is_ivory(color_at(tab, door + vec2(0.62, -0.5))) and not is_ivory(color_at(tab, door))

  expect tab.texts(css(".name")) == ["Maxwell", "Brillouin", "Bennett", "Szilárd", "Landauer"]
  tab.click("Wipe Maxwell's tape")
  expect tab.texts(css(".asleep b")) == ["Szilárd", "Landauer", "Bennett", "Brillouin"]
  expect tab.texts(css("h2 small span")) == ["432 work", "48 heat"]
  (work, waste) = (tab.bounding_box(css(".gauge .work")), tab.bounding_box(css(".gauge .hot")))
  expect (work.width / waste.width).round() == 9.0

  // The sparks are halfway to the furnace.
  wait(500ms)
  take_picture(tab)
  expect List.filled_by(60, step => color_at(tab, vec2(32, 12 + F32(step) * 0.1))).any(is_spark)

  wait(1s)
  take_picture(tab)
  expect tape_colors(tab, door).any(is_green) and not tape_colors(tab, door).any(is_blue)
  heat = color_at(tab, spot(43, 32) + vec2(-0.7, -2.3))
  expect is_red(heat) and not is_gold(heat)
}

test "pressing a door wipes its tape, and builds nothing" {
  set_time_limit(8m)
  tab = open_hall()
  wait(3s)
  tab.click("Pause")
  maxwells_squares = css(".roster li:first-child .tape :is(.hot, .cold)")
  written = tab.count(maxwells_squares)
  press(tab, spot(18, 11))
  expect written > 5 and tab.count(maxwells_squares) == 0
  expect tab.is_visible("2,400 particles · {written} squares wiped")
  expect room_count(tab) == 3

  szilards_squares = css(".roster li:nth-child(2) .tape :is(.hot, .cold)")
  expect tab.count(szilards_squares) > 5
  press(tab, spot(25, 26))
  expect tab.count(szilards_squares) == 0
}

// How each square is drawn, on the first tape in the list.
fn first_tape(tab: BrowserTab) -> List<Text?> {
  List.filled_by(
    48,
    k => tab.attribute(css(".roster li:first-child i:nth-child({k + 1})"), "class"),
  )
}

test "a demon whose door is erased comes back asleep, with the same 48 squares" {
  set_time_limit(8m)
  tab = open_hall()
  when_full = "Wipe Maxwell's tape whenever it's full"
  tab.click(when_full)
  let_pass(tab, 12s)
  tab.click("Pause")
  expect tab.texts(css(".asleep b")).has("Maxwell")
  tape = first_tape(tab)

  tab.click(when_full)
  tab.click("Erase")
  press(tab, spot(17, 11))
  expect not keepers(tab).has("Maxwell")
  tab.click("Pause")
  let_pass(tab, 6s)
  tab.click("Pause")
  tab.click("Door")
  press(tab, spot(21, 11))
  expect tab.texts(css(".asleep b")).has("Maxwell") and first_tape(tab) == tape

  tab.click("Pause")
  expect becomes_true(5s, () => not tab.texts(css(".asleep b")).has("Maxwell"))
}

test "a wipe that the furnace can't pay for is refused, and the player is told" {
  set_time_limit(8m)
  refusal = "The furnace has too little work to wipe that tape."
  tab = open_hall()
  tab.click("Pause")

  // Walled in, the furnace can't shed its heat, and so runs out of work.
  drag(tab, spot(43, 32), spot(48, 32))
  tab.click("Pause")
  wait(1s)
  tab.click("Wipe Maxwell's tape")
  expect not tab.is_visible(refusal)

  tab.click("Hurry")
  let_pass(tab, 12s)
  tab.click("Pause")
  furnace = tab.texts(css("h2 small span"))
  expect tab.count(css(".asleep")) == 5 and not tab.is_visible(refusal)

  tab.click("Wipe Maxwell's tape")
  expect tab.is_visible(refusal)
  expect tab.count(css(".asleep")) == 5 and tab.texts(css("h2 small span")) == furnace
}

test "a demon's two orders are set apart, and outlast a wipe" {
  tab = open_tab("/")
  when_full = "Wipe Bennett's tape whenever it's full"
  tab.type("Bennett's rule", "Only slow in")
  tab.click(when_full)
  expect tab.value("Bennett's rule") == "chill"

  tab.type("Bennett's rule", "Only fast out")
  tab.click("Wipe Bennett's tape")
  expect tab.value("Bennett's rule") == "vent"
    and tab.attribute(when_full, "aria-pressed") == "false"
  expect tab.value("Maxwell's rule") == "sort"
    and tab.count(css(".roster [aria-pressed=true]")) == 4
}
