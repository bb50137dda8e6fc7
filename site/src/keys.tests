// Tests of the shortcuts and the help, wherever the focus is and whatever the window's size.
import test_tabs { BrowserTab, becomes_true, css, open_tab, wait }
import ./page_helpers { clock, open_hall }

with test_tabs

test "keys choose a tool, pause the clock and open the help" {
  tab = open_tab("/")
  tab.press("3")
  tab.press("p")
  expect tab.texts(css("[aria-label=Tools] [aria-pressed=true]")) == ["Door"]
  expect tab.attribute("Pause", "aria-pressed") == "true"

  tab.press("?")
  expect tab.has_text(css("dialog"), "uses one of its 48 squares")
  for words in [
    "Day 3, 20:00",
    "70% of it is left, or 60%",
    "7,500 work",
    "is bolted",
    "heat out",
  ] {
    expect tab.has_text(css("dialog"), words)
  }

  tab.click("Back to the hall")
  expect tab.count(css("dialog")) == 0
}

test "holding P pauses the clock, and leaves it paused" {
  tab = open_tab("/")
  tab.key_down("p")
  tab.key_repeat("p")
  tab.key_up("p")
  expect tab.attribute("Pause", "aria-pressed") == "true"
}

test "a key that's held does just what a tap of it does" {
  key = each("abcdefghijklmnopqrstuvwxyz0123456789".chars.map(letter => "{letter}"))
  (tapped, held) = (open_tab("/"), open_tab("/"))
  tapped.press(key)
  held.key_down(key)
  for _ in 0..2 {
    held.key_repeat(key)
    expect held.screen() == tapped.screen()
  }
}

test "shortcuts work while a list has the focus, and leave its choice as it is" {
  set_time_limit(8m)
  tab = open_hall()
  wait(3s)
  tab.press_in("Maxwell's rule", "p")
  tab.press("4")
  expect tab.attribute("Pause", "aria-pressed") == "true"
  expect tab.texts(css("[aria-label=Tools] [aria-pressed=true]")) == ["Erase"]
  expect tab.value("Maxwell's rule") == "sort"

  tab.press_in("Scene", "h")
  expect tab.attribute("Hurry", "aria-pressed") == "true"
  expect tab.value("Scene") == "icehouse" and clock(tab) == "Day 1, 06:30"
}

test "each shortcut does the same at every stop of the Tab key" {
  set_time_limit(8m)
  key = each("1", "2", "3", "4", "5", "p", "h", "?")
  (plain, tabbed) = (open_tab("/"), open_tab("/"))

  // This goes once round the page, whatever controls it has.
  for _ in 0..tabbed.count(css("button, select, input, textarea, a, [tabindex]")) {
    tabbed.press("tab")

    // The second key changes the tool, so that the next stop has something to change back.
    for pressed in [key, "escape", if key == "1" { "2" } else { "1" }] {
      for tab in [plain, tabbed] { tab.press(pressed) }
      expect tabbed.screen() == plain.screen()
    }
  }
}

test "the arrow keys still work each list" {
  tab = open_tab("/")
  tab.press_in("Maxwell's rule", "down")
  expect tab.value("Maxwell's rule") == "vent"
  tab.press_in("Scene", "down")
  expect tab.value("Scene") == "divided" and tab.is_visible("8 of 8 have doors")
}

const heading = css("dialog h2")

// Whether all of the target is inside the dialog's box, and that's inside the window.
fn is_in_sight(tab: BrowserTab, target: Str, window_height: Int) -> Bool {
  (box, frame) = (tab.bounding_box(target), tab.bounding_box(css("dialog")))
  0.0 <= frame.y <= box.y and box.y + box.height <= frame.y + frame.height <= F64(window_height)
}

test "in a short window, the help opens at its heading, by its button and by its key" {
  tab = open_tab("/")
  tab.resize(844, 390)
  tab.click("How it works")
  expect tab.texts(heading) == ["How it works"] and is_in_sight(tab, heading, 390)
  tab.click("Back to the hall")
  expect tab.count(css("dialog")) == 0

  tab.press("?")
  expect is_in_sight(tab, heading, 390)
}

test "at any size the help opens at its heading, and scrolls and closes by pointer and by keyboard" {
  set_time_limit(8m)
  (width, height) = (each(320, 844, 1280), each(200, 390, 568, 800))
  tab = open_tab("/")
  tab.resize(width, height)
  tab.click("How it works")
  expect is_in_sight(tab, heading, height)
  tab.scroll_by(css("dialog"), 0, 2000)
  expect becomes_true(2s, () => is_in_sight(tab, "Back to the hall", height))
  tab.click("Back to the hall")

  tab.press("?")
  expect is_in_sight(tab, heading, height)
  tab.press("end")
  expect becomes_true(2s, () => is_in_sight(tab, "Back to the hall", height))
  tab.press("escape")

  tab.press("?")
  expect is_in_sight(tab, heading, height)
  tab.press("tab")
  expect tab.is_focused("Back to the hall") and is_in_sight(tab, "Back to the hall", height)
  tab.press("enter")
  expect tab.count(css("dialog")) == 0
}
