// Tests of the shortcuts and the help, wherever the focus is and whatever the window's size.
import test_tabs { css, wait }
import ./looking { open_hall }

with test_tabs

test "shortcuts work while a list has the focus, and leave its choice as it is" {
  set_time_limit(8m)
  tab = open_hall()
  wait(3s)
  tab.press_in("Maxwell's rule", "p")
  tab.press("4")
  expect tab.attribute("Pause", "aria-pressed") == "true"
  expect tab.texts(css("[aria-label=Tools] [aria-pressed=true]")) == ["Erase"]
  expect tab.value("Maxwell's rule") == "sort"

  tab.press_in("Scene", "h")
  expect tab.attribute("Hurry", "aria-pressed") == "true"
  expect tab.value("Scene") == "icehouse" and tab.texts(css("time")) == ["Day 1, 06:30"]
}
