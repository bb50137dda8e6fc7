// Tests of the ways to work in the hall, other than with one mouse.
import test_tabs { css }
import ./looking { open_hall, slide, spot, touch }

with test_tabs

test "a second finger doesn't drag the eraser through the walls between the two" {
  set_time_limit(8m)
  tab = open_hall()
  tab.click("Pause")
  tab.click("Erase")
  touch(tab, spot(3, 21), 1)
  touch(tab, spot(31, 21), 2)
  slide(tab, spot(3, 23), 1)
  expect tab.count(css(".reading")) == 3
}
