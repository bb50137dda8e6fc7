// Tests of what each tool does to the hall, with a mouse.
import test_tabs { css }
import ./page_helpers {
  drag, open_hall, open_paused, press, room_count, saved_layout, spot, wall_count,
}
import ./play/game_helpers { cell_at }
import ./rules/demon { Name }

with test_tabs

test "a door with one room on both of its sides faces away from the swan" {
  set_time_limit(8m)
  tab = open_paused(:bare, "Wall")
  for row in [8, 34] { drag(tab, spot(17, row), spot(27, row)) }
  tab.click("Door")
  for row in [8, 34] { press(tab, spot(22, row)) }
  expect room_count(tab) == 1

  doors = (try saved_layout(tab, :bare)).plan.doors()
  expect doors.map(((cell, door)) => (cell, door.keeper, door.outside.down))
    == [(cell_at(22, 8), Name.maxwell, -1), (cell_at(22, 34), Name.szilard, 1)]
}

test "walls that would fill a closed room stop short of its last cell, and can all be undone" {
  set_time_limit(8m)
  tab = open_hall()
  tab.type("Scene", "The bare hall")
  tab.reload()
  tab.click("Pause")
  drag(tab, spot(10, 10), spot(12, 10))
  expect wall_count(tab, :bare) == 12

  tab.click("Wall")
  for row in 9..=11 { drag(tab, spot(8, row), spot(12, row)) }
  expect wall_count(tab, :bare) == 20
  expect saved_layout(tab, :bare)?.plan.at(cell_at(10, 11)) == :floor

  for _ in 0..4 { tab.click("Undo") }
  expect wall_count(tab, :bare) == 0 and tab.has_text(css(".books"), "2,400 particles")
}
