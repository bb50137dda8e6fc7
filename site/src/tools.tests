// Tests of what each tool does to the hall, with a mouse.
import test_tabs { css }
import ./page_helpers {
  color_at, drag, is_brass, is_ivory, keepers, let_pass, open_hall, open_paused, point_at, press,
  room_count, saved_layout, spot, take_picture, wall_count,
}
import ./play/game_helpers { cell_at }
import ./rules/demon { Name }

with test_tabs

test "a drag sketches a room and then builds it, and the eraser opens it again" {
  set_time_limit(8m)
  tab = open_hall()
  tab.click("Pause")
  point_at(tab, spot(31, 35))
  tab.pointer_down()
  point_at(tab, spot(35, 35))
  take_picture(tab)
  expect is_ivory(color_at(tab, spot(27, 35))) and room_count(tab) == 3

  tab.pointer_up()
  tab.click("Erase")
  take_picture(tab)
  expect is_brass(color_at(tab, spot(27, 35))) and room_count(tab) == 4

  drag(tab, spot(31, 35), spot(24, 35))
  take_picture(tab)
  expect not is_brass(color_at(tab, spot(27, 35))) and room_count(tab) == 3
}

test "a wall across the hall takes doors, until the demons run out" {
  set_time_limit(8m)
  tab = open_hall()
  tab.click("Pause")
  tab.click("Wall")
  drag(tab, spot(0, 38), spot(52, 38))
  expect room_count(tab) == 4

  tab.click("Door")
  expect tab.is_visible("Press a wall to put a door in it. Press a door to wipe its tape.")
  press(tab, spot(4, 4))
  expect tab.is_visible("A door needs a wall with floor on both sides, away from other doors.")
  for column in [25, 29, 33] { press(tab, spot(column, 38)) }
  expect keepers(tab)[5..] == ["Boltzmann", "Loschmidt", "Kelvin"]
  press(tab, spot(37, 38))
  expect tab.is_visible("All eight demons have doors. Erase one to free its demon.")
  expect tab.is_visible("8 of 8 have doors")
}

test "a door with one room on both of its sides faces away from the swan" {
  set_time_limit(8m)
  tab = open_paused(:bare, "Wall")
  for row in [8, 34] { drag(tab, spot(17, row), spot(27, row)) }
  tab.click("Door")
  for row in [8, 34] { press(tab, spot(22, row)) }
  expect room_count(tab) == 1

  doors = (try saved_layout(tab, :bare)).plan.doors()
  expect doors.map(((cell, door)) => (cell, door.keeper, door.outside.down))
    == [(cell_at(22, 8), Name.maxwell, -1), (cell_at(22, 34), Name.szilard, 1)]
}

test "walls that would fill a closed room stop short of its last cell, and can all be undone" {
  set_time_limit(8m)
  tab = open_hall()
  tab.type("Scene", "The bare hall")
  tab.reload()
  tab.click("Pause")
  drag(tab, spot(10, 10), spot(12, 10))
  expect wall_count(tab, :bare) == 12

  tab.click("Wall")
  for row in 9..=11 { drag(tab, spot(8, row), spot(12, row)) }
  expect wall_count(tab, :bare) == 20
  expect saved_layout(tab, :bare)?.plan.at(cell_at(10, 11)) == :floor

  for _ in 0..4 { tab.click("Undo") }
  expect wall_count(tab, :bare) == 0 and tab.has_text(css(".books"), "2,400 particles")
}

test "a candle goes out when a key chooses another tool" {
  set_time_limit(8m)
  tab = open_hall()
  tab.click("Candle")
  point_at(tab, spot(17, 21))
  tab.pointer_down()
  tab.press("1")
  let_pass(tab, 5s)
  expect tab.texts(css("dd"))[0] == "100%"
}
