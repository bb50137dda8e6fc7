import ../play/game { Game }
import ../play/game_helpers { cell_at, run }

test "a wipe sends a spark for each square, from the door to the furnace" {
  var played = Game.new(:icehouse, 1), moving = Motion()
  run(edit played, 20)
  var wiped = copy played.hall
  squares = wiped.fixtures.demon(:maxwell).tape.size
  expect wiped.wipe(:maxwell)
  (door_at, furnace_at) = (center_of(cell_at(17, 11)), center_of(played.scene.furnace))
  moving.follow(wiped, 12, 0)

  moving.follow(wiped, 12, 0.004)
  [first] = in_flight(wiped.plan, moving, furnace_at) else panic("one should have set off")
  expect (first.head - door_at).length() < 3

  moving.follow(wiped, 12, 0.85)
  late = in_flight(wiped.plan, moving, furnace_at)
  expect late.size == squares and (late[0].head - furnace_at).length() < 3

  moving.follow(wiped, 12, 1)
  expect in_flight(wiped.plan, moving, furnace_at).is_empty()
}
