import ../../rules/demon { Way }
import ../game_helpers { by_hand, cell_at, run }

// Adds a door in a wall that runs from left to right, and tells which way up through it is.
fn way_up_through_new_door(edit played: Game, cell: Cell) -> Way {
  played.add_door(geometry.center_of(cell))
  :door(door) = played.hall.plan.at(cell) else panic("there's no door")
  expect door.way_of(:north_east) == door.way_of(:north_west)
  door.way_of(:north_east)
}

test "a new door faces out of the swan's room, or else out of the smaller one" {
  var played = Game.new(:icehouse, 1)
  expect way_up_through_new_door(edit played, cell_at(21, 11)) == :outward
  expect way_up_through_new_door(edit played, cell_at(21, 31)) == :inward

  played.build_walls(lattice.ring(played.scene.furnace, 6))
  expect way_up_through_new_door(edit played, cell_at(43, 26)) == :outward
  expect played.add_door(geometry.center_of(cell_at(43, 38))) fails DoorRefusal.no_demon
  expect played.add_door(geometry.center_of(cell_at(5, 38))) fails DoorRefusal.no_wall
}

test "a door has one side that's out, whichever way a wall is later drawn through it" {
  var played = Game.new(:bare, 1)
  (site, along) = (cell_at(10, 10), each(Heading.east, Heading.south_east, Heading.south_west))
  played.build_walls([site])
  played.add_door(geometry.center_of(site))
  posts = [along, along.reversed()].filter_map(heading => lattice.neighbor(site, heading))
  is_carved_from_a_block = each(false, true)
  if is_carved_from_a_block {
    played.build_walls(lattice.ring(site, 1))
    played.tear_down(lattice.ring(site, 1).filter(cell => not posts.has(cell)))
  } else {
    played.build_walls(posts)
  }

  // Both of these cross the wall from the same side.
  :door(door) = played.hall.plan.at(site) else panic("there's no door")
  expect door.way_of(along.right()) == door.way_of(along.right().right())
}

test "turning a door swaps all of its ways, and a wall that's drawn over it leaves it standing" {
  var played = Game.new(:icehouse, 1)
  var expected = copy played.hall.plan
  expected.set(cell_at(25, 26), :door(Door { keeper: :szilard, outside: :north_west }))
  played.turn_door(:szilard)
  played.turn_door(:kelvin)
  played.build_walls(lattice.ring(played.scene.swan, 10))
  expect played.hall.plan == expected
}

test "one gap joins two rooms' readings, and mending it parts them" {
  var played = Game.new(:icehouse, 1)
  played.tear_down([cell_at(14, 11)])
  expect played.survey.readings().size == 2
  played.build_walls([cell_at(14, 11)])
  expect played.survey.readings().size == 3
}

test "tearing down a door and building it again doesn't wipe its tape" {
  var played = Game.new(:icehouse, 1)
  run(edit played, 30)
  tape = copy played.hall.fixtures.demon(:maxwell).tape
  played.tear_down([cell_at(17, 11)])
  expect not played.keepers().has(:maxwell)

  played.add_door(geometry.center_of(cell_at(20, 11)))
  expect played.keepers().has(:maxwell)
  expect played.hall.fixtures.demon(:maxwell).tape == tape and tape.size > 5
}

test "no amount of building touches the frame, the plinth or the furnace" (
  strokes: List<(Cell, Cell, Bool)>,
) {
  var played = Game.new(:icehouse, 1)
  before = copy played.hall.plan
  for (from, to, builds) in strokes[..min(strokes.size, 4)] {
    if builds {
      played.build_walls(drafting.line(from, to))
    } else {
      played.tear_down(drafting.line(from, to))
    }

    played.tick()
  }

  for cell in lattice.cells_where(
    cell => before.at(cell) is :frame | :window | :plinth | :furnace
  ) {
    expect played.hall.plan.at(cell) == before.at(cell)
  }
}

// ## Going back

test "a swan's room that was erased comes back with its doors, and leaves the rest of the game" {
  var played = Game.new(:icehouse, 1)
  run(edit played, 40)
  earlier = played.layout()
  played.tear_down(lattice.ring(played.scene.swan, 10))
  run(edit played, 40)
  before = copy played
  expect before.survey.readings().size == 2 and before.keepers() == [Name.brillouin]

  expect played.return_to(earlier)
  expect played.layout() == earlier and played.survey.readings().size == 3
  expect played.hall.fixtures == before.hall.fixtures and played.ticks == 80
}

test "a game whose erasing is taken back at once plays on as if there had been none" {
  var played = Game.new(:divided, 1)
  run(edit played, 40)
  var twin = copy played
  expect played.hall.particles.any(one => played.hall.plan.at(one.cell) is :door(_))
  played.tear_down(lattice.cells_where(_ => true))
  played.instruct(:kelvin, by_hand)
  expect played.return_to(twin.layout())

  run(edit played, 40)
  run(edit twin, 40)
  expect played.hall == twin.hall and played.survey == twin.survey
}

test "a hall that was walled up as far as it can be comes back, with all of its gas" {
  var played = Game.new(:bare, 1)
  played.build_walls(lattice.cells_where(_ => true))
  earlier = played.layout()
  played.tear_down(lattice.cells_where(_ => true))
  played = played.again(2)
  expect played.return_to(earlier) and played.layout() == earlier
}
