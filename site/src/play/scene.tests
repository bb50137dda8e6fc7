import ./rooms

test "every door stands in a wall, and leads from floor to floor" {
  floor = each(Scene.all).plan()
  for (cell, door) in floor.doors() {
    expect floor.is_passage(cell, door.outside)
    expect Heading.all.count(heading => floor.ahead(cell, heading) == :wall) == 2
  }
}

test "each scene's walls close off the rooms that they're meant to" {
  expect Scene.all.map(scene => rooms.of_plan(scene.plan()).size) == [3, 2, 3, 1]
}

test "no scene gives a demon two doors" {
  keepers = each(Scene.all).plan().doors().map(((_, door)) => door.keeper)
  expect Set.of(keepers).size == keepers.size
}

test "each room begins at its own temperature" {
  var dice = random.new(1)
  gas = Scene.nested.hall(Scene.nested.plan(), edit dice).particles
  for (from, to, degrees) in [(0, 8, -18), (8, 15, 0), (15, 99, 20)] {
    here = gas.filter(one => from < hops_between(one.cell, Scene.nested.swan) < to)
    expect (100 * here.count(one => one.speed == :fast) / here.size - 25 - degrees).abs() <= 6
  }
}
