const here: Cell = 20 * lattice.columns + 20
const noon = 12
const door = Tile.door(plan.Door { keeper: :szilard, outside: :east })

fn plan_with(tile: Tile) -> Plan {
  var floor = Plan()
  floor.set(here + 1, tile)
  floor
}

fn eastward(speed: Speed) -> Particle { Particle { cell: here, heading: :east, speed } }

test "a particle hops onto the floor, and bounces off a wall" {
  var fixtures = Fixtures()
  expect fixtures.hop(Plan(), eastward(:slow), noon, 0)
    == Particle { cell: here + 1, heading: :east, speed: :slow, is_midway: true }
  expect fixtures.hop(plan_with(:wall), eastward(:fast), noon, 0)
    == Particle { cell: here, heading: :west, speed: :fast, has_bounced: true }
}

test "a door's own keeper sorts the particles that come from each side" {
  var fixtures = Fixtures()
  floor = plan_with(door)
  expect fixtures.hop(floor, eastward(:fast), noon, 0).cell == here + 1
  expect fixtures.hop(floor, eastward(:slow), noon, 0).cell == here

  westward = Particle { cell: here + 2, heading: :west, speed: :fast }
  expect fixtures.hop(floor, westward, noon, 0).cell == here + 2
  expect fixtures.hop(floor, Particle { ..westward, speed: :slow }, noon, 0).cell == here + 1
  expect fixtures.demon(:szilard).tape.map(square => square.was_admitted)
    == [true, false, false, true]
  expect fixtures.demon(:maxwell).tape.is_empty()
}

test "a slanting way through a door counts as the straight way beside it does" {
  ways = Heading.all.map(heading => plan.Door { keeper: :szilard, outside: :east }.way_of(heading))
  expect ways == [:outward, :outward, :inward, :inward, :inward, :outward]
}

test "a door with a wall behind it is never asked" {
  var fixtures = Fixtures(), floor = plan_with(door)
  floor.set(here + 2, :wall)
  expect fixtures.hop(floor, eastward(:fast), noon, 0).cell == here
  expect fixtures.demon(:szilard).decisions == 0
}

test "the ice slows a fast particle, and a wipe's heat speeds up a slow one" {
  var fixtures = Fixtures()
  expect fixtures.hop(plan_with(:plinth), eastward(:fast), noon, 0).speed == :slow
  expect fixtures.hop(plan_with(:furnace), eastward(:slow), noon, 0).speed == :slow

  for _ in 0..3 { _ = fixtures.hop(plan_with(door), eastward(:slow), noon, 0) }
  expect fixtures.wipe(:szilard)
  expect fixtures.hop(plan_with(:furnace), eastward(:slow), noon, 0).speed == :fast
}

test "a bolted door is a wall, even with a full tape, but one that's in the doorway goes on" {
  var fixtures = Fixtures()
  (floor, squares) = (plan_with(door), each(0, 48))
  for _ in 0..squares { _ = fixtures.hop(floor, eastward(:slow), noon, 0) }
  fixtures.instruct(:szilard, Orders { rule: :pump, wipes_when_full: true, hours: :not_at_all })
  before = copy fixtures.demon(:szilard)
  for speed in Speed.all {
    expect fixtures.hop(floor, eastward(speed), noon, 0) == eastward(speed).bounced(speed)
    in_doorway = Particle { ..eastward(speed), cell: here + 1 }
    expect fixtures.hop(floor, in_doorway, noon, 0).cell == here + 2
  }

  expect fixtures.demon(:szilard) == before and before.tape.size == squares
}
