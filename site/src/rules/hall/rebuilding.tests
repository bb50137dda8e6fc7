import random
import ../../play/rooms

const doorway = Tile.door(Door { keeper: :kelvin, outside: :north_east })

fn walled(cells: [Cell]) -> Plan {
  var floor = Plan()
  for cell in cells { floor.set(cell, :wall) }
  floor
}

fn gas_on(floor: Plan, cells: [Cell], heading: Heading = :east) -> Hall {
  Hall.new(floor, cells.map(cell => Particle { cell, heading, speed: :fast }))
}

// It's none if it was refused.
fn to_plan(standing: Hall, wanted: Plan) -> Hall? {
  var hall = copy standing
  if hall.rebuild(wanted, :refuse) { hall } else { none }
}

fn rebuilt(standing: Hall, wanted: Plan) -> Hall {
  to_plan(standing, wanted) else panic("it was refused")
}

test "a thin wall pushes each particle to the floor beside it" {
  wall = lattice.ring(middle, 6)
  for index, one in rebuilt(gas_on(Plan(), wall), walled(wall)).particles {
    expect lattice.hops_between(one.cell, wall[index]) == 1
  }
}

test "a wall pushes gas aside, but can't crush it" {
  var hall = gas_on(Plan(), [middle])
  for stroke in [[middle][..], lattice.ring(middle + 1, 1), [middle + 1]] {
    expect hall.rebuild(hall.plan.with_walls(stroke), :drive_along(stroke))
    expect hall.particles[0].cell == middle + 1
  }

  expect hall.plan == walled(lattice.ring(middle + 1, 1))
}

test "a block that's full of gas comes back whole, even in a corner" {
  center = each(middle, 0, lattice.cell_count - 1)
  block = lattice.disc(center, 6).filter(cell => not lattice.is_on_edge(cell))
  after = rebuilt(gas_on(Plan(), block), walled(block))
  expect after.plan == walled(block) and after.particles.size == block.size
  expect after.particles.all(one => lattice.hops_between(one.cell, center) == 7)
}

test "a sealed pocket can be filled just if it has no gas" {
  (hollow, solid) = (walled(lattice.ring(middle, 2)), walled(lattice.disc(middle, 2)))
  expect to_plan(gas_on(hollow, [middle + 1]), solid) is none
  expect rebuilt(gas_on(hollow, [middle + 3]), solid).plan == solid
}

test "a door comes back round gas that's passing through, and pushes out gas that would be stuck" {
  var wanted = walled([middle - 1, middle + 1])
  wanted.set(middle, doorway)
  heading = each(Heading.all)
  after = rebuilt(gas_on(Plan(), [middle], heading: heading), wanted)
  expect after.plan == wanted
  expect (after.particles[0].cell == middle) == (heading.down != 0)
}

test "a door that was walled in comes back round the gas that it had" {
  var wanted = walled(lattice.disc(middle, 2))
  wanted.set(middle, doorway)
  before = gas_on(walled(lattice.ring(middle, 2)), [middle])
  expect rebuilt(before, wanted).particles == before.particles
}

test "no wall pushes gas into a doorway, even if it has nowhere else to go" {
  var wanted = walled(lattice.disc(middle - 1, 2).filter(cell => lattice.column_of(cell) < 26))
  wanted.set(middle, doorway)
  pushed = rebuilt(gas_on(Plan(), [middle - 1], heading: :north_east), wanted).particles[0]
  expect wanted.at(pushed.cell) == :floor

  wanted = walled(lattice.disc(middle, 2))
  wanted.set(middle, doorway)
  near = each(lattice.ring(middle, 1))
  expect to_plan(gas_on(walled(lattice.ring(middle, 2)), [near]), wanted) is none
}

// Each cell is a wall with this chance in ten.
fn rubble(cells: [Cell], chance: Int, edit dice: random.Rng) -> Plan {
  var walls = List<Cell>()
  for cell in cells {
    if dice.below(10) < chance { walls.push(cell) }
  }

  walled(walls)
}

test "it's refused just if some gas has no way to any floor that stays" (seed: Int) {
  var dice = random.new(seed)
  site = lattice.disc(middle, 4)
  (floor, wanted) = (rubble(site, 6, edit dice), rubble(site, 9, edit dice))
  open = site.filter(cell => floor.at(cell) == :floor)
  before = gas_on(floor, open)

  // A way out may go over whatever is floor in either plan.
  both = walled(site.filter(cell => floor.at(cell) == :wall and wanted.at(cell) == :wall))
  is_sealed_in = rooms.of_plan(both).any(room => {
    room.cells.any(cell => open.has(cell)) and room.cells.all(cell => wanted.at(cell) == :wall)
  })

  expect to_plan(before, wanted)?.plan == if is_sealed_in { none } else { some(wanted) }
}

test "a door that comes back leaves gas that's passing through, whatever else is in its cell" {
  var wanted = walled([middle - 1, middle + 1])
  wanted.set(middle, doorway)
  gas = [Heading.east, :north_east].map(heading => Particle { cell: middle, heading, speed: :fast })
  after = rebuilt(Hall.new(Plan(), gas), wanted)
  expect after.particles.map(one => lattice.hops_between(one.cell, middle)) == [1, 0]
}

test "gas isn't sent through a door that stands, even one that's to be turned" {
  var floor = walled(lattice.ring(middle, 1)), wanted = walled(lattice.disc(middle, 1))
  floor.set(middle + 1, doorway)
  wanted.set(middle + 1, each(doorway, Tile.door(Door { keeper: :kelvin, outside: :south_west })))
  expect to_plan(gas_on(floor, [middle]), wanted) is none
}
