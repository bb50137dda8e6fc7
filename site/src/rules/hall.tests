const middle: Cell = 21 * lattice.columns + 26

// One particle on each cell of the floor within ten hops of the middle. Half of them are fast.
fn hall_of(floor: Plan) -> Hall {
  var dice = random.new(1)
  cells = lattice.disc(middle, 10).filter(cell => floor.at(cell) == :floor)
  Hall.new(floor, cells.map(cell => Particle {
    cell,
    heading: Heading.all[dice.below(6)],
    speed: Speed.all[dice.below(2)],
  }))
}

// A small room inside a larger one. Every side of it has a door, if `rule` is given.
fn nested_rooms(rule: demon.Rule?) -> Hall {
  var floor = Plan()
  for cell in lattice.ring(middle, 5) + lattice.ring(middle, 11) { floor.set(cell, :wall) }
  chosen = rule else return hall_of(floor)
  for k, outside in Heading.all {
    var cell = middle
    for hop in 0..5 {
      cell = lattice.neighbor(cell, if hop < 3 { outside } else { outside.right() })
        else panic("off the lattice")
    }

    floor.set(cell, :door(Door { keeper: Name.all[k], outside }))
  }

  var hall = hall_of(floor)
  for name in Name.all[..6] {
    hall.instruct(name, Orders { rule: chosen, wipes_when_full: false })
  }

  hall
}

fn run(edit hall: Hall, ticks: Int, wipes: Bool) {
  var dice = random.new(2)
  for _ in 0..ticks {
    hall.step(12, edit dice)
    if not wipes { continue }
    for name in Name.all { _ = hall.wipe(name) }
  }
}

fn inner_gas(hall: Hall) -> List<Particle> {
  hall.particles.filter(one => lattice.hops_between(one.cell, middle) < 5)
}

fn inner_degrees(hall: Hall) -> Int {
  gas = inner_gas(hall)
  100 * gas.count(one => one.speed == :fast) / gas.size + temperature.coldest
}

test "a fast particle goes twice as far as a slow one" {
  var hall = Hall.new(Plan(), [
    Particle { cell: middle, heading: :east, speed: :fast },
    Particle { cell: middle + lattice.columns, heading: :east, speed: :slow },
  ])
  run(edit hall, 10, wipes: false)
  expect hall.particles.map(one => lattice.column_of(one.cell)) == [36, 31]
}

test "particles that meet head on leave by another line" {
  var hall = Hall.new(Plan(), [
    Particle { cell: middle - 2, heading: :east, speed: :fast },
    Particle { cell: middle + 2, heading: :west, speed: :fast },
  ])
  run(edit hall, 5, wipes: false)
  expect hall.particles.map(one => lattice.row_of(one.cell)).sorted() == [18, 24]
}

// Gas that's crowded onto the middle and its six neighbors, one of which is a door.
fn crowd(size: Int, edit dice: Rng) -> Hall {
  var floor = Plan()
  floor.set(middle + 1, :door(Door { keeper: :kelvin, outside: :east }))
  cells = lattice.disc(middle, 1)
  Hall.new(floor, List.filled_by(size, _ => {
    speed = Speed.all[dice.below(2)]
    Particle {
      cell: cells[dice.below(cells.size)],
      heading: Heading.all[dice.below(6)],
      speed,
      is_midway: speed == :slow and dice.below(3) == 0,
    }
  }))
}

test "all who have arrived in a cell of floor collide two by two, and nobody else does" (
  seed: Int,
) {
  var dice = random.new(seed)
  var hall = crowd(each(0, 1, 8, 60), edit dice)
  before = copy hall.particles
  hall.collide(edit dice)

  var paired = List<Int>()
  for cell in lattice.disc(middle, 1).filter(cell => cell != middle + 1) {
    arrived = List
      .filled_by(before.size, index => index)
      .filter(index => before[index].cell == cell and not before[index].is_midway)
    for pair in arrived.chunks(2) {
      [a, b] = pair else continue
      outcomes = [true, false].map(to_right => particle.collide(before[a], before[b], to_right))
      expect outcomes.has((hall.particles[a], hall.particles[b]))
      paired.extend([a, b])
    }
  }

  for index, one in before { expect paired.has(index) or hall.particles[index] == one }
}

test "pairs that meet head on swerve to each side about as often" {
  var hall = Hall.new(
    Plan(),
    List.filled_by(400, index => Particle {
      cell: middle,
      heading: if index % 2 == 0 { :east } else { :west },
      speed: :fast,
    }),
  )
  run(edit hall, 1, wipes: false)
  for heading in [Heading.south_east, :south_west, :north_west, :north_east] {
    expect 70 < hall.particles.count(one => one.heading == heading) < 130
  }
}

test "a new swan slows about two in five of the fast particles that strike it" {
  var floor = Plan()
  floor.set(middle + 1, :plinth)
  var hall =
    Hall.new(floor, List.filled(100, Particle { cell: middle, heading: :east, speed: :fast }))
  run(edit hall, 1, wipes: false)
  expect 26 < hall.particles.count(one => one.speed == :slow) < 56
}

test "a closed room keeps its gas" {
  var hall = nested_rooms(none)
  before = (inner_gas(hall).size, energy_of(inner_gas(hall)))
  run(edit hall, 200, wipes: false)
  expect (inner_gas(hall).size, energy_of(inner_gas(hall))) == before
}

test "doors cool a room while their tapes last, and the heat comes back once they're full" {
  var hall = nested_rooms(:sort)
  expect inner_degrees(hall) > 10
  run(edit hall, 150, wipes: true)
  expect inner_degrees(hall) < -10

  run(edit hall, 600, wipes: false)
  expect Name.all[..6].all(name => hall.fixtures.demon(name).is_full())
  expect inner_degrees(hall) > 10
  expect (hall.energy(), hall.gained) == (hall.opening_energy, 0)
}
