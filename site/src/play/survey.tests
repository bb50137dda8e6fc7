import random
import ../rules/particle { Particle, Speed }

const middle: Cell = 21 * lattice.columns + 26

test "each room has its own temperature, which doesn't blur through a wall" {
  var floor = Plan()
  for cell in lattice.ring(middle, 5) + lattice.ring(middle + 15, 4) { floor.set(cell, :wall) }
  inner = [Speed.fast, :slow, :slow, :slow, :slow].map(speed => Particle {
    cell: middle + 4,
    heading: :east,
    speed,
  })

  outer = List.filled(9, Particle { cell: middle + 6, heading: :east, speed: :fast })
  still = Hall.new(floor, inner + outer)

  var survey = Survey.new(still)
  for _ in 0..50 { survey.update(still) }
  expect survey.readings().map(reading => reading.degrees) == [75, -5, none]
  expect survey.air[middle + 4].total > survey.air[middle - 4].total * 5
}

// The readings of a closed room with this gas in it, at each of 200 ticks.
fn readings_of_room(radius: Int, speeds: [Speed]) -> List<Int?> {
  var floor = Plan(), dice = random.new(1)
  for cell in lattice.ring(middle, radius) { floor.set(cell, :wall) }
  var inside =
    Hall.new(floor, speeds.map(speed => Particle { cell: middle, heading: :east, speed }))
  var survey = Survey.new(inside), seen = List<Int?>()
  for _ in 0..200 {
    inside.step(12, edit dice)
    survey.update(inside)
    seen.push(survey.readings()[1].degrees)
  }

  seen
}

test "a room isn't empty while it has one particle left" {
  expect readings_of_room(5, [:fast]).count(degrees => degrees is none) == 0
}

test "a closed room always reads its own temperature, however little gas it has" {
  (slow, fast) = (each(0..=3), each(0..=3))
  speeds = List.filled(slow, Speed.slow) + List.filled(fast, Speed.fast)
  expected: Int? = if speeds.is_empty() { none } else { (200 * fast / speeds.size + 1) / 2 - 25 }
  for degrees in readings_of_room(each(3, 12), speeds) { expect degrees == expected }
}
