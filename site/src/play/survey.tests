import ../rules/particle { Particle, Speed }

const middle: Cell = 21 * lattice.columns + 26

test "each room has its own temperature, which doesn't blur through a wall" {
  var floor = Plan()
  for cell in lattice.ring(middle, 5) + lattice.ring(middle + 15, 4) { floor.set(cell, :wall) }
  inner = [Speed.fast, :slow, :slow, :slow, :slow].map(speed => Particle {
    cell: middle + 4,
    heading: :east,
    speed,
  })

  outer = List.filled(9, Particle { cell: middle + 6, heading: :east, speed: :fast })
  still = Hall.new(floor, inner + outer)

  var survey = Survey.new(still)
  for _ in 0..50 { survey.update(still) }
  expect survey.readings().map(reading => reading.degrees) == [75, -5, none]
  expect survey.air[middle + 4].total > survey.air[middle - 4].total * 5
}
