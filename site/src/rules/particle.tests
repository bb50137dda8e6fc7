fn going(heading: Heading, speed: Speed) -> Particle { Particle { cell: 0, heading, speed } }

test "equals that meet head on swerve, to either side" (speed: Speed) {
  (a, b) = (going(:east, speed), going(:west, speed))
  expect collide(a, b, true) == (going(:south_east, speed), going(:north_west, speed))
  expect collide(a, b, false) == (going(:north_east, speed), going(:south_west, speed))
}

test "a fast and a slow particle that meet at a wide angle trade speeds" {
  (fast, slow) = (going(:east, :fast), going(:south_west, :slow))
  expect collide(fast, slow, true) == (going(:north_east, :slow), going(:south_east, :fast))
  expect collide(slow, fast, true) == (going(:south_east, :fast), going(:north_east, :slow))
}

test "a fast particle overtakes a slow one" {
  (fast, slow) = (going(:east, :fast), going(:east, :slow))
  expect collide(fast, slow, true) == (fast, slow)
}
