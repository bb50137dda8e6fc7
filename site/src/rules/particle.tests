fn going(heading: Heading, speed: Speed) -> Particle { Particle { cell: 0, heading, speed } }

test "equals that meet head on swerve, to either side" (speed: Speed) {
  (a, b) = (going(:east, speed), going(:west, speed))
  expect collide(a, b, true) == (going(:south_east, speed), going(:north_west, speed))
  expect collide(a, b, false) == (going(:north_east, speed), going(:south_west, speed))
}

test "a fast and a slow particle that meet at a wide angle trade speeds" {
  (fast, slow) = (going(:east, :fast), going(:south_west, :slow))
  expect collide(fast, slow, true) == (going(:north_east, :slow), going(:south_east, :fast))
  expect collide(slow, fast, true) == (going(:south_east, :fast), going(:north_east, :slow))
}

test "a fast particle overtakes a slow one" {
  (fast, slow) = (going(:east, :fast), going(:east, :slow))
  expect collide(fast, slow, true) == (fast, slow)
}

// A pair's energy and momentum, worked out apart from the tables.
fn totals(a: Particle, b: Particle) -> (Int, Int, Int) {
  steps = [(2, 0), (1, 1), (-1, 1), (-2, 0), (-1, -1), (1, -1)]
  var energy = 0, across = 0, down = 0
  for one in [a, b] {
    pace = if one.speed == :fast { 2 } else { 1 }
    energy += pace * pace
    across += pace * steps[Int(one.heading)].0
    down += pace * steps[Int(one.heading)].1
  }

  (energy, across, down)
}

test "a pair deflects just if it has another outcome with the same energy and momentum" {
  kinds = Heading.all.flat_map(heading => Speed.all.map(speed => going(heading, speed)))
  pairs = kinds.flat_map(a => kinds.map(b => (a, b)))
  for (a, b) in pairs {
    others = pairs.filter(((c, d)) => totals(c, d) == totals(a, b) and c != a and c != b)
    for swerves_right in [true, false] {
      outcome = collide(a, b, swerves_right)
      expect if others.is_empty() { outcome == (a, b) } else { others.has(outcome) }
    }
  }
}
