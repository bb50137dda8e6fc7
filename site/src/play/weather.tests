import ../rules/lattice { Cell }
import ../rules/particle { Particle, Speed }
import ../rules/plan { Plan }

const far_away = Vec2 { x: -100, y: -100 }

// Blows on a hundred particles that are held still in one cell, with a window to their west.
fn after_weather(cell: Cell, speed: Speed, ticks: Int, swan_at: Vec2) -> Hall {
  var floor = Plan(), dice = random.new(1)
  floor.set(21 * lattice.columns, :window)
  var inside = Hall.new(floor, List.filled(100, Particle { cell, heading: :west, speed }))
  for _ in 0..200 { blow(edit inside, Sky.at(ticks), swan_at, edit dice) }
  inside
}

fn fast_count(inside: Hall) -> Int { inside.particles.count(one => one.speed == :fast) }

test "the sun heats the gas that it falls on, and no other" {
  (lit, shaded) = (21 * lattice.columns + 26, 21 * lattice.columns + 5)
  expect fast_count(after_weather(lit, :slow, 400, far_away)) > 50
  expect fast_count(after_weather(shaded, :slow, 400, far_away)) == 0
}

test "a window cools hot gas, and warms cold gas" {
  by_window = 21 * lattice.columns + 1
  expect after_weather(by_window, :fast, 1000, far_away).gained < -90
  expect after_weather(by_window, :slow, 1000, far_away).gained > 90
}

test "ice gains heat by day, more in the sun, and none at night" {
  (corner, lit) = (lattice.columns + 1, Vec2 { x: 26, y: 19 })
  expect 40 * 3 < after_weather(corner, :fast, 400, far_away).gained < 80 * 3
  expect after_weather(corner, :fast, 400, lit).gained > 140 * 3
  expect after_weather(corner, :fast, 1000, lit).gained == 0
}

test "the fifth day's sun is twice as strong as the first's" {
  (first_noon, fifth_noon) = (400, 400 + 4 * sky.ticks_per_day)
  (corner, lit) = (lattice.columns + 1, 21 * lattice.columns + 26)
  expect 100 * 3 < after_weather(corner, :fast, fifth_noon, far_away).gained < 140 * 3

  // About 30 in 100 stay slow on the first day, and so about 9 do on the fifth.
  expect fast_count(after_weather(lit, :slow, first_noon, far_away)) < 80
  expect fast_count(after_weather(lit, :slow, fifth_noon, far_away)) > 83
}

test "a candle heats what's under it, and nothing else" {
  cell = 21 * lattice.columns + 26
  var inside = Hall.new(
    Plan(),
    [cell, cell + 3].map(at => Particle { cell: at, heading: :west, speed: :slow }),
  )
  burn(edit inside, geometry.center_of(cell), far_away)
  expect inside.particles.map(one => one.speed) == [:fast, :slow] and inside.gained == 3

  burn(edit inside, far_away, far_away)
  expect inside.gained == 3 + 4 * 3
}
