import ../rules/lattice

fn run(edit played: Game, ticks: Int) {
  for _ in 0..ticks { played.tick() }
}

test "the icehouse keeps its swan through the first day, and its books balance" {
  var played = Game.new(:icehouse, 1)
  run(edit played, 1200)
  expect played.hall.fixtures.ice.percent_left() > 80 and played.lasted == 1200
  expect played.hall.particles.size == 2400
  expect played.hall.energy() == played.hall.opening_energy + played.hall.gained
}

test "with no walls, the swan melts on the first day" {
  var played = Game.new(:icehouse, 1)
  for cell in lattice.ring(played.scene.swan, 10) { _ = played.hall.build(cell, :floor) }
  run(edit played, 1000)
  expect played.hall.fixtures.ice.is_gone() and 300 < played.lasted < 1000
}

test "the furnace wipes only the tapes that it's asked to" {
  var played = Game.new(:icehouse, 1)
  played.hall.instruct(:maxwell, :sort, wipes_when_full: false)
  run(edit played, 300)
  expect played.hall.fixtures.demon(:maxwell).decisions == 48
  expect played.hall.fixtures.demon(:szilard).decisions > 96
}
