import ../game_helpers { by_hand, run }

test "another try keeps the walls and the orders, and starts all else afresh" {
  var played = Game.new(:bare, 1)
  played.build_walls(lattice.ring(played.scene.swan, 8))
  played.add_door(geometry.center_of(played.scene.swan - 8 * lattice.columns))
  played.instruct(:maxwell, Orders { ..by_hand, rule: :pump })
  run(edit played, 100)

  next = played.again(2)
  keeper = next.hall.fixtures.demon(:maxwell)
  expect next.hall.plan == played.hall.plan and next.ticks == 0
  expect (keeper.rule, keeper.wipes_when_full, keeper.decisions) == (:pump, false, 0)
}

test "each try has its own gas" {
  played = Game.new(:bare, 1)
  expect played.again(2).hall.particles != played.again(3).hall.particles
}

test "a hall that's walled up as far as it can be still has its gas, and can be tried again" {
  var played = Game.new(:bare, 1)
  played.build_walls(lattice.cells_where(_ => true))
  run(edit played, 3)
  open = lattice.cells_where(cell => played.hall.plan.at(cell) == :floor)
  expect open.size < 10
  for gas in [played.hall.particles, played.again(2).hall.particles] {
    expect gas.count(one => open.has(one.cell)) == 2400
  }
}
