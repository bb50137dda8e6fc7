// The ways that a game begins: in a scene, on a saved layout, or after another.
part of game

pub fn Game.new(scene: Scene, seed: Int) -> Game { Game.on_plan(scene, scene.plan(), seed) }

// A new swan and new gas, with this game's walls, doors and orders.
pub fn Game.again(self, seed: Int) -> Game {
  claim result.scene == @scene and result.hall.plan == @hall.plan and result.ticks == 0
  claim result.hall.fixtures.has_orders_of(@hall.fixtures)
  claim result.hall.fixtures.has_blank_accounts()

  Game.on_layout(@scene, @layout(), seed)
}

// A new game on a layout that was saved, or on the scene's own if that one doesn't fit.
pub fn Game.restore(scene: Scene, saved: Layout, seed: Int) -> Game {
  spec floor = result.hall.plan
  claim result.scene == scene and result.ticks == 0
  claim result.hall.fixtures.has_blank_accounts()

  // What the player built comes back exactly, and nothing is taken from a plan that doesn't fit.
  claim if saved.fits(scene.plan()) {
    saved.has_orders_of(result.hall.fixtures)
      and (floor == saved.plan or not saved.plan.has_one_sided_doors())
  } else {
    floor == scene.plan()
  }

  // Whatever was saved, the hall is sound.
  claim floor == scene.plan()
    or (floor.has_permanent_tiles_of(scene.plan())
      and floor.gives_no_demon_two_doors()
      and floor.has_one_sided_doors()
      and any cell: Cell { floor.at(cell) == :floor })

  if not saved.fits(scene.plan()) { return Game.new(scene, seed) }
  var next = Game.on_layout(scene, saved, seed)

  // Only a layout that was written by hand can have a door that this turns.
  next.turn_sideways_doors()
  next
}

fn Game.on_layout(scene: Scene, built: Layout, seed: Int) -> Game {
  claim result.scene == scene and result.hall.plan == built.plan and result.ticks == 0
  claim built.has_orders_of(result.hall.fixtures)
  claim result.hall.fixtures.has_blank_accounts()

  var next = Game.on_plan(scene, built.plan, seed)
  for name in Name.all { next.instruct(name, built.orders_for(name)) }
  next
}

fn Game.on_plan(scene: Scene, floor: Plan, seed: Int) -> Game {
  var dice = random.new(seed)
  opening = scene.hall(floor, edit dice)
  Game { scene, survey: Survey.new(opening), hall: opening, dice }
}
