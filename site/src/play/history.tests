import random
import ../rules/demon { Name, Orders, Rule }
import ../rules/lattice { Cell }
import ./game_helpers { cell_at }
import ./geometry

// A game and its history, which are used as the page uses them.
data Player { played: Game, past: History }

fn Player.change(edit self, make: fn(edit Game)) {
  before = @played.layout()
  make(edit @played)
  if @played.layout() != before { @past.add(before, @played.layout()) }
}

fn Player.rub(edit self, cells: [Cell]) {
  before = @played.layout()
  @played.tear_down(cells)
  if @played.layout() != before { @past.add_to_stroke(before) }
}

fn Player.undo(edit self) -> Layout {
  expect @past.can_undo() and @past.take_back(edit @played)
  @played.layout()
}

// Turns a door or gives an order, as `luck` decides.
fn choose(edit played: Game, name: Name, luck: Int) {
  if luck >= Rule.all.size { return played.turn_door(name) }
  played.instruct(name, Orders { rule: Rule.all[luck], wipes_when_full: true })
}

test "undoing goes back through the layouts of a player who does one thing at a time" (seed: Int) {
  var dice = random.new(seed), player = Player { played: Game.new(:icehouse, 1), past: History() }
  var expected = List<Layout>()
  for _ in 0..4 {
    sites = player.played.hall.plan.doors().map(((cell, _)) => cell)
    site = dice.choice(sites) else break
    if dice.below(3) == 0 {
      before = player.played.layout()
      player.change(it => it.build_walls(lattice.disc(site, 2).filter(cell => cell % 3 == 0)))
      if player.played.layout() != before { expected.push(before) }
      continue
    }

    // The twin makes the choices that come during this stroke, before it erases anything.
    var twin = copy player.played
    for cell in [cell_at(dice.below(53), dice.below(43)), site] {
      player.rub(lattice.disc(cell, 1))
      name = dice.choice(player.played.keepers()) else continue
      (luck, before) = (dice.below(10), twin.layout())
      player.change(it => choose(edit it, name, luck))
      choose(edit twin, name, luck)
      if twin.layout() != before { expected.push(before) }
    }

    player.past.end_stroke()
    expected.push(twin.layout())
    player.played.tick()
  }

  for earlier in expected.reversed() { expect player.undo() == earlier }
  expect not player.past.can_undo() and player.played.layout() == layout.own(:icehouse)
}

test "a door that the eraser has turned, and the player has turned again, is undone in two steps" {
  var player = Player { played: Game.new(:bare, 1), past: History() }
  site = cell_at(10, 10)
  player.change(it => it.build_walls([site]))
  player.change(it => it.add_door(geometry.center_of(site)) catch _ { panic("it has room") })
  player.change(it => it.build_walls(lattice.ring(site, 1)))
  :door(door) = player.played.hall.plan.at(site) else panic("there's no door")
  (at_first, ends) = (player.played.layout(), [door.outside, door.outside.reversed()])
  posts = ends.filter_map(heading => lattice.neighbor(site, heading))

  player.rub(lattice.ring(site, 1).filter(cell => not posts.has(cell)))
  expect player.played.hall.plan.at(site) != :door(door)
  player.change(it => it.turn_door(:maxwell))
  player.past.end_stroke()
  expect player.undo().plan.at(site) == :door(Door { ..door, outside: ends[1] })
  expect player.undo() == at_first
}

test "an undo that's refused changes nothing, and can be done once the gas has been let out" {
  var player = Player { played: Game.new(:bare, 1), past: History() }
  site = cell_at(8, 8)
  player.change(it => it.build_walls(lattice.disc(site, 4)))
  solid = player.played.layout()
  player.rub(lattice.disc(site, 2))
  player.past.end_stroke()
  player.played = player.played.again(2)
  before = copy player.played
  for _ in 0..2 {
    expect not player.past.take_back(edit player.played) and player.played.hall == before.hall
  }

  // A wall that's built from the far end of a passage drives the gas out along it.
  player.rub([site + 3, site + 4])
  player.past.end_stroke()
  player.change(it => it.build_walls(lattice.disc(site, 4).sorted_by(lattice.across_of)))
  _ = player.undo()
  expect player.undo() == before.layout() and player.undo() == solid
}

test "with nothing to take back, nothing changes" {
  var played = Game.new(:icehouse, 1), past = History()
  past.end_stroke()
  expect not past.can_undo()
    and past.take_back(edit played)
    and played.layout() == layout.own(:icehouse)
}
