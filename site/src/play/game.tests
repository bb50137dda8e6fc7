import ../rules/demon { Square, Way }
import ../rules/hours { Hours, Shift }
import ../rules/particle { Particle }
import ./game_helpers { cell_at, run }

const by_hand = Orders { rule: :sort, wipes_when_full: false }
const by_furnace = Orders { rule: :sort, wipes_when_full: true }

test "the icehouse keeps its swan through the first day, and its books balance" {
  var played = Game.new(:icehouse, 1)
  run(edit played, 1200)
  expect played.hall.fixtures.ice.percent_left() > 80 and played.lasted == 1200
  expect played.hall.particles.size == 2400
  expect played.hall.energy() == played.hall.opening_energy + played.hall.gained
}

test "with no walls, the swan melts on the first day" {
  var played = Game.new(:icehouse, 1)
  played.tear_down(lattice.ring(played.scene.swan, 10))
  run(edit played, 1000)
  expect played.hall.fixtures.ice.is_gone() and 300 < played.lasted < 1000
}

test "the time that's earned moves on just when the clock's reading does, until the swan goes" {
  var played = Game.new(:bare, 1), expected = 0
  for tick in 1..=1000 {
    was_standing = not played.is_over()
    played.tick()
    if was_standing and (played.is_over() or sky.clock_at(tick) != sky.clock_at(tick - 1)) {
      expected = tick
    }

    expect played.earned() == expected
  }

  expect played.is_over() and expected % 25 != 0
}

test "the furnace wipes only the tapes that it's asked to" {
  var played = Game.new(:icehouse, 1)
  played.hall.instruct(:maxwell, by_hand)
  run(edit played, 300)
  expect played.hall.fixtures.demon(:maxwell).decisions == 48
  expect played.hall.fixtures.demon(:szilard).decisions > 96
}

test "the furnace wipes one tape in six ticks, and gets round to every demon" {
  var played = Game.new(:divided, 1)
  for tick in 1..=600 {
    before = played.hall.fixtures.furnace.spent
    played.tick()
    wiped = played.hall.fixtures.furnace.spent - before
    expect wiped == 0 or (wiped == 48 and tick % 6 == 0)
  }

  share = played.hall.fixtures.furnace.spent / 8
  expect Name.all.all(name => played.hall.fixtures.demon(name).wiped > share / 3)
}

// Whose door a particle came to in a tick, going only by where it was and how it ended up.
fn keeper_met(floor: Plan, was: Particle, now: Particle) -> Name? {
  if was.is_midway { return none }
  heading = if now.cell == was.cell { now.heading.reversed() } else { now.heading }
  ahead = try lattice.neighbor(was.cell, heading)
  :door(door) = floor.at(ahead) else return none
  if floor.at(was.cell) == :floor and floor.ahead(ahead, heading) == :floor {
    door.keeper
  } else {
    none
  }
}

test "a whole tick adds to each tape just what came to that door" {
  var played = Game.new(each(Scene.icehouse, Scene.divided), 1)
  for _ in 0..150 {
    before = copy played.hall
    played.tick()
    var tapes = Name.all.map(name => {
      was = before.fixtures.demon(name)
      if played.hall.fixtures.demon(name).wiped == was.wiped { was.tape } else { List<Square>() }
    })

    for index, was in before.particles {
      now = played.hall.particles[index]
      edit tape = tapes[Int(keeper_met(before.plan, was, now) else continue)]
      if tape.size < 48 {
        tape.push(Square { speed: now.speed, was_admitted: now.cell != was.cell })
      }
    }

    expect Name.all.map(name => played.hall.fixtures.demon(name).tape) == tapes
  }

  expect played.hall.fixtures.furnace.spent > 0
}

test "when every tape is waiting, any of them may be wiped next" {
  var played = Game.new(:divided, 1)
  for name in Name.all { played.instruct(name, by_hand) }
  run(edit played, 300)
  for name in Name.all { played.instruct(name, by_furnace) }

  var chosen = Set<Name>()
  for seed in 0..80 {
    var trial = Game { ..played, dice: random.new(seed) }
    trial.wipe_a_full_tape()
    awake = Name.all.filter(name => not trial.hall.fixtures.demon(name).is_full())
    expect awake.size == 1
    chosen.add(awake[0])
  }

  expect chosen.size == 8
}

// Adds a door in a wall that runs from left to right, and tells which way up through it is.
fn way_up_through_new_door(edit played: Game, cell: Cell) -> Way {
  played.add_door(geometry.center_of(cell))
  :door(door) = played.hall.plan.at(cell) else panic("there's no door")
  expect door.way_of(:north_east) == door.way_of(:north_west)
  door.way_of(:north_east)
}

test "a new door faces out of the swan's room, or else out of the smaller one" {
  var played = Game.new(:icehouse, 1)
  expect way_up_through_new_door(edit played, cell_at(21, 11)) == :outward
  expect way_up_through_new_door(edit played, cell_at(21, 31)) == :inward

  played.build_walls(lattice.ring(played.scene.furnace, 6))
  expect way_up_through_new_door(edit played, cell_at(43, 26)) == :outward
  expect played.add_door(geometry.center_of(cell_at(43, 38))) fails DoorRefusal.no_demon
  expect played.add_door(geometry.center_of(cell_at(5, 38))) fails DoorRefusal.no_wall
}

test "a door has one side that's out, whichever way a wall is later drawn through it" {
  var played = Game.new(:bare, 1)
  (site, along) = (cell_at(10, 10), each(Heading.east, Heading.south_east, Heading.south_west))
  played.build_walls([site])
  played.add_door(geometry.center_of(site))
  posts = [along, along.reversed()].filter_map(heading => lattice.neighbor(site, heading))
  is_carved_from_a_block = each(false, true)
  if is_carved_from_a_block {
    played.build_walls(lattice.ring(site, 1))
    played.tear_down(lattice.ring(site, 1).filter(cell => not posts.has(cell)))
  } else {
    played.build_walls(posts)
  }

  // Both of these cross the wall from the same side.
  :door(door) = played.hall.plan.at(site) else panic("there's no door")
  expect door.way_of(along.right()) == door.way_of(along.right().right())
}

test "turning a door swaps all of its ways, and a wall that's drawn over it leaves it standing" {
  var played = Game.new(:icehouse, 1)
  var expected = copy played.hall.plan
  expected.set(cell_at(25, 26), :door(Door { keeper: :szilard, outside: :north_west }))
  played.turn_door(:szilard)
  played.turn_door(:kelvin)
  played.build_walls(lattice.ring(played.scene.swan, 10))
  expect played.hall.plan == expected
}

test "one gap joins two rooms' readings, and mending it parts them" {
  var played = Game.new(:icehouse, 1)
  played.tear_down([cell_at(14, 11)])
  expect played.survey.readings().size == 2
  played.build_walls([cell_at(14, 11)])
  expect played.survey.readings().size == 3
}

test "a room's reading follows its gas" {
  var played = Game.new(:bare, 1)
  middle = cell_at(8, 8)
  played.build_walls(lattice.ring(middle, 3))
  played.candle = geometry.center_of(middle)
  run(edit played, 150)
  expect played.survey.readings().has(survey.Reading { at: middle, degrees: 75 })
}

test "tearing down a door and building it again doesn't wipe its tape" {
  var played = Game.new(:icehouse, 1)
  run(edit played, 30)
  tape = copy played.hall.fixtures.demon(:maxwell).tape
  played.tear_down([cell_at(17, 11)])
  expect not played.keepers().has(:maxwell)

  played.add_door(geometry.center_of(cell_at(20, 11)))
  expect played.keepers().has(:maxwell)
  expect played.hall.fixtures.demon(:maxwell).tape == tape and tape.size > 5
}

test "a full tape waits for its demon to have a door again, and is then wiped for 48 work" {
  var played = Game.new(:icehouse, 1)
  for name in Name.all { played.instruct(name, by_hand) }
  run(edit played, 300)
  tape = copy played.hall.fixtures.demon(:maxwell).tape
  played.instruct(:maxwell, by_furnace)
  played.tear_down([cell_at(17, 11)])
  run(edit played, 60)
  expect tape.size == 48 and played.hall.fixtures.demon(:maxwell).tape == tape
  expect played.hall.fixtures.furnace.spent == 0

  played.add_door(geometry.center_of(cell_at(20, 11)))
  expect played.keepers().has(:maxwell) and played.hall.fixtures.demon(:maxwell).is_full()
  run(edit played, 6)
  expect played.hall.fixtures.demon(:maxwell).wiped == 48
  expect played.hall.fixtures.furnace.spent == 48
}

test "no amount of building touches the frame, the plinth or the furnace" (
  strokes: List<(Cell, Cell, Bool)>,
) {
  var played = Game.new(:icehouse, 1)
  before = copy played.hall.plan
  for (from, to, builds) in strokes[..min(strokes.size, 4)] {
    if builds {
      played.build_walls(drafting.line(from, to))
    } else {
      played.tear_down(drafting.line(from, to))
    }

    played.tick()
  }

  for cell in lattice.cells_where(
    cell => before.at(cell) is :frame | :window | :plinth | :furnace
  ) {
    expect played.hall.plan.at(cell) == before.at(cell)
  }
}

test "another try keeps the walls and the orders, and starts all else afresh" {
  var played = Game.new(:bare, 1)
  played.build_walls(lattice.ring(played.scene.swan, 8))
  played.add_door(geometry.center_of(played.scene.swan - 8 * lattice.columns))
  played.instruct(:maxwell, Orders { ..by_hand, rule: :pump })
  run(edit played, 100)

  next = played.again(2)
  keeper = next.hall.fixtures.demon(:maxwell)
  expect next.hall.plan == played.hall.plan and next.ticks == 0
  expect (keeper.rule, keeper.wipes_when_full, keeper.decisions) == (:pump, false, 0)
}

test "each try has its own gas" {
  played = Game.new(:bare, 1)
  expect played.again(2).hall.particles != played.again(3).hall.particles
}

test "a hall that's walled up as far as it can be still has its gas, and can be tried again" {
  var played = Game.new(:bare, 1)
  played.build_walls(lattice.cells_where(_ => true))
  run(edit played, 3)
  open = lattice.cells_where(cell => played.hall.plan.at(cell) == :floor)
  expect open.size < 10
  for gas in [played.hall.particles, played.again(2).hall.particles] {
    expect gas.count(one => open.has(one.cell)) == 2400
  }
}

test "the doors that a scene comes with keep more of the swan than plain walls would" {
  set_time_limit(2m)
  var guarded = Game.new(each(Scene.icehouse, Scene.divided, Scene.nested), 1)
  var sealed = guarded.again(1)
  sites = sealed.hall.plan.doors().map(((cell, _)) => cell)
  sealed.tear_down(sites)
  sealed.build_walls(sites)
  run(edit guarded, 2000)
  run(edit sealed, 2000)
  expect guarded.hall.fixtures.ice.percent_left() > sealed.hall.fixtures.ice.percent_left() + 25
}

// A number that changes with any particle's place, heading or speed.
fn fingerprint(played: Game) -> Int {
  var print = 0
  for one in played.hall.particles {
    print = (print * 31 + one.cell * 12 + Int(one.heading) * 2 + Int(one.speed)) % 1_000_000_007
  }

  print
}

test "an untouched game plays just as it did before there were hours" {
  set_time_limit(2m)
  (setting, expected) = each(
    (Scene.icehouse, (918213543, 71, 3600)),
    (Scene.divided, (85125492, 48, 4752)),
    (Scene.nested, (702259117, 78, 3360)),
    (Scene.bare, (93282115, 600, 0)),
  )
  var played = Game.new(setting, 1)
  run(edit played, 1300)
  fixtures = played.hall.fixtures
  expect (fingerprint(played), fixtures.ice.melted, fixtures.furnace.spent) == expected
}

// ## Accounts

// A demon's squares, and then its heat.
fn account(played: Game, name: Name) -> (Int, Int) {
  keeper = played.hall.fixtures.demon(name)
  (keeper.decisions, keeper.carried)
}

test "the untouched icehouse has these accounts at Day 3, 20:00, and another try has none" {
  set_time_limit(2m)
  var played = Game.new(:icehouse, 1)
  run(edit played, 3100)
  expect played.keepers().map(name => account(played, name))
    == [(1505, 216), (1389, 209), (1440, 180), (1440, 184), (3810, 234)]

  next = played.again(2)
  expect Name.all.all(name => account(next, name) == (0, 0))
}

// Whether a particle is in this room. One in a doorway is on the side that it's heading for.
fn is_in_room(one: Particle, center: Cell, radius: Int) -> Bool {
  is_in_doorway = hops_between(one.cell, center) == radius
  cell = if is_in_doorway {
    lattice.neighbor(one.cell, one.heading) else one.cell
  } else {
    one.cell
  }

  hops_between(cell, center) < radius
}

fn fast_in_hot_room(played: Game) -> Int {
  played.hall.particles.count(one => one.speed == :fast and is_in_room(one, cell_at(40, 11), 6))
}

test "through the night, Brillouin's heat grows by just the fast particles that his room gains" {
  var played = Game.new(:icehouse, 1)
  run(edit played, 800)
  at_dusk = fast_in_hot_room(played)
  expect account(played, :brillouin).1 == 150
  run(edit played, 399)
  expect account(played, :brillouin).1 == 187 and fast_in_hot_room(played) == at_dusk + 37

  before = account(played, :brillouin)
  expect played.wipe(:brillouin)
  played.turn_door(:brillouin)
  expect account(played, :brillouin) == before
  played.tear_down([cell_at(36, 14)])
  run(edit played, 20)
  expect account(played, :brillouin) == before
}

test "a sleeping door counts by the way that it faces, so that its heat can be negative" {
  var played = Game.new(:icehouse, 1)
  played.instruct(:brillouin, by_hand)
  run(edit played, 800)
  for sign in [1, -1] {
    (heat, fast) = (account(played, :brillouin).1, fast_in_hot_room(played))
    run(edit played, 150)
    gained = fast_in_hot_room(played) - fast
    expect gained != 0 and account(played, :brillouin) == (48, heat + sign * gained)
    played.turn_door(:brillouin)
  }

  expect account(played, :brillouin).1 < 0
}

// ## Hours

fn give_hours(edit played: Game, name: Name, hours: Hours) {
  played.instruct(name, Orders { ..played.hall.fixtures.demon(name).orders(), hours })
}

// Whether each particle is in the icehouse's cold room, and in its hot one.
fn whereabouts(played: Game) -> List<(Bool, Bool)> {
  played.hall.particles.map(
    one => (is_in_room(one, cell_at(17, 21), 10), is_in_room(one, cell_at(40, 11), 6))
  )
}

test "with every demon on Never, nothing passes or is spent, and the swan goes on the second day" {
  set_time_limit(2m)
  var played = Game.new(:icehouse, 1)
  for name in Name.all { give_hours(edit played, name, :not_at_all) }
  at_first = whereabouts(played)
  while not played.is_over() {
    played.tick()
    expect whereabouts(played) == at_first
    if played.ticks == 700 { expect played.hall.fixtures.ice.percent_left() == 63 }
  }

  expect (sky.day_at(played.lasted), sky.clock_at(played.lasted)) == (2, "19:00")
  expect Name.all.all(name => account(played, name) == (0, 0))
  expect played.hall.fixtures.furnace.spent == 0
}

test "a day's demon and a night's change over at 22:00, and at 06:00" {
  var played = Game.new(:icehouse, 1)
  give_hours(edit played, :maxwell, :daily(Shift { from: 6, until: 22 }))
  give_hours(edit played, :szilard, :daily(Shift { from: 22, until: 6 }))
  run(edit played, 799)
  at_dusk = account(played, :maxwell)
  expect at_dusk.0 > 48 and account(played, :szilard) == (0, 0)

  run(edit played, 400)
  at_dawn = account(played, :szilard)
  expect at_dawn.0 > 48 and account(played, :maxwell) == at_dusk

  run(edit played, 50)
  expect account(played, :maxwell).0 > at_dusk.0 and account(played, :szilard) == at_dawn
}

test "the hop that brings the clock to an hour goes by that hour" {
  var played = Game.new(:divided, 1), busy_ticks = List<Int>()
  for name in Name.all {
    give_hours(edit played, name, :daily(Shift { from: 7, until: 8 }))
  }

  for _ in 0..110 {
    before = Name.all.map(name => account(played, name))
    played.tick()
    if Name.all.map(name => account(played, name)) != before { busy_ticks.push(played.ticks) }
  }

  // The clock reads 07:00 from tick 50, and 08:00 from tick 100. Few ticks bring nobody to a door.
  expect (busy_ticks.first(), busy_ticks.last()) == (50, 99) and busy_ticks.size > 40
}

test "a sleeping demon's door can be bolted, wiped by the furnace and moved, and stays bolted" {
  var played = Game.new(:icehouse, 1)
  for name in Name.all { played.instruct(name, by_hand) }
  run(edit played, 300)
  give_hours(edit played, :maxwell, :not_at_all)
  before = copy played.hall.fixtures.demon(:maxwell)

  // A slow particle that's in the doorway takes two ticks to leave it.
  run(edit played, 2)
  for _ in 0..58 {
    played.tick()
    expect played.hall.particles.all(one => one.cell != cell_at(17, 11))
  }

  expect before.is_full() and played.hall.fixtures.demon(:maxwell) == before

  played.instruct(:maxwell, Orders { ..by_furnace, hours: :not_at_all })
  run(edit played, 6)
  expect played.hall.fixtures.demon(:maxwell).tape.is_empty()
  expect played.hall.fixtures.furnace.spent == 48

  played.tear_down([cell_at(17, 11)])
  played.add_door(geometry.center_of(cell_at(40, 5)))
  run(edit played, 60)
  expect played.keepers().has(:maxwell) and account(played, :maxwell) == (48, before.carried)
  expect played.again(2).hall.fixtures.demon(:maxwell).hours == :not_at_all
}

// ## The banquet

test "a swan that goes in the banquet's own tick misses it, and one that goes a tick later doesn't" {
  var played = Game { ..Game.new(:icehouse, 1), ticks: 3099, lasted: 3099 }

  // A candle brings four quanta in a tick, and the cold gas takes a little of that away again.
  (left, lasted, stars) = each((4, 3100, 0), (6, 3101, 1))
  while played.hall.fixtures.ice.melted < 600 - left { played.hall.warm_ice() }
  played.candle = geometry.center_of(played.scene.swan)
  run(edit played, 3)
  expect played.is_over() and played.lasted == lasted
  expect (played.verdict is none) == (stars == 0) and played.stars_in_reach() == stars
}

test "wipes by hand count toward the work that's spent, and can put the third star out of reach" {
  var played = Game.new(:divided, 1)
  for name in Name.all { played.instruct(name, by_hand) }
  while played.hall.fixtures.furnace.spent <= 7500 {
    expect played.stars_in_reach() == 3
    played.tick()
    _ = played.wipe(Name.all[played.ticks % 8])
  }

  expect played.stars_in_reach() == 2 and played.verdict is none
}

// ## Going back

test "a swan's room that was erased comes back with its doors, and leaves the rest of the game" {
  var played = Game.new(:icehouse, 1)
  run(edit played, 40)
  earlier = played.layout()
  played.tear_down(lattice.ring(played.scene.swan, 10))
  run(edit played, 40)
  before = copy played
  expect before.survey.readings().size == 2 and before.keepers() == [Name.brillouin]

  expect played.return_to(earlier)
  expect played.layout() == earlier and played.survey.readings().size == 3
  expect played.hall.fixtures == before.hall.fixtures and played.ticks == 80
}

test "a game whose erasing is taken back at once plays on as if there had been none" {
  var played = Game.new(:divided, 1)
  run(edit played, 40)
  var twin = copy played
  expect played.hall.particles.any(one => played.hall.plan.at(one.cell) is :door(_))
  played.tear_down(lattice.cells_where(_ => true))
  played.instruct(:kelvin, by_hand)
  expect played.return_to(twin.layout())

  run(edit played, 40)
  run(edit twin, 40)
  expect played.hall == twin.hall and played.survey == twin.survey
}

test "a hall that was walled up as far as it can be comes back, with all of its gas" {
  var played = Game.new(:bare, 1)
  played.build_walls(lattice.cells_where(_ => true))
  earlier = played.layout()
  played.tear_down(lattice.cells_where(_ => true))
  played = played.again(2)
  expect played.return_to(earlier) and played.layout() == earlier
}
