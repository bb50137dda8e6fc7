// One game: a hall, and the time that has passed in it.
import random { Rng }
import shading { Vec2 }
import ../rules/demon { Name, Orders }
import ../rules/fixtures { Fixtures }
import ../rules/furnace
import ../rules/hall { Hall }
import ../rules/hours { Hour }
import ../rules/lattice { Cell, Heading, hops_between }
import ../rules/particle { Particle }
import ../rules/plan { Door, Plan, Tile }
import ./banquet { Stars, Verdict }
import ./drafting
import ./geometry
import ./layout { Layout }
import ./rebuilding
import ./scene { Scene }
import ./sky { Sky }
import ./survey { Survey }
import ./weather

pub const ticks_per_second = 10

// The furnace sees to one full tape at each stroke, so a door stands open while it waits its turn.
const ticks_per_stroke = 6

pub type DoorRefusal = no_wall | no_demon

// `lasted` is the number of ticks for which there was any ice. `candle` is where the player holds
// one, if anywhere. There's a `verdict` from the banquet on, if the swan was there.
pub type Game {
  pub readonly scene: Scene,
  pub readonly hall: Hall,
  pub readonly survey: Survey,
  pub readonly ticks: Int = 0,
  pub readonly lasted: Int = 0,
  pub readonly verdict: Verdict? = none,
  pub candle: Vec2? = none,
  dice: Rng,
}
  claim 0 <= @lasted <= @ticks and (@lasted == @ticks or @hall.fixtures.ice.is_gone())
  claim @verdict is none or @lasted >= banquet.due
  claim @hall.has_free_doorways()
  // Only the clock brings a verdict, and nothing changes one.
  claim every method except [tick] { @verdict == old @verdict }
  claim every method { old @verdict is none or @verdict == old @verdict }
  // A star that's out of reach is never earned.
  claim every method {
    reach(@scene, @hall.fixtures, @verdict) <= reach(@scene, old @hall.fixtures, old @verdict)
  }
  // A demon's orders stand until the player changes them.
  claim every method except [instruct, return_to] {
    @hall.fixtures.has_orders_of(old @hall.fixtures)
  }
  // Only these three take squares off a tape, and each claims what that costs.
  claim every method except [wipe, wipe_a_full_tape, tick] {
    @hall.fixtures.remembers(old @hall.fixtures)
  }
  // A demon with no door keeps every square of its tape, and none of the furnace's work goes on it.
  claim every method {
    every name: Name {
      (now, was) = (@hall.fixtures.demon(name), (old @hall.fixtures).demon(name))
      (old @hall.plan).gives_door_to(name) or (now.tape == was.tape and now.wiped == was.wiped)
    }
  }
  // Wiping, turning or losing a door leaves its demon's account as it was.
  claim every method except [tick] { @hall.fixtures.has_accounts_of(old @hall.fixtures) }
  // What has melted stays melted, and once the swan is gone its time is fixed.
  claim every method { @hall.fixtures.ice.melted >= old @hall.fixtures.ice.melted }
  claim every method {
    if old @hall.fixtures.ice.is_gone() { @lasted == old @lasted }
  }
  claim every method {
    @scene == old @scene
      and @hall.particles.size == old @hall.particles.size
      and @hall.opening_energy == old @hall.opening_energy
  }
  // Nothing is built over the frame, the windows, the plinth or the furnace.
  claim every method { @hall.plan.has_permanent_tiles_of(old @hall.plan) }
  // Only the eraser and an undo take a wall away, or take a door from its demon.
  claim every method except [tear_down, return_to] {
    every cell: Cell { still_stands(@hall.plan.at(cell), (old @hall.plan).at(cell)) }
  }
  claim every method {
    if (old @hall.plan).gives_no_demon_two_doors() { @hall.plan.gives_no_demon_two_doors() }
  }
  claim every method {
    if (old @hall.plan).has_one_sided_doors() { @hall.plan.has_one_sided_doors() }
  }
  // The player can't gain time, energy or work, or touch the ice.
  claim every method except [tick] {
    @ticks == old @ticks
      and @hall.energy() == (old @hall).energy()
      and @hall.fixtures.furnace.supplied() == (old @hall.fixtures.furnace).supplied()
      and @hall.fixtures.ice == old @hall.fixtures.ice
  }

// A wall may have been given a door, and a door may have been turned.
spec fn still_stands(now: Tile, was: Tile) -> Bool {
  match was {
    :wall => now is :wall | :door(_)
    :door(door) => now is :door(kept) and kept.keeper == door.keeper
    else => true
  }
}

pub fn Game.new(scene: Scene, seed: Int) -> Game { Game.on_plan(scene, scene.plan(), seed) }

// A new swan and new gas, with this game's walls, doors and orders.
pub fn Game.again(self, seed: Int) -> Game {
  claim result.scene == @scene and result.hall.plan == @hall.plan and result.ticks == 0
  claim result.hall.fixtures.has_orders_of(@hall.fixtures)
  claim result.hall.fixtures.has_blank_accounts()

  Game.on_layout(@scene, @layout(), seed)
}

// A new game on a layout that was saved, or on the scene's own if that one doesn't fit.
pub fn Game.restore(scene: Scene, saved: Layout, seed: Int) -> Game {
  spec floor = result.hall.plan
  claim result.scene == scene and result.ticks == 0
  claim result.hall.fixtures.has_blank_accounts()

  // What the player built comes back exactly, and nothing is taken from a plan that doesn't fit.
  claim if saved.fits(scene.plan()) {
    saved.has_orders_of(result.hall.fixtures)
      and (floor == saved.plan or not saved.plan.has_one_sided_doors())
  } else {
    floor == scene.plan()
  }

  // Whatever was saved, the hall is sound.
  claim floor == scene.plan()
    or (floor.has_permanent_tiles_of(scene.plan())
      and floor.gives_no_demon_two_doors()
      and floor.has_one_sided_doors()
      and any cell: Cell { floor.at(cell) == :floor })

  if not saved.fits(scene.plan()) { return Game.new(scene, seed) }
  var next = Game.on_layout(scene, saved, seed)

  // Only a layout that was written by hand can have a door that this turns.
  next.follow_new_walls()
  next
}

fn Game.on_layout(scene: Scene, built: Layout, seed: Int) -> Game {
  claim result.scene == scene and result.hall.plan == built.plan and result.ticks == 0
  claim built.has_orders_of(result.hall.fixtures)
  claim result.hall.fixtures.has_blank_accounts()

  var next = Game.on_plan(scene, built.plan, seed)
  for name in Name.all { next.instruct(name, built.orders_for(name)) }
  next
}

fn Game.on_plan(scene: Scene, floor: Plan, seed: Int) -> Game {
  var dice = random.new(seed)
  opening = scene.hall(floor, edit dice)
  Game { scene, survey: Survey.new(opening), hall: opening, dice }
}

pub fn Game.layout(self) -> Layout { Layout(@hall.plan, @hall.fixtures) }

pub fn Game.is_over(self) -> Bool { @hall.fixtures.ice.is_gone() }

pub fn Game.hour(self) -> Hour { sky.hour_at(@ticks) }

// The swan only shrinks and the work only grows, so no game can earn more than it would now.
pub fn Game.stars_in_reach(self) -> Stars {
  claim result == reach(@scene, @hall.fixtures, @verdict)

  (@verdict else judge_now(@scene, @hall.fixtures)).stars
}

spec fn reach(scene: Scene, now: Fixtures, verdict: Verdict?) -> Int {
  if verdict is some(given) { return given.stars }
  banquet.judge(scene, now.ice.percent_left(), now.furnace.spent).stars
}

fn judge_now(scene: Scene, now: Fixtures) -> Verdict {
  banquet.judge(scene, now.ice.percent_left(), now.furnace.spent)
}

// The time that counts for a best. While the swan stands, it moves on only as the clock's reading
// does, so that it needn't be saved at every tick.
pub fn Game.earned(self) -> Int {
  claim 0 <= result <= @lasted
  claim if @is_over() { result == @lasted }
  claim sky.day_at(result) == sky.day_at(@lasted) and sky.clock_at(result) == sky.clock_at(@lasted)

  if @is_over() { @lasted } else { sky.start_of_reading(@lasted) }
}

// The clock moves on first, so the hops that are shown go by the hour that's shown with them.
pub fn Game.tick(edit self) {
  claim @ticks == old @ticks + 1 and (@lasted == @ticks) == not (old self).is_over()
  claim @hall.plan == old @hall.plan
  claim @hall.has_moved_fairly_since(old @hall, @hour())
  claim @hall.has_kept_bolts_since(old @hall, @hour())
  claim @hall.has_counted_heat_since(old @hall)
  claim wipes_only_as_ordered(@hall.fixtures, old @hall.fixtures)

  // The game is judged as it stands when the clock reaches the banquet.
  claim if @ticks == banquet.due and not @is_over() {
    @verdict
      == banquet.judge(@scene, @hall.fixtures.ice.percent_left(), @hall.fixtures.furnace.spent)
  } else {
    @verdict == old @verdict
  }

  // The furnace is wound as far as it has room, and pays for each square that's wiped.
  spec was = old @hall.fixtures.furnace
  claim @hall.fixtures.furnace.supplied()
    == was.supplied() + min(Int(@scene.work_per_tick), furnace.capacity - was.energy())

  if not @is_over() { @lasted += 1 }
  @ticks += 1
  swan_at = geometry.center_of(@scene.swan)
  weather.blow(edit @hall, Sky.at(@ticks), swan_at, edit @dice)
  if @candle is some(flame) { weather.burn(edit @hall, flame, swan_at) }
  @hall.wind_furnace(@scene.work_per_tick)
  if @ticks % ticks_per_stroke == 0 { @wipe_a_full_tape() }
  @hall.step(@hour(), edit @dice)
  @survey.update(@hall)
  if @ticks == banquet.due and not @is_over() { @verdict = judge_now(@scene, @hall.fixtures) }
}

// A tape loses nothing, unless it was full and the player had asked for it to be wiped.
spec fn wipes_only_as_ordered(now: Fixtures, earlier: Fixtures) -> Bool {
  every name: Name {
    (keeper, was) = (now.demon(name), earlier.demon(name))
    keeper.remembers(was)
      or (was.is_full() and was.wipes_when_full and keeper.wiped == was.wiped + demon.tape_length)
  }
}

// The choice is random, so that no demon is always last when work is short. The order of a demon
// that has no door waits until it has one.
fn Game.wipe_a_full_tape(edit self) {
  claim wipes_only_as_ordered(@hall.fixtures, old @hall.fixtures)

  // While a demon that has a door is waiting, and there's work to pay for it, no turn is wasted.
  spec was = old @hall.fixtures
  claim every name: Name {
    is_waiting = was.demon(name).is_full() and was.demon(name).wipes_when_full
    if is_waiting and @hall.plan.gives_door_to(name) and was.can_pay_to_wipe(name) {
      @hall.fixtures.furnace.spent == was.furnace.spent + demon.tape_length
    }
  }

  waiting = @keepers().filter(name => {
    keeper = @hall.fixtures.demon(name)
    keeper.is_full() and keeper.wipes_when_full
  })

  if @dice.choice(waiting) is some(name) { _ = @hall.wipe(name) }
}

// ## What the player can do

// The demons that have doors.
pub fn Game.keepers(self) -> List<Name> {
  claim every name: Name { result.has(name) == @hall.plan.gives_door_to(name) }

  doors = @hall.plan.doors()
  Name.all.filter(name => doors.any(((_, door)) => door.keeper == name))
}

// Returns false if the furnace has too little work to pay for it.
pub fn Game.wipe(edit self, name: Name) -> Bool {
  require @keepers().has(name)
  claim result == (old @hall.fixtures).can_pay_to_wipe(name)
  claim if result {
    @hall.fixtures.follows_wipe(old @hall.fixtures, name)
  } else {
    identical(@hall, old @hall)
  }

  @hall.wipe(name)
}

pub fn Game.instruct(edit self, name: Name, orders: Orders) {
  claim @hall.fixtures.follows_orders(old @hall.fixtures, name, orders)

  @hall.instruct(name, orders)
}

pub fn Game.turn_door(edit self, name: Name) {
  (cell, door) = @hall.plan.doors().first_where(((_, door)) => door.keeper == name) else return
  _ = @hall.build(cell, :door(Door { keeper: name, outside: door.outside.reversed() }))
}

// Walls go only on bare floor.
pub fn Game.build_walls(edit self, cells: [Cell]) {
  // Only gas that's under a new wall, or would be stuck in a doorway, is moved.
  claim every index, was in old @hall.particles {
    now = @hall.particles[index]
    is_covered = cells.has(was.cell) and (old @hall.plan).at(was.cell) == :floor
    Particle { ..now, cell: was.cell } == was
      and (now.cell == was.cell or is_covered or @hall.plan.traps(was.cell, was.heading))
  }

  // If there's floor beside it that stays, it goes no farther than one hop.
  claim every index, was in old @hall.particles {
    has_room = any heading: Heading {
      lattice.neighbor(was.cell, heading) is some(next)
        and (old @hall.plan).at(next) == :floor
        and not cells.has(next)
    }

    not has_room or hops_between(was.cell, @hall.particles[index].cell) <= 1
  }

  wanted = @hall.plan.with_walls(cells)
  @hall.make_way(wanted)
  spec aside = @hall.particles

  // Any gas that's still in the way is sealed in. It's driven ahead of the wall, which stops short.
  for cell in cells {
    invariant every index, was in aside {
      now = @hall.particles[index]
      Particle { ..now, cell: was.cell } == was and (now == was or wanted.at(was.cell) == :wall)
    }

    if @hall.plan.at(cell) == :floor { _ = @hall.build(cell, :wall) }
  }

  prove every index, was in old @hall.particles {
    now = @hall.particles[index]
    now == was or @hall.plan.at(now.cell) == :floor
  }

  @hall.free_doorways()
  @follow_new_walls()
}

// Only walls and doors can be torn down.
pub fn Game.tear_down(edit self, cells: [Cell]) {
  claim every cell: Cell {
    cells.has(cell) or still_stands(@hall.plan.at(cell), (old @hall.plan).at(cell))
  }

  doomed = cells.filter(cell => @hall.plan.at(cell) is :wall | :door(_))
  if doomed.is_empty() { return }
  for cell in doomed { _ = @hall.build(cell, :floor) }
  @hall.free_doorways()
  @follow_new_walls()
}

// Puts a door in the wall near a place, and gives it to the first demon who has none.
pub fn Game.add_door(edit self, at: Vec2) {
  claim if fails { identical(@hall, old @hall) }

  cell = drafting.door_site(@hall.plan, at) else fail DoorRefusal.no_wall
  keeper = Name.all.first_where(name => not @keepers().has(name)) else fail DoorRefusal.no_demon
  outside = @way_out(cell) else fail DoorRefusal.no_wall
  _ = @hall.build(cell, :door(Door { keeper, outside }))
  @follow_new_walls()
}

// Goes back to a layout that this game's hall has had. Returns false if gas is sealed in where one
// of its walls has to go.
pub fn Game.return_to(edit self, earlier: Layout) -> Bool {
  require earlier.fits(@hall.plan)
  claim if result {
    earlier.has_orders_of(@hall.fixtures)
      and (@hall.plan == earlier.plan or not earlier.plan.has_one_sided_doors())
  } else {
    identical(self, old self)
  }

  claim @hall.has_only_made_way_since(old @hall, earlier.plan)
  claim result or rebuilding.has_buried_gas(old @hall, earlier.plan)

  @hall = rebuilding.to_plan(@hall, earlier.plan) else return false
  for name in Name.all { @instruct(name, earlier.orders_for(name)) }
  @follow_new_walls()
  true
}

// A door that now points along its wall would take both sides for its outside, so it's turned.
fn Game.follow_new_walls(edit self) {
  claim @hall.plan.has_one_sided_doors() and @hall.particles == old @hall.particles
  claim if (old @hall.plan).has_one_sided_doors() { @hall.plan == old @hall.plan }
  claim every cell: Cell {
    (@hall.plan.at(cell) == :floor) == ((old @hall.plan).at(cell) == :floor)
  }

  @survey.find_rooms(@hall.plan)
  for cell in 0..lattice.cell_count {
    // Turning a door moves no gas. Without this step, the proof needs a long search.
    invariant @hall.particles == old @hall.particles
    invariant every other: Cell {
      (@hall.plan.at(other) == :floor) == ((old @hall.plan).at(other) == :floor)
    }

    invariant every done: Cell {
      if done < cell and @hall.plan.at(done) is :door(turned) {
        not (old @hall.plan).runs_along(done, turned.outside)
      }
    }

    :door(door) = @hall.plan.at(cell) else continue
    if @hall.plan.runs_along(cell, door.outside) and @way_out(cell) is some(outside) {
      _ = @hall.build(cell, :door(Door { ..door, outside }))
    }
  }
}

fn Game.way_out(self, cell: Cell) -> Heading? {
  claim if result is some(found) {
    @hall.plan.is_passage(cell, found)
  } else {
    every heading: Heading { not @hall.plan.is_passage(cell, heading) }
  }

  Heading.all
    .filter(heading => @hall.plan.is_passage(cell, heading))
    .max_by(heading => @outwardness(lattice.neighbor(cell, heading) else cell))
}

// A new door faces out of the swan's room, or else out of the smaller of its two rooms. If both of
// its sides are in one room, it faces away from the swan.
fn Game.outwardness(self, cell: Cell) -> (Bool, Int, Int) {
  cells = @survey.room_of(cell)?.cells else []
  has_swan = cells.any(other => hops_between(other, @scene.swan) <= scene.plinth_radius + 1)
  (not has_swan, cells.size, hops_between(cell, @scene.swan))
}
