// One game: a hall, and the time that has passed in it. This file has the rules that every game
// keeps, its figures and its demons. Its parts, in game/, start it, run its clock and build in it.
import random { Rng }
import shading { Vec2 }
import ../rules/demon { Name, Orders }
import ../rules/fixtures { Fixtures }
import ../rules/furnace
import ../rules/hall { Hall, IfSealedIn }
import ../rules/hours { Hour }
import ../rules/lattice { Cell, Heading, hops_between }
import ../rules/particle { Particle }
import ../rules/plan { Door, Plan, Tile }
import ./banquet { Stars, Verdict }
import ./drafting
import ./geometry
import ./layout { Layout }
import ./scene { Scene }
import ./sky { Sky }
import ./survey { Survey }
import ./weather

part game/starting, game/ticking, game/building

// `lasted` is the number of ticks for which there was any ice. `candle` is where the player holds
// one, if anywhere. There's a `verdict` from the banquet on, if the swan was there.
pub type Game {
  pub readonly scene: Scene,
  pub readonly hall: Hall,
  pub readonly survey: Survey,
  pub readonly ticks: Int = 0,
  pub readonly lasted: Int = 0,
  pub readonly verdict: Verdict? = none,
  pub candle: Vec2? = none,
  dice: Rng,
}
  claim 0 <= @lasted <= @ticks and (@lasted == @ticks or @hall.fixtures.ice.is_gone())
  claim @verdict is none or @lasted >= banquet.due
  claim @hall.has_free_doorways()
  // Only the clock brings a verdict, and nothing changes one.
  claim every method except [tick] { @verdict == old @verdict }
  claim every method { old @verdict is none or @verdict == old @verdict }
  // A star that's out of reach is never earned.
  claim every method {
    reach(@scene, @hall.fixtures, @verdict) <= reach(@scene, old @hall.fixtures, old @verdict)
  }
  // A demon's orders stand until the player changes them.
  claim every method except [instruct, return_to] {
    @hall.fixtures.has_orders_of(old @hall.fixtures)
  }
  // Only these three take squares off a tape, and each claims what that costs.
  claim every method except [wipe, wipe_a_full_tape, tick] {
    @hall.fixtures.remembers(old @hall.fixtures)
  }
  // A demon with no door keeps every square of its tape, and none of the furnace's work goes on it.
  claim every method {
    every name: Name {
      (now, was) = (@hall.fixtures.demon(name), (old @hall.fixtures).demon(name))
      (old @hall.plan).gives_door_to(name) or (now.tape == was.tape and now.wiped == was.wiped)
    }
  }
  // Wiping, turning or losing a door leaves its demon's account as it was.
  claim every method except [tick] { @hall.fixtures.has_accounts_of(old @hall.fixtures) }
  // What has melted stays melted, and once the swan is gone its time is fixed.
  claim every method { @hall.fixtures.ice.melted >= old @hall.fixtures.ice.melted }
  claim every method {
    if old @hall.fixtures.ice.is_gone() { @lasted == old @lasted }
  }
  claim every method {
    @scene == old @scene
      and @hall.particles.size == old @hall.particles.size
      and @hall.opening_energy == old @hall.opening_energy
  }
  // Nothing is built over the frame, the windows, the plinth or the furnace.
  claim every method { @hall.plan.has_permanent_tiles_of(old @hall.plan) }
  // Only the eraser and an undo take a wall away, or take a door from its demon. `rebuild` is
  // private, so each of its other callers still has to keep this.
  claim every method except [tear_down, return_to, rebuild] {
    every cell: Cell { still_stands(@hall.plan.at(cell), (old @hall.plan).at(cell)) }
  }
  claim every method {
    if (old @hall.plan).gives_no_demon_two_doors() { @hall.plan.gives_no_demon_two_doors() }
  }
  claim every method {
    if (old @hall.plan).has_one_sided_doors() { @hall.plan.has_one_sided_doors() }
  }
  // The player can't gain time, energy or work, or touch the ice.
  claim every method except [tick] {
    @ticks == old @ticks
      and @hall.energy() == (old @hall).energy()
      and @hall.fixtures.furnace.supplied() == (old @hall.fixtures.furnace).supplied()
      and @hall.fixtures.ice == old @hall.fixtures.ice
  }

// A wall may have been given a door, and a door may have been turned.
spec fn still_stands(now: Tile, was: Tile) -> Bool {
  match was {
    :wall => now is :wall | :door(_)
    :door(door) => now is :door(kept) and kept.keeper == door.keeper
    else => true
  }
}

pub fn Game.layout(self) -> Layout { Layout(@hall.plan, @hall.fixtures) }

pub fn Game.is_over(self) -> Bool { @hall.fixtures.ice.is_gone() }

pub fn Game.hour(self) -> Hour { sky.hour_at(@ticks) }

// The swan only shrinks and the work only grows, so no game can earn more than it would now.
pub fn Game.stars_in_reach(self) -> Stars {
  claim result == reach(@scene, @hall.fixtures, @verdict)

  (@verdict else judge_now(@scene, @hall.fixtures)).stars
}

spec fn reach(scene: Scene, now: Fixtures, verdict: Verdict?) -> Int {
  if verdict is some(given) { return given.stars }
  banquet.judge(scene, now.ice.percent_left(), now.furnace.spent).stars
}

fn judge_now(scene: Scene, now: Fixtures) -> Verdict {
  banquet.judge(scene, now.ice.percent_left(), now.furnace.spent)
}

// The time that counts for a best. While the swan stands, it moves on only as the clock's reading
// does, so that it needn't be saved at every tick.
pub fn Game.earned(self) -> Int {
  claim 0 <= result <= @lasted
  claim if @is_over() { result == @lasted }
  claim sky.day_at(result) == sky.day_at(@lasted) and sky.clock_at(result) == sky.clock_at(@lasted)

  if @is_over() { @lasted } else { sky.start_of_reading(@lasted) }
}

// ## The demons

// The demons that have doors.
pub fn Game.keepers(self) -> List<Name> {
  claim every name: Name { result.has(name) == @hall.plan.gives_door_to(name) }

  doors = @hall.plan.doors()
  Name.all.filter(name => doors.any(((_, door)) => door.keeper == name))
}

// Returns false if the furnace has too little work to pay for it.
pub fn Game.wipe(edit self, name: Name) -> Bool {
  require @keepers().has(name)
  claim result == (old @hall.fixtures).can_pay_to_wipe(name)
  claim if result {
    @hall.fixtures.follows_wipe(old @hall.fixtures, name)
  } else {
    identical(@hall, old @hall)
  }

  @hall.wipe(name)
}

pub fn Game.instruct(edit self, name: Name, orders: Orders) {
  claim @hall.fixtures.follows_orders(old @hall.fixtures, name, orders)

  @hall.instruct(name, orders)
}
