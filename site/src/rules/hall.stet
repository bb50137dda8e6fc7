// The hall, which is the gas together with all that it can touch. Other modules can change a Hall
// only through these methods, so its rules hold whatever the player or the weather does.
import random { Rng }
import ./demon { Duty, Name, Orders, tape_length }
import ./fixtures { Fixtures }
import ./hours { Hour }
import ./lattice { Cell, Heading, cell_count }
import ./particle { Particle, Speed }
import ./plan { Door, Plan, Tile }
import ./temperature { luck_range }

part hall/rebuilding

// `opening_energy` is what the hall began with, and `gained` is all that has come in from outside
// since, less all that has gone out.
pub type Hall {
  pub readonly plan: Plan,
  pub readonly particles: List<Particle>,
  pub readonly fixtures: Fixtures,
  pub readonly opening_count: Int,
  pub readonly opening_energy: Int,
  pub readonly gained: Int = 0,
}
  claim @particles.size == @opening_count
  claim energy_of(@particles) + @fixtures.energy() == @opening_energy + @gained
  // No particle is ever inside anything solid.
  claim every one in @particles { @plan.at(one.cell).holds_gas() }
  claim every method except [instruct] { @fixtures.has_orders_of(old @fixtures) }
  claim every method except [wipe] { @fixtures.remembers(old @fixtures) }
  claim every method except [step, move] { @fixtures.has_accounts_of(old @fixtures) }
  claim every method except [wind_furnace] {
    @fixtures.furnace.supplied() == (old @fixtures.furnace).supplied()
  }
  claim every method { @fixtures.ice.melted >= old @fixtures.ice.melted }
  // The books can't be balanced by rewriting them.
  claim every method {
    @opening_count == old @opening_count and @opening_energy == old @opening_energy
  }
  claim every method except [wind_furnace, warm_ice, set_speed] { @energy() == old @energy() }
  claim every method except [rebuild, turn_door] { @plan == old @plan }
  // Nothing leaves gas stuck in a doorway.
  claim every method {
    if (old self).has_free_doorways() { @has_free_doorways() }
  }
  // No gas gets past a wall or a door but by a hop, and nothing else takes a square of a tape.
  claim every method except [step, move, rebuild] {
    every index, was in old @particles { @particles[index].cell == was.cell }
  }
  claim every method except [step, move, wipe] {
    every name: Name {
      @fixtures.demon(name).tape == (old @fixtures).demon(name).tape
    }
  }

pub fn energy_of(particles: [Particle]) -> Int { particles.sum(one => one.energy()) }

spec fn momentum_of(particles: [Particle]) -> (Int, Int) {
  (particles.sum(one => one.across()), particles.sum(one => one.down()))
}

// The energy of the gas in one cell, and the two parts of its momentum.
spec fn totals_in(particles: [Particle], cell: Cell) -> (Int, Int, Int) {
  (
    particles.sum(one => if one.cell == cell { one.energy() } else { 0 }),
    particles.sum(one => if one.cell == cell { one.across() } else { 0 }),
    particles.sum(one => if one.cell == cell { one.down() } else { 0 }),
  )
}

// Whether a particle has finished its hop to this cell, and has room there to collide.
spec fn is_ready_in(floor: Plan, one: Particle, cell: Cell) -> Bool {
  one.cell == cell and not one.is_midway and floor.at(cell) == :floor
}

// What a tick does with a particle. One that's midway finishes its hop. Any other goes a cell on or
// turns back. One that met a bolted door turned back, and at any other door the keeper followed its
// rule or had a full tape.
spec fn has_moved_fairly(
  floor: Plan,
  was: Particle,
  now: Particle,
  before: Fixtures,
  after: Fixtures,
  hour: Hour,
) -> Bool {
  if was.is_midway { return now.cell == was.cell and not now.is_midway }
  has_passed = now.cell != was.cell
  heading = if has_passed { now.heading } else { now.heading.reversed() }
  if has_passed and lattice.neighbor(was.cell, heading) != now.cell { return false }
  if now.is_midway != (now.speed == :slow) { return false }

  door = fixtures.door_ahead(floor, was.cell, heading)
    else return has_passed == (floor.ahead(was.cell, heading) == :floor)
  keeper = before.demon(door.keeper)
  if not keeper.hours.has(hour) { return not has_passed }
  is_asleep = keeper.is_full() and after.demon(door.keeper).wiped == keeper.wiped
  if is_asleep or keeper.rule.admits(now.speed, door.way_of(heading)) { return has_passed }

  // The tape may have filled earlier in this tick.
  not has_passed or after.demon(door.keeper).is_full()
}

pub spec fn Hall.has_moved_fairly_since(self, earlier: Hall, hour: Hour) -> Bool {
  @particles.size == earlier.particles.size and every index, was in earlier.particles {
    has_moved_fairly(@plan, was, @particles[index], earlier.fixtures, @fixtures, hour)
  }
}

// Nothing has been written on the tape of a demon that has no door.
spec fn Hall.spares_idle_tapes(self, earlier: Hall) -> Bool {
  every name: Name {
    @plan.gives_door_to(name) or @fixtures.demon(name).tape == earlier.fixtures.demon(name).tape
  }
}

// No particle has come into the doorway of a demon that's outside its hours, and that demon has
// used no square and carried no heat.
pub spec fn Hall.has_kept_bolts_since(self, earlier: Hall, hour: Hour) -> Bool {
  none_came_in = every index, one in @particles {
    if @plan.at(one.cell) is :door(door) and not @fixtures.demon(door.keeper).hours.has(hour) {
      one.cell == earlier.particles[index].cell
    }
  }

  none_came_in and every name: Name {
    (now, was) = (@fixtures.demon(name), earlier.fixtures.demon(name))
    now.hours.has(hour) or now.account() == was.account()
  }
}

// What the first `count` particles have added to a demon's account, between two ticks.
spec fn heat_carried_by(
  floor: Plan,
  before: [Particle],
  after: [Particle],
  count: Int,
  name: Name,
) -> Int {
  range_list(0, count)
    .sum(index => fixtures.heat_carried(floor, before[index].cell, after[index], name))
}

// Each account has counted every fast particle that has come into that doorway, once.
pub spec fn Hall.has_counted_heat_since(self, earlier: Hall) -> Bool {
  every name: Name {
    @fixtures.demon(name).carried
      == earlier.fixtures.demon(name).carried
        + heat_carried_by(@plan, earlier.particles, @particles, @particles.size, name)
  }
}

// No particle gets to ask at a bolted door.
spec fn Hall.count_asking(self, particles: [Particle], name: Name, hour: Hour) -> Int {
  if not @fixtures.demon(name).hours.has(hour) { return 0 }
  particles.count(
    one => not one.is_midway and fixtures.door_ahead(@plan, one.cell, one.heading)?.keeper == name
  )
}

pub fn Hall.new(floor: Plan, take particles: List<Particle>) -> Hall {
  require particles.all(one => floor.at(one.cell).holds_gas())
  claim result.plan == floor and result.particles == particles and result.gained == 0

  fresh = Fixtures()
  (opening_count, opening_energy) = (particles.size, energy_of(particles) + fresh.energy())
  Hall { plan: floor, particles, fixtures: fresh, opening_count, opening_energy }
}

pub fn Hall.energy(self) -> Int { energy_of(@particles) + @fixtures.energy() }

// Whether a particle could come to the door in this cell, and ask to pass.
spec fn can_be_asked(floor: Plan, site: Cell) -> Bool {
  any heading: Heading {
    lattice.neighbor(site, heading.reversed()) is some(from)
      and floor.at(from) == :floor
      and fixtures.door_ahead(floor, from, heading) is not none
  }
}

// `site` is the cell of this demon's door. A bolt shuts even the door of one that would be asleep.
pub fn Hall.duty_of(self, name: Name, site: Cell, hour: Hour) -> Duty {
  // A door is said to be in use just if gas could come to it, and wouldn't find it bolted.
  claim if @plan.at(site) is :door(_) {
    (result is :working | :asleep)
      == (can_be_asked(@plan, site) and @fixtures.demon(name).hours.has(hour))
  }

  claim (result == :walled_off) == every heading: Heading { not @plan.is_passage(site, heading) }

  if not Heading.all.any(heading => @plan.is_passage(site, heading)) { return :walled_off }
  keeper = @fixtures.demon(name)
  if not keeper.hours.has(hour) { return :bolted }
  if keeper.is_full() { :asleep } else { :working }
}

// One tick, in which the particles that share a cell collide, and then all of them move.
pub fn Hall.step(edit self, hour: Hour, edit dice: Rng) {
  claim @has_moved_fairly_since(old self, hour)
  claim @spares_idle_tapes(old self)
  claim @has_counted_heat_since(old self)
  claim @has_kept_bolts_since(old self, hour)

  @collide(edit dice)
  @move(hour, edit dice)
}

fn Hall.collide(edit self, edit dice: Rng) {
  claim momentum_of(@particles) == momentum_of(old @particles)
  claim identical(self, Hall { ..old self, particles: @particles })

  // Nothing passes from one cell to another, and so nothing passes through a wall.
  claim every cell: Cell {
    totals_in(@particles, cell) == totals_in(old @particles, cell)
  }

  claim every index, was in old @particles {
    now = @particles[index]
    now.cell == was.cell
      and now.is_midway == was.is_midway
      and (now == was or is_ready_in(@plan, was, was.cell))
  }

  // Each cell remembers a particle that has come to it, and has no partner yet.
  var waiting = List<Int?>.filled(cell_count, none)
  for second in 0..@particles.size {
    invariant every cell: Cell {
      if waiting[cell] is some(index) {
        0 <= index < second and is_ready_in(@plan, @particles[index], cell)
      }
    }

    b = @particles[second]

    // A doorway has room only to go straight through.
    if b.is_midway or @plan.at(b.cell) != :floor { continue }
    first = waiting[b.cell].take() else {
      waiting[b.cell] = second
      continue
    }

    (@particles[first], @particles[second]) =
      particle.collide(@particles[first], b, dice.below(2) == 0)
  }
}

fn Hall.move(edit self, hour: Hour, edit dice: Rng) {
  claim @has_moved_fairly_since(old self, hour)
  claim @spares_idle_tapes(old self)
  claim @has_counted_heat_since(old self)
  claim @has_kept_bolts_since(old self, hour)

  // Each particle that asks takes one square, until there are none left.
  claim every name: Name {
    @fixtures.demon(name).tape.size == min(
      (old @fixtures).demon(name).tape.size + (old self).count_asking(old @particles, name, hour),
      tape_length,
    )
  }

  for index in 0..@particles.size {
    invariant every name: Name {
      @fixtures.demon(name).tape.size == min(
        (old @fixtures).demon(name).tape.size
          + (old self).count_asking((old @particles)[..index], name, hour),
        tape_length,
      )
    }

    invariant every name: Name {
      @fixtures.demon(name).carried
        == (old @fixtures).demon(name).carried
          + heat_carried_by(@plan, old @particles, @particles, index, name)
    }

    one = @particles[index]
    @particles[index] = if one.is_midway {
      Particle { ..one, is_midway: false }
    } else {
      @fixtures.hop(@plan, one, hour, dice.below(luck_range))
    }
  }
}

// ## What the player can do
// Changes to the walls and doors are in hall/rebuilding.stet.

// Returns false if the furnace has too little work to pay for it.
pub fn Hall.wipe(edit self, name: Name) -> Bool {
  claim result == (old @fixtures).can_pay_to_wipe(name)
  claim if result { @fixtures.follows_wipe(old @fixtures, name) } else { identical(self, old self) }
  claim identical(self, Hall { ..old self, fixtures: @fixtures })

  @fixtures.wipe(name)
}

pub fn Hall.instruct(edit self, name: Name, orders: Orders) {
  claim @fixtures.follows_orders(old @fixtures, name, orders)

  @fixtures.instruct(name, orders)
}

// ## What comes from outside
// These three are the only ways for energy to enter the hall, or to leave it.

pub fn Hall.wind_furnace(edit self, work: u8) { @gained += @fixtures.wind(work) }

pub fn Hall.warm_ice(edit self) { @gained += @fixtures.warm_ice() }

pub fn Hall.set_speed(edit self, index: Int, speed: Speed) {
  require 0 <= index < @particles.size

  @gained += speed.energy - @particles[index].energy()
  @particles[index].speed = speed
}
