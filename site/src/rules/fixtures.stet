// The demons, the furnace and the ice, which are all that a particle can change by running into it.
import ./demon { Demon, Name, Orders, Square }
import ./furnace { Furnace }
import ./hours { Hour }
import ./ice { Ice }
import ./lattice { Cell, Heading }
import ./particle { Particle, Speed, quantum }
import ./plan { Plan, Tile }
import ./temperature { Luck }

// A demon keeps its tape while it has no door, so tearing a door down wipes nothing.
pub type Fixtures { demons: List<Demon>, pub readonly furnace: Furnace, pub readonly ice: Ice }
  where demons.size == Name.all.size
  // Nothing is ever forgotten for free.
  claim @demons.sum(keeper => keeper.wiped) == @furnace.spent
  claim every method except [instruct] { @has_orders_of(old self) }
  claim every method except [wipe] { @remembers(old self) }
  claim every method except [hop] { @has_accounts_of(old self) }
  claim every method except [wind] { @furnace.supplied() == (old @furnace).supplied() }
  claim every method { @ice.melted >= old @ice.melted }
  claim every method {
    if old @ice.degrees() < 0 { @ice.melted == old @ice.melted }
  }

pub fn Fixtures.new() -> Fixtures {
  Fixtures { demons: List.filled(Name.all.size, Demon()), furnace: Furnace(), ice: Ice() }
}

pub fn Fixtures.energy(self) -> Int { @furnace.energy() + @ice.energy() }

pub fn Fixtures.demon(self, name: Name) -> read Demon { @demons[Int(name)] }

pub spec fn Fixtures.has_orders_of(self, earlier: Fixtures) -> Bool {
  every name: Name { @demon(name).orders() == earlier.demon(name).orders() }
}

pub spec fn Fixtures.remembers(self, earlier: Fixtures) -> Bool {
  every name: Name { @demon(name).remembers(earlier.demon(name)) }
}

pub spec fn Fixtures.has_accounts_of(self, earlier: Fixtures) -> Bool {
  every name: Name { @demon(name).account() == earlier.demon(name).account() }
}

pub spec fn Fixtures.has_blank_accounts(self) -> Bool {
  every name: Name { @demon(name).account() == (0, 0) }
}

// One demon has these orders, and the others have kept theirs.
pub spec fn Fixtures.follows_orders(self, earlier: Fixtures, name: Name, orders: Orders) -> Bool {
  every other: Name {
    @demon(other).orders() == if other == name { orders } else { earlier.demon(other).orders() }
  }
}

// Starts a particle's next hop, and returns it as it is after that.
pub fn Fixtures.hop(edit self, floor: Plan, mover: Particle, hour: Hour, luck: Luck) -> Particle {
  claim @energy() + result.energy() == old @energy() + mover.energy()
  claim result.cell == mover.cell or floor.at(result.cell).holds_gas()
  claim result.cell == mover.cell or lattice.neighbor(mover.cell, mover.heading) == result.cell
  claim if floor.ahead(mover.cell, mover.heading) == :floor { result.cell != mover.cell }
  claim result.heading
    == if result.cell == mover.cell { mover.heading.reversed() } else { mover.heading }
  claim result.is_midway == (result.speed == :slow)

  // A particle in a doorway that isn't stuck leaves it by this hop, or has floor ahead for the
  // next.
  claim if floor.at(mover.cell) is :door(_) {
    floor.traps(mover.cell, mover.heading)
      == (result.cell == mover.cell and floor.ahead(mover.cell, result.heading) != :floor)
  }

  // Only the ice and the furnace trade heat with the gas, and only with what runs into them.
  spec struck = floor.ahead(mover.cell, mover.heading)
  claim (struck == :plinth or @ice == old @ice) and (struck == :furnace or @furnace == old @furnace)

  // A particle that comes to a door in its keeper's hours gets through just if the tape is full, or
  // the rule admits that particle. In the second case the decision takes a square, and no other hop
  // does. At any other hour the door is bolted, and the particle bounces as it would off a wall.
  spec door = door_ahead(floor, mover.cell, mover.heading)
  claim if door is some(met) {
    keeper = (old self).demon(met.keeper)
    if keeper.hours.has(hour) {
      (result.cell != mover.cell)
        == (keeper.is_full() or keeper.rule.admits(mover.speed, met.way_of(mover.heading)))
    } else {
      result == mover.bounced(mover.speed) and identical(self, old self)
    }
  }

  claim if result.cell != mover.cell and floor.at(result.cell) is :door(_) { door is not none }
  claim every name: Name {
    keeper = (old self).demon(name)
    decides = door?.keeper == name and keeper.hours.has(hour) and not keeper.is_full()
    square = Square { speed: mover.speed, was_admitted: result.cell != mover.cell }
    @demon(name).tape == if decides { keeper.tape + [square] } else { keeper.tape }
  }

  claim every name: Name {
    @demon(name).carried
      == (old self).demon(name).carried + heat_carried(floor, mover.cell, result, name)
  }

  next = lattice.neighbor(mover.cell, mover.heading) else return mover.bounced(mover.speed)
  match floor.at(next) {
    :floor => mover.moved(next)
    :door(met) if floor.is_passage(next, mover.heading) => {
      edit keeper = @demons[Int(met.keeper)]
      is_admitted = keeper.hours.has(hour) and keeper.decide(mover.speed, met.way_of(mover.heading))
      if is_admitted { mover.moved(next) } else { mover.bounced(mover.speed) }
    }
    :plinth => mover.bounced(@ice.touch(mover.speed, luck))
    :furnace => mover.bounced(@furnace.touch(mover.speed))
    else => mover.bounced(mover.speed)
  }
}

// The door that a particle is about to ask to pass. One that would hit the doorpost doesn't ask.
pub spec fn door_ahead(floor: Plan, cell: Cell, heading: Heading) -> plan.Door? {
  next = try lattice.neighbor(cell, heading)
  :door(door) = floor.at(next) else return none
  if floor.is_passage(next, heading) { door } else { none }
}

// What a particle that was in the cell `from` has added to a demon's account. It counts just if it
// has come into that demon's doorway.
pub spec fn heat_carried(floor: Plan, from: Cell, now: Particle, name: Name) -> Int {
  :door(door) = floor.at(now.cell) else return 0
  if now.cell == from or door.keeper != name { return 0 }
  demon.heat_taken_out(now.speed, door.way_of(now.heading))
}

pub spec fn Fixtures.can_pay_to_wipe(self, name: Name) -> Bool {
  @furnace.work >= @demon(name).tape.size
}

// One tape is now blank, a unit of work has become heat for each square that it had, and the other
// demons and the ice are as they were.
pub spec fn Fixtures.follows_wipe(self, earlier: Fixtures, name: Name) -> Bool {
  cost = earlier.demon(name).tape.size
  @demon(name).tape.is_empty()
    and @demon(name).wiped == earlier.demon(name).wiped + cost
    and @furnace.work == earlier.furnace.work - cost
    and @furnace.heat == earlier.furnace.heat + cost
    and @furnace.spent == earlier.furnace.spent + cost
    and @ice == earlier.ice
    and every other: Name { other == name or @demon(other) == earlier.demon(other) }
}

// Returns false if the furnace has too little work to pay for it.
pub fn Fixtures.wipe(edit self, name: Name) -> Bool {
  claim @energy() == old @energy()
  claim result == (old self).can_pay_to_wipe(name)
  claim if result { @follows_wipe(old self, name) } else { identical(self, old self) }

  @furnace.wipe(edit @demons[Int(name)])
}

pub fn Fixtures.instruct(edit self, name: Name, orders: Orders) {
  claim @energy() == old @energy()
  claim every other: Name { @demon(other).tape == (old self).demon(other).tape }
  claim @follows_orders(old self, name, orders)

  @demons[Int(name)].instruct(orders)
}

// This and the next bring energy in from outside, and return how much.
pub fn Fixtures.wind(edit self, work: u8) -> Int {
  claim @energy() == old @energy() + result and @demons == old @demons
  claim @furnace.supplied() == (old @furnace).supplied() + result and 0 <= result <= work

  @furnace.wind(work)
}

pub fn Fixtures.warm_ice(edit self) -> Int {
  claim @energy() == old @energy() + result and @demons == old @demons

  if @ice.absorb() { quantum } else { 0 }
}
