// The demons who keep the doors. Each has a rule to sort by, and a tape that its decisions fill.
import ./hours { Hours }
import ./particle { Speed }

pub const tape_length = 48

// The demons are named after people who puzzled over them.
pub table Name | title: Str {
  maxwell      | "Maxwell"
  szilard      | "Szilárd"
  landauer     | "Landauer"
  bennett      | "Bennett"
  brillouin    | "Brillouin"
  boltzmann    | "Boltzmann"
  loschmidt    | "Loschmidt"
  kelvin       | "Kelvin"
}

// Which way a particle is trying to go through a door.
pub type Way = outward | inward

pub table Rule | title: Str {
  sort         | "Fast out, slow in"
  vent         | "Only fast out"
  chill        | "Only slow in"
  sieve        | "Slow either way"
  pump         | "All out, none in"
}

pub table Rule.admits(self, speed: Speed, way: Way) -> Bool {
  :sort or :vent  | :fast | :outward => true
  :sort or :chill | :slow | :inward  => true
  :sieve          | :slow | _        => true
  :pump           | _     | :outward => true
  _               | _     | _        => false
}

// No rule works against the room that it guards, by letting a fast particle in.
claim every rule: Rule { not rule.admits(:fast, :inward) }

// All that the player chooses for a demon. Older layouts were saved without hours.
pub data Orders { rule: Rule, wipes_when_full: Bool, hours: Hours = :always }

pub table Duty | title: Str {
  working      | "Working"
  asleep       | "Asleep"
  bolted       | "Bolted"
  walled_off   | "Walled off"
}

// What one square of a tape remembers.
pub data Square { speed: Speed, was_admitted: Bool }

// `decisions`, `wiped` and `carried` count over the demon's whole life. `carried` is the heat that
// it has carried out: the fast particles that left by its door, less those that came in.
pub type Demon {
  pub readonly rule: Rule = :sort,
  pub readonly wipes_when_full: Bool = true,
  pub readonly hours: Hours = :always,
  pub readonly tape: List<Square> = [],
  pub readonly decisions: Int = 0,
  pub readonly wiped: Int = 0,
  pub readonly carried: Int = 0,
}
  claim @tape.size <= tape_length
  // Each decision is still on the tape, or else has been wiped from it.
  claim @decisions == @tape.size + @wiped
  claim every method except [instruct] { @orders() == (old self).orders() }
  claim every method except [wipe] { @remembers(old self) }
  claim every method except [decide] { @account() == (old self).account() }

pub fn Demon.new() -> Demon { Demon {} }

pub fn Demon.is_full(self) -> Bool {
  claim result == (@tape.size >= 48)

  @tape.size == tape_length
}

pub fn Demon.orders(self) -> Orders {
  Orders { rule: @rule, wipes_when_full: @wipes_when_full, hours: @hours }
}

// The squares that it has used, and the heat that it has carried out.
pub spec fn Demon.account(self) -> (Int, Int) { (@decisions, @carried) }

// Every square that it had is still in its place. So if the tape was full, it hasn't changed at
// all.
pub spec fn Demon.remembers(self, earlier: Demon) -> Bool {
  @wiped == earlier.wiped and earlier.tape.is_prefix_of(@tape)
}

pub fn Demon.instruct(edit self, orders: Orders) {
  claim @orders() == orders
  claim identical(self, Demon {
    ..old self,
    rule: orders.rule,
    wipes_when_full: orders.wipes_when_full,
    hours: orders.hours,
  })

  @rule = orders.rule
  @wipes_when_full = orders.wipes_when_full
  @hours = orders.hours
}

// What a particle that passes adds to its door's account.
pub spec fn heat_taken_out(speed: Speed, way: Way) -> Int {
  match (speed, way) {
    (:fast, :outward) => 1
    (:fast, :inward) => -1
    (:slow, _) => 0
  }
}

// Whether a particle may pass. A demon is told nothing of the gas but this one particle's speed and
// way. With a full tape it can't decide at all, and its door swings open for everything.
pub fn Demon.decide(edit self, speed: Speed, way: Way) -> Bool {
  claim if old @tape.size == tape_length {
    result and identical(self, Demon { ..old self, carried: @carried })
  } else {
    result == @rule.admits(speed, way)
      and @tape == old @tape + [Square { speed, was_admitted: result }]
  }

  claim @rule == old @rule and @wiped == old @wiped
  claim @carried == old @carried + (if result { heat_taken_out(speed, way) } else { 0 })

  was_admitted = @is_full() or @rule.admits(speed, way)
  if not @is_full() {
    @tape.push(Square { speed, was_admitted })
    @decisions += 1
  }

  if was_admitted and speed == :fast {
    @carried += if way == :outward { 1 } else { -1 }
  }

  was_admitted
}

pub fn Demon.wipe(edit self) {
  claim @tape.is_empty() and @decisions == old @decisions

  @wiped += @tape.size
  @tape.clear()
}
