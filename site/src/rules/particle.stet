// The particles of the gas, and what happens when two of them meet.
import ./lattice { Cell, Heading }

// A fast particle hops at every tick, and a slow one at every second tick. Energy goes by the
// square of the speed.
pub table Speed | pace: Int | energy: Int {
  slow          | 1         | 1
  fast          | 2         | 4
}

claim Speed.slow.energy == 1 and Speed.fast.energy == 4
claim every speed: Speed { speed.pace > 0 and speed.energy == speed.pace * speed.pace }

// The energy that turns a slow particle into a fast one.
pub const quantum = 3

// `cell` is where the latest hop ends. A slow particle `is_midway` for the first tick of its hop,
// and one that `has_bounced` went halfway to an obstacle and turned back.
pub data Particle {
  cell: Cell,
  heading: Heading,
  speed: Speed,
  is_midway: Bool = false,
  has_bounced: Bool = false,
}

pub fn Particle.energy(self) -> Int { @speed.energy }

pub fn Particle.moved(self, cell: Cell) -> Particle {
  Particle { ..self, cell, is_midway: @speed == :slow, has_bounced: false }
}

pub fn Particle.bounced(self, speed: Speed) -> Particle {
  Particle {
    cell: @cell,
    heading: @heading.reversed(),
    speed,
    is_midway: speed == :slow,
    has_bounced: true,
  }
}

// The two parts of a particle's momentum.
pub spec fn Particle.across(self) -> Int { @speed.pace * @heading.across }

pub spec fn Particle.down(self) -> Int { @speed.pace * @heading.down }

spec fn momentum(a: Particle, b: Particle) -> (Int, Int) {
  (a.across() + b.across(), a.down() + b.down())
}

// Only two kinds of meeting on this lattice have another outcome with the same energy and momentum.
// Equals that meet head on both swerve, and a fast and a slow particle that meet at a wide angle
// trade speeds. Any other pair passes by.
pub fn collide(a: Particle, b: Particle, swerves_right: Bool) -> (Particle, Particle) {
  proved require a.cell == b.cell and not a.is_midway and not b.is_midway
  claim result.0.energy() + result.1.energy() == a.energy() + b.energy()
  claim momentum(result.0, result.1) == momentum(a, b)
  claim result.0.cell == a.cell and result.1.cell == b.cell

  if a.speed == b.speed {
    if a.heading != b.heading.reversed() { return (a, b) }
    return (a.turned(swerves_right, a.speed), b.turned(swerves_right, b.speed))
  }

  if a.heading == b.heading.right().right() {
    (a.turned(a.speed == :fast, b.speed), b.turned(a.speed == :fast, a.speed))
  } else if a.heading == b.heading.left().left() {
    (a.turned(a.speed == :slow, b.speed), b.turned(a.speed == :slow, a.speed))
  } else {
    (a, b)
  }
}

fn Particle.turned(self, to_right: Bool, speed: Speed) -> Particle {
  Particle { ..self, heading: if to_right { @heading.right() } else { @heading.left() }, speed }
}
