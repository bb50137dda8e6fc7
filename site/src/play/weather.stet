// The heat that comes from outside at each tick: from the day, and from the player's candle.
import random { Rng }
import shading { Vec2 }
import ../rules/demon { Name }
import ../rules/hall { Hall }
import ../rules/particle { Particle }
import ../rules/temperature { luck_range }
import ./geometry
import ./scene
import ./sky { Sky }

// The chance at each tick that full sun speeds up a slow particle, on the first day.
const sun_on_gas: F32 = 0.006

// The quanta that the ice takes in at each tick, from full daylight and from full sun.
const daylight_on_ice: F32 = 0.3
const sun_on_ice: F32 = 0.5

const candle_reach: F32 = 2.5
const candle_on_ice = 4

// Heat from outside changes the particles' speeds and the ice, and nothing else.
pub spec fn is_only_heated(now: Hall, earlier: Hall) -> Bool {
  now.plan == earlier.plan
    and now.opening_count == earlier.opening_count
    and now.opening_energy == earlier.opening_energy
    and now.fixtures.furnace == earlier.fixtures.furnace
    and now.fixtures.ice.melted >= earlier.fixtures.ice.melted
    and every name: Name { now.fixtures.demon(name) == earlier.fixtures.demon(name) }
    and every index, was in earlier.particles {
      Particle { ..now.particles[index], speed: was.speed } == was
    }
}

pub fn blow(edit inside: Hall, outside: Sky, swan_at: Vec2, edit dice: Rng) {
  claim is_only_heated(inside, old inside)

  touch_gas(edit inside, outside, edit dice)
  heat = outside.power * (daylight_on_ice * outside.daylight + sun_on_ice * outside.sun_on(swan_at))
  for _ in 0..(F64(heat) + dice.float()).to_int_clamped(0, 1000) { inside.warm_ice() }
}

// A particle that's about to bounce off a window takes on the warmth of the day behind it.
fn touch_gas(edit inside: Hall, outside: Sky, edit dice: Rng) {
  claim is_only_heated(inside, old inside)

  outdoors = outside.outdoors()
  for index in 0..inside.particles.size {
    one = inside.particles[index]
    if one.is_midway { continue }
    if inside.plan.ahead(one.cell, one.heading) == :window {
      inside.set_speed(index, temperature.after_touch(one.speed, outdoors, dice.below(luck_range)))
    } else if one.speed == :slow {
      chance = outside.sun_on(geometry.center_of(one.cell)) * outside.power * sun_on_gas
      if chance > 0 and dice.chance(F64(chance)) { inside.set_speed(index, :fast) }
    }
  }
}

// A candle speeds up the gas near it, and melts the swan if it's held over the plinth.
pub fn burn(edit inside: Hall, candle: Vec2, swan_at: Vec2) {
  claim is_only_heated(inside, old inside)

  for index in 0..inside.particles.size {
    one = inside.particles[index]
    is_near = (geometry.center_of(one.cell) - candle).length() < candle_reach
    if is_near and not one.is_midway { inside.set_speed(index, :fast) }
  }

  if (swan_at - candle).length() > F32(scene.plinth_radius) { return }
  for _ in 0..candle_on_ice { inside.warm_ice() }
}
