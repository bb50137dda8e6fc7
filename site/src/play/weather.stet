// What the day outside does to the hall at each tick.
import random { Rng }
import shading { Vec2 }
import ../rules/hall { Hall }
import ../rules/temperature { luck_range }
import ./geometry
import ./sky { Sky }

// The chance at each tick that full sun speeds up a slow particle, on the first day.
const sun_on_gas: F32 = 0.006

// The quanta that the ice takes in at each tick, from full daylight and from full sun.
const daylight_on_ice: F32 = 0.3
const sun_on_ice: F32 = 0.5

pub fn blow(edit inside: Hall, outside: Sky, swan_at: Vec2, edit dice: Rng) {
  touch_gas(edit inside, outside, edit dice)
  heat = outside.power * (daylight_on_ice * outside.daylight + sun_on_ice * outside.sun_on(swan_at))
  for _ in 0..(F64(heat) + dice.float()).to_int_clamped(0, 1000) { inside.warm_ice() }
}

// A particle that's about to bounce off a window takes on the warmth of the day behind it.
fn touch_gas(edit inside: Hall, outside: Sky, edit dice: Rng) {
  outdoors = outside.outdoors()
  for index in 0..inside.particles.size {
    one = inside.particles[index]
    if one.is_midway { continue }
    if inside.plan.ahead(one.cell, one.heading) == :window {
      inside.set_speed(index, temperature.after_touch(one.speed, outdoors, dice.below(luck_range)))
    } else if one.speed == :slow {
      chance = outside.sun_on(geometry.center_of(one.cell)) * outside.power * sun_on_gas
      if chance > 0 and dice.chance(F64(chance)) { inside.set_speed(index, :fast) }
    }
  }
}
