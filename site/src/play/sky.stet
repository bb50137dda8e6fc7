// The day outside. Sun comes through a skylight, and the patch that it lights crosses the floor
// from morning to evening. Each day is hotter than the last.
import math { pi }
import shading { Vec2, mix, saturate, sin, smoothstep, vec2 }
import ../rules/hours { Hour }
import ../rules/temperature { Degrees }

pub const ticks_per_day = 1200
const ticks_per_half_hour = ticks_per_day / 48
const minutes_per_day = 24 * 60
const sunrise_minute = 6 * 60
const daylight_ticks = 800

// Half the width and height of the patch of sun.
const patch_size = vec2(6, 8.5)

// `daylight` runs from 0.0 at night to 1.0 at midday. `power` is 1.0 on the first day.
pub data Sky { daylight: F32, power: F32, patch_center: Vec2, slant: F32 }

// A game begins at sunrise on day 1. These minutes count from the midnight before the last sunrise.
fn minutes_at(ticks: Int) -> Int {
  sunrise_minute + ticks % ticks_per_day * minutes_per_day / ticks_per_day
}

pub fn day_at(ticks: Int) -> Int {
  1 + ticks / ticks_per_day + minutes_at(ticks) / minutes_per_day
}

// The hour that the clock shows.
pub fn hour_at(ticks: Int) -> Hour {
  require ticks >= 0
  claim result == (6 + ticks / 50) % 24

  minutes_at(ticks) % minutes_per_day / 60
}

// The time of day, to the last half hour.
pub fn clock_at(ticks: Int) -> Text {
  minute = minutes_at(ticks) % minutes_per_day
  "{(minute / 60).zero_pad(2)}:{(minute % 60 / 30 * 30).zero_pad(2)}"
}

// The tick at which the clock came to read as it does at this one.
pub fn start_of_reading(ticks: Int) -> Int { ticks - ticks % ticks_per_half_hour }

// `moment` is a fraction of a tick, so that the picture can move smoothly between two of them.
pub fn Sky.at(ticks: Int, moment: F32 = 0) -> Sky {
  progress = saturate((F32(ticks % ticks_per_day) + moment) / F32(daylight_ticks))
  daylight = max(sin(progress * pi), 0)
  Sky {
    daylight,
    power: 1 + 0.25 * F32(ticks / ticks_per_day),
    patch_center: vec2(mix(-2, 54, progress), 15 + 4 * daylight),
    slant: mix(-0.5, 0.5, progress),
  }
}

pub fn Sky.outdoors(self) -> Degrees {
  (8 * @power + 10 * @daylight).round().to_int_clamped(temperature.coldest, temperature.hottest)
}

// A place on the floor, as seen from the skylight, whose corners are (-1, -1) and (1, 1).
pub fn Sky.through_skylight(self, at: Vec2) -> Vec2 {
  offset = at - @patch_center
  vec2(offset.x - offset.y * @slant, offset.y) / patch_size
}

// How much direct sun falls on a place, from 0.0 to 1.0.
pub fn Sky.sun_on(self, at: Vec2) -> F32 {
  seen = @through_skylight(at).abs()
  @daylight.sqrt() * smoothstep(1.04, 0.96, max(seen.x, seen.y))
}
