// The colors that several parts of the picture share, as amounts of light.
import shading { Rgb, rgb }
import ../rules/particle { Speed }

pub const night = rgb(0.003, 0.003, 0.007)
pub const brass = rgb(0.72, 0.48, 0.2)
pub const gold = rgb(1, 0.52, 0.08)
const fast = rgb(1, 0.24, 0.06)
const slow = rgb(0.1, 0.5, 1)

pub fn of_speed(speed: Speed) -> Rgb {
  if speed == :fast { fast } else { slow }
}
