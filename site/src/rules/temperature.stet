// Temperature, in a gas that has only two speeds. It's the percentage of particles that are fast,
// counted from the percentage at which ice melts.
import ./particle { Speed }

pub const coldest = -25
pub const hottest = 75

pub type Degrees = Int where coldest <= it <= hottest

// A random number, which decides what one touch does.
pub type Luck = Int where 0 <= it < luck_range
pub const luck_range = 200

// The speed at which a particle comes back from a surface. Slow particles arrive half as often, so
// their odds are doubled, and the gas then settles at the surface's temperature.
pub fn after_touch(speed: Speed, surface: Degrees, luck: Luck) -> Speed {
  percent_fast = surface - coldest
  match speed {
    :fast => if luck < 100 - percent_fast { :slow } else { :fast }
    :slow => if luck < 2 * percent_fast { :fast } else { :slow }
  }
}
