// The ice sculpture. Heat warms it as far as zero, and after that melts it. It can be cooled again,
// but what has melted is lost.
import ./particle { Speed, quantum }
import ./temperature { Degrees, Luck }

// Both of these are in quanta: the heat that warms the ice by a degree, and that melts all of it.
const heat_per_degree = 8
pub const mass = 600

const thaw = -temperature.coldest * heat_per_degree

pub type Ice { warmth: Int, pub readonly melted: Int }
  claim 0 <= @warmth <= thaw and 0 <= @melted <= mass
  claim every method { @melted >= old @melted }
  claim every method {
    if old @degrees() < 0 { @melted == old @melted }
  }

// A new sculpture is at ten degrees below zero.
pub fn Ice.new() -> Ice { Ice { warmth: thaw - 10 * heat_per_degree, melted: 0 } }

pub fn Ice.energy(self) -> Int { (@warmth + @melted) * quantum }

pub fn Ice.degrees(self) -> Degrees { temperature.coldest + @warmth / heat_per_degree }

pub fn Ice.is_gone(self) -> Bool { @melted == mass }

// This rounds up, so that it's only 0 when the ice is gone.
pub fn Ice.percent_left(self) -> Int {
  claim (result - 1) * mass < 100 * (mass - @melted) <= result * mass

  (100 * (mass - @melted)).ceil_div(mass)
}

// Takes in one quantum of heat, or returns false if there's no ice left to take it.
pub fn Ice.absorb(edit self) -> Bool {
  claim result == not old @is_gone()
  claim @energy() == old @energy() + (if result { quantum } else { 0 })
  claim if result and old @degrees() >= 0 { @melted == old @melted + 1 }

  if @is_gone() { return false }
  if @warmth < thaw { @warmth += 1 } else { @melted += 1 }
  true
}

// The speed at which a particle comes back from touching the ice.
pub fn Ice.touch(edit self, speed: Speed, luck: Luck) -> Speed {
  claim @energy() + result.energy == old @energy() + speed.energy
  claim if speed == :slow { @melted == old @melted }

  if @is_gone() or temperature.after_touch(speed, @degrees(), luck) == speed { return speed }
  if speed == :fast {
    _ = @absorb()
    :slow
  } else {
    @warmth -= 1
    :fast
  }
}
