// What the picture remembers from frame to frame, so that it moves smoothly when the rules jump.
import shading { exp, mix }
import ../rules/demon { Name }
import ../rules/hall { Hall }
import ../rules/hours { Hour }

// `written` follows the number of squares on a demon's tape, and `openness` how far its door is
// open, from 0.0 to 1.0. `last_wipe` is the number of squares that its latest wipe took.
pub data Pose {
  written: F32 = 0,
  openness: F32 = 0,
  wiped: Int = 0,
  last_wipe: Int = 0,
  seconds_since_wipe: F32 = 100,
}

// `seconds` goes round now and then, since a large F32 would be too coarse for a shader.
pub type Motion { poses: List<Pose>, pub readonly seconds: F32 = 0 }
  where poses.size == Name.all.size

pub fn Motion.new() -> Motion { Motion { poses: List.filled(Name.all.size, Pose {}) } }

pub fn Motion.pose(self, name: Name) -> Pose { @poses[Int(name)] }

pub fn Motion.follow(edit self, shown: Hall, hour: Hour, seconds: F32) {
  @seconds = (@seconds + seconds) % 600
  ease = 1 - exp(seconds * -14)
  for (cell, door) in shown.plan.doors() {
    keeper = shown.fixtures.demon(door.keeper)
    is_open = shown.duty_of(door.keeper, cell, hour) == :asleep
      or shown.particles.any(one => one.cell == cell)
    edit pose = @poses[Int(door.keeper)]
    pose.written = mix(pose.written, F32(keeper.tape.size), ease)
    pose.openness = mix(pose.openness, if is_open { 1 } else { 0 }, ease)
    pose.seconds_since_wipe += seconds
    if keeper.wiped > pose.wiped {
      (pose.last_wipe, pose.seconds_since_wipe) =
        (min(keeper.wiped - pose.wiped, demon.tape_length), 0)
    }

    pose.wiped = keeper.wiped
  }
}
