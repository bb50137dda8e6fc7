// The squares of a wiped tape, which fly to the furnace as sparks.
import shading { Vec2, random, smoothstep }
import ../play/geometry { center_of }
import ../rules/plan { Plan }
import ./colors
import ./doors
import ./gas { Streak }
import ./motion { Motion }

const flight_seconds: F32 = 0.9
const seconds_apart: F32 = 0.008

pub fn in_flight(floor: Plan, moving: Motion, furnace_at: Vec2) -> List<Streak> {
  var sparks = List<Streak>()
  for (cell, door) in floor.doors() {
    pose = moving.pose(door.keeper)
    for square in 0..pose.last_wipe {
      progress = (pose.seconds_since_wipe - F32(square) * seconds_apart) / flight_seconds
      if not (0 < progress < 0.97) { continue }
      from = doors.place_on_tape(center_of(cell), F32(square))
      bend = 0.12 + random(square) * 0.08
      sparks.push(Streak {
        head: along_arc(from, furnace_at, bend, progress),
        tail: along_arc(from, furnace_at, bend, progress - 0.025),
        color: colors.gold * 2.5,
      })
    }
  }

  sparks
}

fn along_arc(from: Vec2, to: Vec2, bend: F32, progress: F32) -> Vec2 {
  eased = smoothstep(-0.1, 1.1, progress)
  from.mix(to, eased) - (to - from).perpendicular() * (bend * 4 * eased * (1 - eased))
}
