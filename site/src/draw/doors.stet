// The doors. Each has two leaves, arrows that show its rule, and its keeper's tape in a ring.
// One that's bolted has a bar and a padlock in place of the arrows, and one that's walled off has
// bricks.
import gpu
import graphics { Fragment, RenderPass }
import math { pi, tau }
import shading { Quad, Rgb, Rgba, Vec2, black, direction, exp, rgb, sin, vec2 }
import ../play/geometry { center_of, step_of }
import ../rules/demon { Demon, Rule, Way, tape_length }
import ../rules/hall { Hall }
import ../rules/hours { Hour }
import ../rules/lattice { Cell, Heading }
import ../rules/particle { Speed }
import ../rules/plan { Door, Plan }
import ./colors
import ./motion { Motion, Pose }
import ./shapes
import ./strokes { Stroke }

pub const tape_radius: F32 = 2.05
const leaf_length: F32 = 0.72
const ivory = rgb(1.3, 1.15, 0.85)
const steel = rgb(0.75, 0.85, 1)
const blank = rgb(0.1, 0.088, 0.075)

// The dark band that a tape's squares lie on.
data Band { center: Vec2, rim: Rgb }

data Mark { center: Vec2, angle: F32, color: Rgb }

// A dark mat goes under the gas at each door, so that it's easy to see what passes.
pub fn draw_mats(edit pass: RenderPass, floor: Plan, pixel_size: F32) {
  mats = floor.doors()
    .map(((cell, _)) => Stroke.dot(center_of(cell), tape_radius, black.with_alpha(0.6)))
  strokes.draw(edit pass, mats, pixel_size)
}

pub fn draw(edit pass: RenderPass, shown: Hall, hour: Hour, moving: Motion, pixel_size: F32) {
  var lines = List<Stroke>(), bands = List<Band>(), marks = List<Mark>()
  for (cell, door) in shown.plan.doors() {
    (keeper, pose) = (shown.fixtures.demon(door.keeper), moving.pose(door.keeper))
    (center, outward) = (center_of(cell), outward_from(shown.plan, cell, door))
    lines.extend(leaves(center, outward, pose.openness))
    match shown.duty_of(door.keeper, cell, hour) {
      :working => lines.extend(arrows(center, outward, keeper.rule))
      :bolted => lines.extend(bolt(center, outward) + padlock(center))
      :walled_off => lines.extend(bricks(center))
      :asleep => {}
    }

    bands.push(Band { center, rim: rim_color(keeper, moving.seconds) })
    marks.extend(marks_of(center, keeper, pose))
  }

  pass.draw_quads(
    gpu.Buffer.of(bands),
    :alpha,
    band => Quad.square(band.center, tape_radius + 0.5),
    (pixel, band) => band.color_at(pixel, pixel_size),
  )
  pass.draw_quads(
    gpu.Buffer.of(marks),
    :alpha,
    mark => Quad.square(mark.center, 0.25),
    (pixel, mark) => mark.color_at(pixel, pixel_size),
  )
  strokes.draw(edit pass, lines, pixel_size)
}

// The mean of the ways out, which is square to the wall.
pub fn outward_from(floor: Plan, cell: Cell, door: Door) -> Vec2 {
  var sum = step_of(door.outside) * 0.01
  for heading in Heading.all {
    if door.way_of(heading) == :outward and floor.is_passage(cell, heading) {
      sum += step_of(heading)
    }
  }

  sum.normalize_or_zero()
}

fn leaves(center: Vec2, outward: Vec2, openness: F32) -> List<Stroke> {
  swing = direction(openness * 1.35)
  [outward.perpendicular(), -outward.perpendicular()].map(side => {
    hinge = center + side * leaf_length
    tip = hinge + (outward * swing.y - side * swing.x) * leaf_length
    Stroke { from: hinge, to: tip, radius: 0.1, color: ivory.opaque() }
  })
}

// An arrowhead for each kind of particle that the rule lets through, on the side that it goes to.
fn arrows(center: Vec2, outward: Vec2, rule: Rule) -> List<Stroke> {
  var lines = List<Stroke>()
  for way in Way.all {
    forward = if way == :outward { outward } else { -outward }
    for k, speed in Speed.all.filter(speed => rule.admits(speed, way)) {
      tip = center + forward * (1.12 - F32(k) * 0.4)
      for side in [forward.perpendicular(), -forward.perpendicular()] {
        lines.push(Stroke {
          from: tip,
          to: tip + side * 0.42 - forward * 0.36,
          radius: 0.1,
          color: (colors.of_speed(speed) * 1.6).opaque(),
        })
      }
    }
  }

  lines
}

// A bar that lies across the doorway, and a small arrowhead that still shows the way out.
fn bolt(center: Vec2, outward: Vec2) -> List<Stroke> {
  (across, tip, color) = (outward.perpendicular(), center + outward * 1.62, (steel * 0.35).opaque())
  outlined([
    Stroke { from: center - across * 1.35, to: center + across * 1.35, radius: 0.22, color },
    Stroke { from: tip, to: tip + (across - outward) * 0.28, radius: 0.07, color },
    Stroke { from: tip, to: tip - (across + outward) * 0.28, radius: 0.07, color },
  ])
}

// It hangs upright, whichever way the wall runs. Its body is a stack of strokes.
fn padlock(center: Vec2) -> List<Stroke> {
  arch = List.filled_by(9, k => vec2(0, -0.62) + direction(-pi * F32(k) / 8) * 0.42)
  bends = [vec2(0.42, 0)] + arch + [vec2(-0.42, 0)]
  shackle = List.filled_by(bends.size - 1, k => Stroke {
    from: center + bends[k],
    to: center + bends[k + 1],
    radius: 0.11,
    color: steel.opaque(),
  })

  body = List.filled_by(7, k => Stroke {
    from: center + vec2(-0.55, F32(k) * 0.125 - 0.05),
    to: center + vec2(0.55, F32(k) * 0.125 - 0.05),
    radius: 0.18,
    color: steel.opaque(),
  })

  keyhole = Stroke {
    from: center + vec2(0, 0.15),
    to: center + vec2(0, 0.5),
    radius: 0.12,
    color: black.opaque(),
  }

  outlined(shackle + body) + [keyhole]
}

// They lie level, whichever way the wall runs. Each is a stack of strokes, in the walls' own brass.
fn bricks(center: Vec2) -> List<Stroke> {
  middles = [vec2(-1, 0), vec2(0, 0), vec2(1, 0)]
    + [F32(-0.58), 0.58].flat_map(y => [vec2(-0.5, y), vec2(0.5, y)])
  mortar = middles.map(middle => Stroke.dot(center + middle, 0.62, black.opaque()))
  mortar + middles.flat_map(middle => List.filled_by(5, k => Stroke {
    from: center + middle + vec2(-0.35, F32(k) * 0.075 - 0.15),
    to: center + middle + vec2(0.35, F32(k) * 0.075 - 0.15),
    radius: 0.08,
    color: colors.brass.opaque(),
  }))
}

fn outlined(lines: [Stroke]) -> List<Stroke> {
  lines.map(line => Stroke { ..line, radius: line.radius + 0.08, color: black.opaque() }) + lines
}

// The rim of a full tape pulses, to ask for a wipe.
fn rim_color(keeper: Demon, seconds: F32) -> Rgb {
  if keeper.is_full() { colors.gold * (1.8 + sin(seconds * tau)) } else { colors.brass * 0.5 }
}

// The angle of a square, or of a place between two. A tape starts at the top, and runs clockwise.
fn angle_of(square: F32) -> F32 { (square + 0.5) / F32(tape_length) * tau - pi / 2 }

pub fn place_on_tape(center: Vec2, square: F32) -> Vec2 {
  center + direction(angle_of(square)) * tape_radius
}

// A square has the color of the particle that it remembers, which is bright if that was let
// through. It flashes when it's wiped.
fn marks_of(center: Vec2, keeper: Demon, pose: Pose) -> List<Mark> {
  flash = colors.gold * (4 * exp(pose.seconds_since_wipe * -5))
  List.filled_by(tape_length, k => {
    color = if keeper.tape.get(k) is some(square) {
      colors.of_speed(square.speed) * (if square.was_admitted { 1.8 } else { 0.6 })
    } else if k < pose.last_wipe {
      blank + flash
    } else {
      blank
    }

    Mark { center: place_on_tape(center, F32(k)), angle: angle_of(F32(k)), color }
  })
}

fn Band.color_at(self, pixel: Fragment, pixel_size: F32) -> Rgba {
  outward = (pixel.position_2d() - @center).length() - tape_radius
  rim = shapes.coverage((outward - 0.27).abs() - 0.03, pixel_size)
  black.mix(@rim, rim).with_alpha(shapes.coverage(outward.abs() - 0.33, pixel_size))
}

fn Mark.color_at(self, pixel: Fragment, pixel_size: F32) -> Rgba {
  at = (pixel.position_2d() - @center).rotate(direction(-@angle)).abs()
  @color.with_alpha(shapes.coverage(max(at.x - 0.15, at.y - 0.1), pixel_size))
}
