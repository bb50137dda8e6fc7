// The demons. Each walks round its tape as it writes, and falls asleep when it comes to the end.
// Outside its hours it isn't there, and nor is it while its door is walled off.
import gpu
import graphics { Fragment, RenderPass }
import math { tau }
import shading { Quad, Rgb, Rgba, Vec2, black, fract, mix, rgb, sin, smoothstep, vec2 }
import ../play/geometry { center_of }
import ../rules/hall { Hall }
import ../rules/hours { Hour }
import ./doors
import ./motion { Motion }
import ./shapes { coverage, to_line }

const size: F32 = 0.72
const waking_skin = rgb(0.14, 0.85, 0.3)
const sleeping_skin = rgb(0.2, 0.26, 0.24)
const horn = rgb(1.2, 1.05, 0.7)

// `gaze` points at the door. `wakefulness` is how far the eyes are open, from 0.0 to 1.0.
data Face { center: Vec2, gaze: Vec2, skin: Rgb, wakefulness: F32, mouth: F32 }

pub fn draw(edit pass: RenderPass, shown: Hall, hour: Hour, moving: Motion, pixel_size: F32) {
  faces = shown.plan.doors().filter_map(((cell, door)) => {
    duty = shown.duty_of(door.keeper, cell, hour)
    if duty is :bolted | :walled_off { return none }
    (pose, is_asleep) = (moving.pose(door.keeper), duty == :asleep)
    own_time = moving.seconds + F32(Int(door.keeper)) * 0.37
    is_blinking = fract(own_time / 3) > 0.96
    center = doors.place_on_tape(center_of(cell), pose.written)
    Face {
      center: center + vec2(0, sin(own_time * tau) * 0.04),
      gaze: (center_of(cell) - center).normalize_or_zero(),
      skin: if is_asleep { sleeping_skin } else { waking_skin },
      wakefulness: if is_asleep or is_blinking { 0 } else { 1 },
      mouth: pose.openness,
    }
  })

  pass.draw_quads(
    gpu.Buffer.of(faces),
    :alpha,
    face => Quad.square(face.center, size * 1.8),
    (pixel, face) => face.color_at(pixel, pixel_size / size),
  )
}

// Lengths here are in radii of the head. The face is the same on both sides, apart from its gaze.
fn Face.color_at(self, pixel: Fragment, pixel_size: F32) -> Rgba {
  at = (pixel.position_2d() - @center) / size
  half = vec2(at.x.abs(), at.y)
  ear = shapes.to_cone(half, vec2(0.7, 0.1), 0.3, vec2(1.35, -0.25), 0.02)
  head = min((at * vec2(1, 1.12)).length() - 1, ear)
  horns = shapes.to_cone(half, vec2(0.48, -0.65), 0.26, vec2(0.74, -1.42), 0.02)

  (eye, pupil) = @to_eye(at)
  color = (horn * coverage(horns, pixel_size))
    .mix(@skin * (0.85 - at.y * 0.35), coverage(head, pixel_size))
    .mix(black, coverage(min(eye - 0.07, @to_mouth(at)), pixel_size))
    .mix(rgb(2, 1.9, 1.2), coverage(max(eye, -pupil), pixel_size) * @wakefulness)
  color.with_alpha(coverage(min(head, horns) - 0.13, pixel_size))
}

// The distances to the nearer eye, whose lid slants toward the nose, and to its pupil.
fn Face.to_eye(self, at: Vec2) -> (F32, F32) {
  from_eye = at - vec2(if at.x < 0 { -0.4 } else { 0.4 }, -0.1)
  open = max(from_eye.length() - 0.29, -0.02 - at.x.abs() * 0.4 - from_eye.y)
  shut = max((from_eye - vec2(0, -0.2)).length() - 0.32, 0.32 - (from_eye - vec2(0, -0.2)).length())
  (
    mix(max(shut, -from_eye.y - 0.02), open, @wakefulness),
    (from_eye - @gaze * 0.11).length() - 0.14,
  )
}

// A grin, which opens with the door.
fn Face.to_mouth(self, at: Vec2) -> F32 {
  bent = vec2(at.x, at.y + at.x * at.x * 0.9)
  to_line(bent, vec2(-0.36, 0.54), vec2(0.36, 0.54))
    - 0.05
    - @mouth * 0.1 * smoothstep(0.4, 0, at.x.abs())
}
