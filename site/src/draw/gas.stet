// The particles. Each is a bright head with a tail, which is longer if it's fast.
import gpu
import graphics { Fragment, RenderPass }
import math { tau }
import shading { Quad, Rgb, Rgba, Vec2, direction, mix, random, smoothstep, white }
import ../play/geometry
import ../rules/particle { Particle }
import ./colors
import ./shapes

const head_radius: F32 = 0.15

pub data Streak { head: Vec2, tail: Vec2, color: Rgb }

// `moment` is how much of the latest tick has been shown, from 0.0 to 1.0.
pub fn draw(edit pass: RenderPass, particles: [Particle], moment: F32) {
  draw_streaks(
    edit pass,
    List.filled_by(particles.size, index => streak_of(particles[index], index, moment)),
  )
}

pub fn draw_streaks(edit pass: RenderPass, streaks: [Streak]) {
  pass.draw_quads(
    gpu.Buffer.of(streaks),
    :add,
    streak => Quad.stroke(streak.tail, streak.head, head_radius),
    (pixel, streak) => streak.color_at(pixel),
  )
}

fn streak_of(one: Particle, index: Int, moment: F32) -> Streak {
  (head, tail) = path_of(one, moment)
  Streak {
    head: head + lane_of(index),
    tail: tail + lane_of(index),
    color: colors.of_speed(one.speed),
  }
}

// Each particle keeps to a lane of its own, or those that share a cell would look like one.
pub fn lane_of(index: Int) -> Vec2 {
  direction(random(index) * tau) * (0.24 * random(-index - 1).sqrt())
}

// The two ends of a particle's streak, part of the way through its hop.
pub fn path_of(one: Particle, moment: F32) -> (Vec2, Vec2) {
  done = match one.speed {
    :fast => moment
    :slow => if one.is_midway { moment / 2 } else { (1 + moment) / 2 }
  }

  length: F32 = if one.speed == :fast { 0.75 } else { 0.15 }
  (end, heading) = (geometry.center_of(one.cell), geometry.step_of(one.heading))

  // These are distances back from the end of the hop. An obstacle is half a cell back, and a tail
  // mustn't reach into it.
  (head, tail) = if not one.has_bounced {
    (1 - done, 1 - done + length)
  } else if done < 0.5 {
    (done, done - length)
  } else {
    (1 - done, min(1 - done + length, 0.51))
  }

  (end - heading * head, end - heading * tail)
}

fn Streak.color_at(self, pixel: Fragment) -> Rgba {
  at = pixel.position_2d()
  along = shapes.along(at, @tail, @head)
  body = smoothstep(head_radius * mix(0.4, 1, along), 0, shapes.to_line(at, @tail, @head))
  core = smoothstep(head_radius * 0.6, 0, (at - @head).length())
  (@color * (body * along * 1.3) + white * (core * 0.3)).opaque()
}
