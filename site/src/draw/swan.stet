// The ice swan on its plinth. It bows its neck and slumps into a puddle as it melts.
import gpu
import graphics { Fragment, RenderPass }
import math { tau }
import shading {
  Quad, Rgb, Rgba, Vec2, direction, floor, fract, mix, noise, rgb, sin, smoothstep, step, vec2,
  white,
}
import ../rules/ice { Ice }
import ./colors
import ./shapes { coverage }

const deep_ice = rgb(0.1, 0.36, 0.75)
const pale_ice = rgb(0.8, 1.15, 1.5)

data Joint { at: Vec2, radius: F32 }

fn joint(x: F32, y: F32, radius: F32) -> Joint { Joint { at: vec2(x, y), radius } }

// The swan from its beak to its tail.
const spine: [Joint; 16] = [
  joint(-3.3, -1.7, 0.04),
  joint(-2.85, -2.3, 0.19),
  joint(-2.5, -2.75, 0.41),
  joint(-2.05, -3.15, 0.33),
  joint(-1.5, -3.15, 0.28),
  joint(-1.1, -2.72, 0.27),
  joint(-1.05, -2.05, 0.28),
  joint(-1.35, -1.3, 0.31),
  joint(-1.85, -0.5, 0.37),
  joint(-2.2, 0.3, 0.48),
  joint(-2.1, 1.1, 0.75),
  joint(-1.3, 1.6, 1.05),
  joint(0.2, 1.6, 1.12),
  joint(1.7, 1.45, 0.9),
  joint(2.7, 1, 0.45),
  joint(3.5, 0.3, 0.04),
]

const head_joint = 2
const neck_joints = 9
const base = vec2(0, 2)

// `left` is the share of the ice that hasn't melted.
data Body { center: Vec2, joints: [Joint; 16], left: F32, seconds: F32 }

data Feather { root: Vec2, tip: Vec2, width: F32, brightness: F32 }

pub fn draw(edit pass: RenderPass, center: Vec2, sculpture: Ice, seconds: F32, pixel_size: F32) {
  left = 1 - F32(sculpture.melted) / F32(ice.mass)
  pass.draw_quads(
    gpu.Buffer.of([center]),
    :alpha,
    at => Quad.square(at, 5),
    (pixel, at) => plinth_color(pixel.position_2d() - at, left, seconds, pixel_size),
  )
  if sculpture.is_gone() { return }

  // Its head is high and far forward, so it stands a little back to fit on the plinth.
  origin = center + vec2(0.3, 0.4)
  draw_wing(edit pass, wing(origin, left, lift: 0.3, brightness: 0.5), pixel_size)
  pass.draw_quads(
    gpu.Buffer.of([Body { center: origin, joints: posed_spine(left), left, seconds }]),
    :alpha,
    body => Quad.square(body.center, 5),
    (pixel, body) => body.color_at(pixel, pixel_size),
  )
  draw_wing(edit pass, wing(origin, left, lift: 0, brightness: 1), pixel_size)
}

fn draw_wing(edit pass: RenderPass, feathers: [Feather], pixel_size: F32) {
  pass.draw_quads(
    gpu.Buffer.of(feathers),
    :alpha,
    feather => Quad.stroke(feather.root, feather.tip, feather.width + pixel_size),
    (pixel, feather) => feather.color_at(pixel, pixel_size),
  )
}

// Where a point of the whole swan has sunk to. It loses height sooner than width.
fn slumped(at: Vec2, left: F32) -> Vec2 { base + (at - base) * vec2(left.pow(0.3), left.pow(0.5)) }

fn posed_spine(left: F32) -> [Joint; 16] {
  var joints = spine
  for pivot in 1..=neck_joints {
    for k in 0..pivot {
      reach = joints[k].at - joints[pivot].at
      joints[k].at = joints[pivot].at + reach.rotate(direction((left - 1) * 0.11))
    }
  }

  for edit one in joints {
    one = Joint { at: slumped(one.at, left), radius: one.radius * left.pow(0.45) }
  }

  joints
}

// Three rows of feathers fan out from the shoulder, with the longest at the back.
fn wing(center: Vec2, left: F32, lift: F32, brightness: F32) -> List<Feather> {
  var feathers = List<Feather>()
  for length in [F32(4.3), 3, 1.8] {
    for k in 0..6 {
      root = vec2(-1 + F32(k) * 0.1, 1.25 + F32(k) * 0.13 - lift * 2)
      angle = (-1.02 + F32(k) * 0.17 - lift) * mix(0.5, 1, left)
      tip = root + direction(angle) * (length * (1 - F32(k) * 0.035) * left.pow(0.25))
      feathers.push(Feather {
        root: center + slumped(root, left),
        tip: center + slumped(tip, left),
        width: (0.2 + length * 0.055) * left.sqrt(),
        brightness,
      })
    }
  }

  feathers
}

// A dark stone with a brass rim, on which the meltwater spreads and ripples.
fn plinth_color(at: Vec2, left: F32, seconds: F32, pixel_size: F32) -> Rgba {
  edge = shapes.to_hexagon(vec2(at.y, at.x), 3.95)
  stone = rgb(0.004, 0.012, 0.035) + deep_ice * (0.1 * left * smoothstep(4.5, 0, at.length()))

  from_middle = ((at - base * left) * vec2(1, 1 + left)).length()
  shore = from_middle + noise(at * 0.8) * 0.9 - 4.2 * (1 - left).pow(0.3)
  ripple = sin(from_middle * 5 - seconds * tau / 2).powi(8)
  water = deep_ice * (0.22 + ripple * 0.14 + smoothstep(-0.2, 0, shore) * 0.4)
  stone
    .mix(water, coverage(shore, pixel_size))
    .mix(colors.brass * 0.8, coverage((edge + 0.1).abs() - 0.06, pixel_size))
    .with_alpha(coverage(edge - 0.06, pixel_size))
}

fn Body.color_at(self, pixel: Fragment, pixel_size: F32) -> Rgba {
  at = pixel.position_2d() - @center
  distance = @distance_to(at)

  // If a small step toward the light leads out of the body, this part faces the light.
  facing = smoothstep(-0.25, 0.25, @distance_to(at + vec2(-0.12, -0.22)) - distance)
  facet = facet_at(at)
  glint = sin(facet * 90 + @seconds * tau / 6).powi(60) * @left
  color = deep_ice.mix(pale_ice, facing * 0.6 + (facet - 0.3) * 0.5 * @left)
    + pale_ice * (smoothstep(-0.1, 0, distance) * 0.8)
    + white * glint
  eye = (at - @joints[head_joint].at).length() - 0.09 * @left
  color.mix(colors.night, coverage(eye, pixel_size)).with_alpha(coverage(distance, pixel_size))
}

fn Body.distance_to(self, at: Vec2) -> F32 {
  var nearest: F32 = 10
  for k in 1..16 {
    (from, to) = (@joints[k - 1], @joints[k])
    nearest = min(nearest, shapes.to_cone(at, from.at, from.radius, to.at, to.radius))
  }

  nearest
}

// The chisel has left small triangles, each with its own shade from 0.0 to 1.0.
fn facet_at(at: Vec2) -> F32 {
  skewed = vec2(at.x + at.y * 0.45, at.y * 1.2 - at.x * 0.2) * 1.5
  half = step(1, fract(skewed.x) + fract(skewed.y))
  noise(skewed.map(floor) * 7 + half * 31)
}

// A feather is a blade with a ridge down its middle, and one side of it catches the light.
fn Feather.color_at(self, pixel: Fragment, pixel_size: F32) -> Rgba {
  at = pixel.position_2d()
  along = shapes.along(at, @root, @tip)
  half_width = @width * min(along / 0.65, (1 - along) / 0.35).sqrt()
  distance = shapes.to_line(at, @root, @tip) - half_width
  is_lit = coverage((@tip - @root).normalize_or_zero().cross(at - @root), pixel_size)
  color = deep_ice.mix(pale_ice, along * (0.15 + is_lit * 0.65))
    + pale_ice * (smoothstep(-0.07, 0, distance) * along)
  (color * @brightness).with_alpha(coverage(distance, pixel_size) * smoothstep(0, 0.25, along))
}
