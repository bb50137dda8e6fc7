// The furnace. Its dial shows the work that's left in gold and the heat that's waiting in red, and
// the fire behind its wheel grows with that heat.
import gpu
import graphics { Fragment, RenderPass }
import math { tau }
import shading {
  Quad, Rgb, Rgba, Vec2, cos, direction, fract, noise, rgb, sin, smoothstep, step, vec2,
}
import ../rules/furnace { Furnace }
import ./colors
import ./shapes { coverage }

pub const dial_radius: F32 = 2.4
const wheel_radius: F32 = 1.75
const iron = rgb(0.012, 0.009, 0.011)
const ember = rgb(1, 0.07, 0.015)

// `work` and `heat` are shares of what the furnace can hold.
data Hearth { center: Vec2, work: F32, heat: F32, seconds: F32 }

pub fn draw(edit pass: RenderPass, center: Vec2, shown: Furnace, seconds: F32, pixel_size: F32) {
  (work, heat) = (F32(shown.work) / F32(furnace.capacity), F32(shown.heat) / F32(furnace.capacity))
  pass.draw_quads(
    gpu.Buffer.of([Hearth { center, work, heat, seconds }]),
    :alpha,
    hearth => Quad.square(hearth.center, 4),
    (pixel, hearth) => hearth.color_at(pixel, pixel_size),
  )
}

fn Hearth.color_at(self, pixel: Fragment, pixel_size: F32) -> Rgba {
  at = pixel.position_2d() - @center
  edge = shapes.to_hexagon(vec2(at.y, at.x), 3.08)
  (iron + ember * (@heat * 0.12))
    .mix(@fire_at(at), coverage(at.length() - wheel_radius, pixel_size))
    .mix(colors.brass * (0.5 - at.y * 0.14), coverage(@to_wheel(at), pixel_size))
    .mix(@dial_at(at), coverage((at.length() - dial_radius).abs() - 0.2, pixel_size))
    .mix(colors.brass * 0.8, coverage((edge + 0.1).abs() - 0.06, pixel_size))
    .with_alpha(coverage(edge - 0.06, pixel_size))
}

fn Hearth.fire_at(self, at: Vec2) -> Rgb {
  flames = noise(at * 1.3 + vec2(0, @seconds * 1.6)) * 0.65
    + noise(at * 3.1 + vec2(0, @seconds * 3)) * 0.35
  blaze = flames * (0.55 + @heat.sqrt() * 1.2) * smoothstep(-3.2, 1.2, at.y)
  ember * (blaze * 1.5) + colors.gold * (blaze.powi(4) * 2)
}

// The distance to a toothed wheel with five spokes.
fn Hearth.to_wheel(self, at: Vec2) -> F32 {
  turned = at.rotate(direction(@seconds * tau / -12))
  (radius, angle) = (turned.length(), turned.y.atan2(turned.x))
  teeth = smoothstep(-0.4, 0.4, cos(angle * 20)) * 0.17
  rim = max(wheel_radius - 0.14 - radius, radius - wheel_radius - 0.1 - teeth)
  spokes = max(sin(angle * 2.5).abs() * radius / 2.5 - 0.07, radius - wheel_radius)
  min(min(rim, spokes), radius - 0.32)
}

// Work fills the dial clockwise from the top, and heat fills it the other way.
fn Hearth.dial_at(self, at: Vec2) -> Rgb {
  share = fract(at.x.atan2(-at.y) / tau)
  color = (iron * 2.5)
    .mix(colors.gold * 1.35, step(share, @work))
    .mix(ember * 1.6, step(1 - @heat, share))

  // There's a notch for each whole tape's worth.
  color * smoothstep(0.49, 0.46, (fract(share * 10) - 0.5).abs())
}
