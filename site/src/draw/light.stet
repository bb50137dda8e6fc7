// The light that heats the hall.
import gpu
import graphics { Fragment, RenderPass }
import shading { Quad, Rgb, Vec2, fract, noise, rgb, smoothstep, vec2, white }
import ../play/sky { Sky }
import ./colors
import ./shapes

// The color of the day outside, as the windows show it.
pub fn of_sky(outside: Sky) -> Rgb {
  rgb(0.015, 0.05, 0.16)
    .mix(rgb(0.14, 0.2, 0.46), smoothstep(0, 0.2, outside.daylight))
    .mix(rgb(0.38, 0.66, 1), smoothstep(0.15, 0.8, outside.daylight))
}

// The patch of sun brightens the colors under it, since adding much light would turn them gray.
pub fn draw_sun(edit pass: RenderPass, outside: Sky) {
  patch = gpu.Buffer.of([Quad.square(outside.patch_center, 12)])
  pass.draw_quads(
    patch,
    :multiply,
    quad => quad,
    (pixel, _) => white.mix(rgb(2.6, 2.1, 1.45), sun_at(pixel, outside)).opaque(),
  )
  pass.draw_quads(
    patch,
    :add,
    quad => quad,
    (pixel, _) => rgb(0.05, 0.045, 0.004).with_alpha(sun_at(pixel, outside)),
  )
}

// The skylight's bars cast shadows across the patch.
fn sun_at(pixel: Fragment, outside: Sky) -> F32 {
  at = pixel.position_2d()
  panes = outside.through_skylight(at) * vec2(1, 1.5) + vec2(0, 0.5)
  from_middle = (panes.map(fract) - 0.5).abs()
  outside.sun_on(at) * smoothstep(0.485, 0.445, max(from_middle.x, from_middle.y))
}

// A flame that flickers, in a halo.
pub fn draw_candle(edit pass: RenderPass, at: Vec2, seconds: F32) {
  pass.draw_quads(
    gpu.Buffer.of([at]),
    :add,
    wick => Quad.square(wick, 5),
    (pixel, wick) => {
      offset = pixel.position_2d() - wick
      tip = vec2(noise(vec2(seconds * 4, offset.y * 0.6)) - 0.5, -1.7)
      flame = smoothstep(0.15, -0.3, shapes.to_cone(offset, Vec2.zero(), 0.55, tip, 0))
      (colors.gold * (flame * 6 + smoothstep(5, 0, offset.length()).powi(2) * 0.6)).opaque()
    },
  )
}
