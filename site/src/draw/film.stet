// The last passes, which make bright things bloom, and fit the light to what a screen can show.
import graphics { Frame, Texture }
import shading { Rgb, Vec2, black, exp, transparent, vec2 }

// The bloom is worked out at this size, whatever the canvas's is.
const bloom_width = 216
const bloom_height = 152
const blur_reach = 5

pub fn develop(take frame: Frame, scene: Texture) {
  var passes = frame
  texel = vec2(1 / F32(bloom_width), 1 / F32(bloom_height))
  across = blur(edit passes, scene, vec2(texel.x, 0))
  bloom = blur(edit passes, across, vec2(0, texel.y))
  passes.render_to_screen(black, (edit pass) => pass.fill(pixel => {
    light = pixel.sample(scene, pixel.uv).rgb() + pixel.sample(bloom, pixel.uv).rgb() * 0.22
    light.map(amount => (1 - exp(amount * -1.5)).pow(1.35))
  }))
}

fn blur(edit frame: Frame, source: Texture, stride: Vec2) -> Texture {
  frame.render_to_texture(
    bloom_width,
    bloom_height,
    transparent,
    (edit pass) => pass.fill(pixel => {
      var sum = black, weights: F32 = 0
      for k in -blur_reach..=blur_reach {
        weight = exp(F32(k * k) * -0.1)
        sum += pixel.sample(source, pixel.uv + stride * F32(k)).rgb() * weight
        weights += weight
      }

      sum / weights
    }),
  )
}
