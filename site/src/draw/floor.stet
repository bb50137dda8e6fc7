// The floor, whose flagstones glow with the temperature of the gas over them.
import gpu
import graphics { Fragment, RenderPass }
import shading { Quad, Rgb, Rgba, Vec2, random, rgb, smoothstep }
import ../play/geometry
import ../play/survey { Air, Survey }
import ../rules/lattice { cell_count }
import ../rules/plan { Plan }
import ./shapes

const slate = rgb(0.022, 0.02, 0.03)

data Flagstone { center: Vec2, color: Rgb }

pub fn draw(edit pass: RenderPass, plan: Plan, measured: Survey, pixel_size: F32) {
  flagstones = List.filled_by(cell_count, cell => {
    color = match plan.at(cell) {
      :floor | :wall | :door(_) => glow_of(measured.air[cell])
      :frame | :window | :plinth | :furnace => slate
    }

    // No two flagstones are quite the same shade.
    Flagstone { center: geometry.center_of(cell), color: color * (0.88 + 0.24 * random(cell)) }
  })

  pass.draw_quads(
    gpu.Buffer.of(flagstones),
    :alpha,
    stone => Quad.square(stone.center, 0.6),
    (pixel, stone) => stone.color_at(pixel, pixel_size),
  )
}

// Frost is blue and heat is red, with a dim violet between them. Thin gas glows less.
fn glow_of(air: Air) -> Rgb {
  degrees = air.degrees()
  color = rgb(0.01, 0.15, 0.42)
    .mix(rgb(0.006, 0.04, 0.2), smoothstep(-25, -2, degrees))
    .mix(rgb(0.03, 0.014, 0.06), smoothstep(-4, 14, degrees))
    .mix(rgb(0.17, 0.008, 0.02), smoothstep(12, 46, degrees))
    .mix(rgb(0.46, 0.04, 0.008), smoothstep(42, 75, degrees))
  slate.mix(color, smoothstep(0, 0.7, air.total))
}

fn Flagstone.color_at(self, pixel: Fragment, pixel_size: F32) -> Rgba {
  distance = shapes.to_hexagon(pixel.position_2d() - @center, 0.48)
  (@color * (0.72 + 0.28 * smoothstep(0, -0.3, distance))).with_alpha(
    shapes.coverage(distance, pixel_size)
  )
}
