// Plain lines with round ends, for the small parts of the picture.
import gpu
import graphics { RenderPass }
import shading { Quad, Rgba, Vec2, vec2 }
import ./shapes

pub data Stroke { from: Vec2, to: Vec2, radius: F32, color: Rgba }

// A stroke needs some length to have a direction.
pub fn Stroke.dot(center: Vec2, radius: F32, color: Rgba) -> Stroke {
  Stroke { from: center, to: center + vec2(0.001, 0), radius, color }
}

pub fn draw(edit pass: RenderPass, lines: [Stroke], pixel_size: F32) {
  pass.draw_quads(
    gpu.Buffer.of(lines),
    :alpha,
    line => Quad.stroke(line.from, line.to, line.radius + pixel_size),
    (pixel, line) => {
      distance = shapes.to_line(pixel.position_2d(), line.from, line.to) - line.radius
      line.color.rgb().with_alpha(line.color.a * shapes.coverage(distance, pixel_size))
    },
  )
}
