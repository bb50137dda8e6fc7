// The walls, which are brass rails from each cell of wall to the next.
import gpu
import graphics { Fragment, RenderPass }
import shading { Quad, Rgba, Vec2, black, smoothstep }
import ../play/geometry { center_of, step_of }
import ../rules/lattice { Heading }
import ../rules/plan { Plan }
import ./colors
import ./shapes

const radius: F32 = 0.34
const shadow_radius: F32 = 1

data Rail { from: Vec2, to: Vec2 }

pub fn draw(edit pass: RenderPass, floor: Plan, pixel_size: F32) {
  rails = gpu.Buffer.of(rails_of(floor))
  pass.draw_quads(
    rails,
    :alpha,
    rail => Quad.stroke(rail.from, rail.to, shadow_radius),
    (pixel, rail) => rail.shadow_at(pixel, pixel_size),
  )

  // Where rails overlap the brighter one shows, which joins them without a seam.
  pass.draw_quads(
    rails,
    :max,
    rail => Quad.stroke(rail.from, rail.to, radius + pixel_size),
    (pixel, rail) => rail.color_at(pixel, pixel_size),
  )
}

// Each cell of wall has half a rail toward everything solid that's next to it.
fn rails_of(floor: Plan) -> List<Rail> {
  var rails = List<Rail>()
  for cell in lattice.cells_where(cell => floor.at(cell) == :wall) {
    from = center_of(cell)
    joins = Heading.all.filter(heading => not floor.ahead(cell, heading).holds_gas())
    for heading in joins { rails.push(Rail { from, to: from + step_of(heading) * 0.5 }) }
    if joins.is_empty() { rails.push(Rail { from, to: from + step_of(:east) * 0.01 }) }
  }

  rails
}

fn Rail.shadow_at(self, pixel: Fragment, pixel_size: F32) -> Rgba {
  distance = shapes.to_line(pixel.position_2d(), @from, @to)
  black.with_alpha(
    max(
      shapes.coverage(distance - radius - 0.06, pixel_size),
      0.25 * smoothstep(shadow_radius, radius, distance),
    )
  )
}

fn Rail.color_at(self, pixel: Fragment, pixel_size: F32) -> Rgba {
  distance = shapes.to_line(pixel.position_2d(), @from, @to)
  shine = 0.1 + 0.3 * smoothstep(radius, 0.08, distance) + 0.45 * smoothstep(0.1, 0, distance)
  (colors.brass * (shine * shapes.coverage(distance - radius, pixel_size))).opaque()
}
