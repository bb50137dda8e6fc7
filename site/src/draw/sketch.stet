// Chalk marks that show what the player is about to do.
import graphics { RenderPass }
import math { tau }
import shading { Vec2, direction, gray }
import ../play/geometry { center_of }
import ../rules/lattice { Cell }
import ./strokes { Stroke }

const chalk = gray(1.5)
const dashes = 20

// Walls are faint while the pointer only hovers, and firm once it's pressed.
pub type Sketch = walls(cells: List<Cell>, is_firm: Bool) | ring(center: Vec2, radius: F32)

pub fn draw(edit pass: RenderPass, marks: Sketch, pixel_size: F32) {
  lines = match marks {
    :walls(cells, is_firm) => cells.map(
      cell => Stroke.dot(center_of(cell), 0.3, chalk.with_alpha(if is_firm { 0.9 } else { 0.16 }))
    )
    :ring(center, radius) => List.filled_by(dashes, k => Stroke {
      from: center + direction(F32(k) * tau / dashes) * radius,
      to: center + direction((F32(k) + 0.5) * tau / dashes) * radius,
      radius: 0.08,
      color: chalk.opaque(),
    })
  }

  strokes.draw(edit pass, lines, pixel_size)
}
