// The windows, which are long sheets of glass that show the sky behind them.
import gpu
import graphics { Fragment, RenderPass }
import shading { Quad, Rgb, Rgba, Vec2, fract, rgb, smoothstep, vec2 }
import ../play/geometry { center_of }
import ../rules/lattice { Cell, cell_count, columns, rows }
import ../rules/plan { Plan }
import ./shapes

const half_thickness: F32 = 0.46
const pane_length: F32 = 2.6
const edge = rgb(0.35, 0.75, 0.9)
const lead = rgb(0.01, 0.014, 0.025)

// `from` and `to` are the middles of its two ends.
data Sheet { from: Vec2, to: Vec2 }

pub fn draw(edit pass: RenderPass, floor: Plan, sky: Rgb, pixel_size: F32) {
  pass.draw_quads(
    gpu.Buffer.of(sheets_of(floor)),
    :alpha,
    sheet => Quad.stroke(sheet.from, sheet.to, half_thickness + pixel_size),
    (pixel, sheet) => sheet.color_at(pixel, sky, pixel_size),
  )
}

// One sheet for each run of window along a side of the frame.
fn sheets_of(floor: Plan) -> List<Sheet> {
  var sheets = List<Sheet>()
  for (corner, stride, length) in [
    (0, 1, columns),
    (cell_count - columns, 1, columns),
    (0, columns, rows),
    (columns - 1, columns, rows),
  ] {
    side = List.filled_by(length, k => Cell(corner + k * stride))
    for run in side.chunks_by(cell => floor.at(cell)) {
      if floor.at(run[0]) != :window { continue }
      (from, to) = (straightened(run[0]), straightened(run[run.size - 1]))
      overhang = (to - from).normalize_or_zero() * 0.5
      sheets.push(Sheet { from: from - overhang, to: to + overhang })
    }
  }

  sheets
}

// The cells down each side zigzag, and glass can't.
fn straightened(cell: Cell) -> Vec2 {
  column = lattice.column_of(cell)
  if 0 < column < columns - 1 {
    center_of(cell)
  } else {
    vec2(F32(column) + 0.25, center_of(cell).y)
  }
}

// Each pane has a bright, green-blue edge, and a pair of slanting glints.
fn Sheet.color_at(self, pixel: Fragment, sky: Rgb, pixel_size: F32) -> Rgba {
  (length, forward) = ((@to - @from).length(), (@to - @from).normalize_or_zero())
  offset = pixel.position_2d() - @from
  (along, across) = (offset.dot(forward), offset.dot(forward.perpendicular()))
  pane = length / (length / pane_length).round()
  in_pane = fract(along / pane) * pane
  to_rim = max(across.abs() - half_thickness, (along - length / 2).abs() - length / 2)
  to_glass = max(across.abs() - half_thickness, (in_pane - pane / 2).abs() - pane / 2) + 0.06

  slant = in_pane + across * 0.8
  glints =
    shapes.coverage(min((slant - 1.45).abs() - 0.16, (slant - 1.82).abs() - 0.05), pixel_size)
  glass = (sky * (1 - across * 0.9))
    .mix(sky * 2 + edge * 0.5, glints * 0.8)
    .mix(sky + edge, 0.8 * smoothstep(-0.1, -0.02, to_glass))
  lead.mix(glass, shapes.coverage(to_glass, pixel_size))
    .with_alpha(shapes.coverage(to_rim, pixel_size))
}
