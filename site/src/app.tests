import shading { Vec2 }
import test_tabs { BrowserTab, TestColor, css, open_blank_tab, open_tab, wait }
import ./play/geometry
import ./rules/lattice

with test_tabs

// The GPU is drawn in software, so it draws only when a test asks for a picture.
fn open_hall() -> BrowserTab {
  tab = open_blank_tab()
  tab.add_gpu()
  tab.resize(1280, 800)
  tab.set_frame_rate(20)
  tab.visit("/")
  tab.set_gpu_drawing(false)
  tab
}

fn take_picture(tab: BrowserTab) {
  tab.set_gpu_drawing(true)
  wait(100ms)
  tab.set_gpu_drawing(false)
}

fn spot(column: Int, row: Int) -> Vec2 { geometry.center_of(row * lattice.columns + column) }

// A place on the floor, in pixels from the canvas's corner.
fn pixels_to(tab: BrowserTab, at: Vec2) -> (F64, F64) {
  (box, uv) = (tab.bounding_box(css("canvas")), geometry.to_canvas(at))
  (F64(uv.x) * box.width, F64(uv.y) * box.height)
}

fn color_at(tab: BrowserTab, at: Vec2) -> TestColor {
  (x, y) = pixels_to(tab, at)
  tab.color_at(css("canvas"), x, y)
}

// The darkest of three tiles in a row, since a particle may be over any one of them.
fn floor_color(tab: BrowserTab, column: Int, row: Int) -> TestColor {
  samples = [-1, 0, 1].map(shift => color_at(tab, spot(column + shift, row)))
  samples.min_by(color => color.r + color.g + color.b) else panic("there are three")
}

fn is_brass(color: TestColor) -> Bool { color.r > color.g > color.b + 25 and color.g > 130 }

test "a browser with no GPU is told so" {
  expect open_tab("/").is_visible("This page needs WebGPU.")
}

test "the walls are drawn where the plan has them" {
  tab = open_hall()
  take_picture(tab)
  expect is_brass(color_at(tab, spot(13, 11))) and is_brass(color_at(tab, spot(46, 11)))
  expect not is_brass(color_at(tab, spot(17, 21)))
}

test "the cold room glows blue, and the hot room red" {
  tab = open_hall()
  take_picture(tab)
  (cold, hot) = (floor_color(tab, 24, 21), floor_color(tab, 40, 11))
  expect cold.b > 110 and cold.r < 60
  expect hot.r > 130 and hot.b < 70
}
