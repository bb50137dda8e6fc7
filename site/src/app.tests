import shading { Vec2, vec2 }
import test_tabs { BrowserTab, TestColor, css, open_blank_tab, open_tab, wait }
import ./draw/doors
import ./play/geometry
import ./rules/lattice

with test_tabs

// The GPU is drawn in software, so it draws only when a test asks for a picture.
fn open_hall() -> BrowserTab {
  tab = open_blank_tab()
  tab.add_gpu()
  tab.resize(1280, 800)
  tab.set_frame_rate(20)
  tab.visit("/")
  tab.set_gpu_drawing(false)
  tab
}

fn take_picture(tab: BrowserTab) {
  tab.set_gpu_drawing(true)
  wait(100ms)
  tab.set_gpu_drawing(false)
}

// A long wait is quicker with few frames.
fn let_pass(tab: BrowserTab, time: Duration) {
  tab.set_frame_rate(4)
  wait(time)
  tab.set_frame_rate(20)
  wait(250ms)
}

fn spot(column: Int, row: Int) -> Vec2 { geometry.center_of(row * lattice.columns + column) }

// A place on the floor, in pixels from the canvas's corner.
fn pixels_to(tab: BrowserTab, at: Vec2) -> (F64, F64) {
  (box, uv) = (tab.bounding_box(css("canvas")), geometry.to_canvas(at))
  (F64(uv.x) * box.width, F64(uv.y) * box.height)
}

fn color_at(tab: BrowserTab, at: Vec2) -> TestColor {
  (x, y) = pixels_to(tab, at)
  tab.color_at(css("canvas"), x, y)
}

// The darkest of three tiles in a row, since a particle may be over any one of them.
fn floor_color(tab: BrowserTab, column: Int, row: Int) -> TestColor {
  samples = [-1, 0, 1].map(shift => color_at(tab, spot(column + shift, row)))
  samples.min_by(color => color.r + color.g + color.b) else panic("there are three")
}

fn is_brass(color: TestColor) -> Bool { color.r > color.g > color.b + 25 and color.g > 130 }

fn is_red(color: TestColor) -> Bool { color.r > 150 and color.r > color.b + 60 }

fn is_blue(color: TestColor) -> Bool { color.b > 150 and color.b > color.r + 60 }

fn is_green(color: TestColor) -> Bool { color.g > 150 and color.g > max(color.r, color.b) + 40 }

// The colors round the tape of the door at this place.
fn tape_colors(tab: BrowserTab, door: Vec2) -> List<TestColor> {
  List.filled_by(48, square => color_at(tab, doors.place_on_tape(door, F32(square))))
}

fn is_ice(color: TestColor) -> Bool { color.b > 200 and color.g > 170 and color.r > 90 }

fn is_gold(color: TestColor) -> Bool { color.r > 200 and color.g > 160 and color.b < 140 }

test "a browser with no GPU is told so" {
  expect open_tab("/").is_visible("This page needs WebGPU.")
}

test "the walls are drawn where the plan has them" {
  set_time_limit(2m)
  tab = open_hall()
  take_picture(tab)
  expect is_brass(color_at(tab, spot(13, 11))) and is_brass(color_at(tab, spot(46, 11)))
  expect not is_brass(color_at(tab, spot(17, 21)))
}

test "the cold room glows blue, and the hot room red" {
  set_time_limit(2m)
  tab = open_hall()
  take_picture(tab)
  (cold, hot) = (floor_color(tab, 24, 21), floor_color(tab, 40, 11))
  expect cold.b > 110 and cold.r < 60
  expect hot.r > 130 and hot.b < 70
}

test "a door shows its rule, and its demon leaves colored squares behind it on the tape" {
  set_time_limit(2m)
  tab = open_hall()
  wait(4s)
  take_picture(tab)
  door = spot(17, 11)
  expect is_red(color_at(tab, door + vec2(0, -1.37)))
    and is_blue(color_at(tab, door + vec2(0, 1.37)))

  tape = tape_colors(tab, door)
  demon_at = tape.find_where(is_green) else panic("there's no demon")
  expect tape[..demon_at].any(is_red) and tape[..demon_at].any(is_blue)
  expect tape[demon_at + 8..].all(color => not is_red(color) and not is_blue(color))
}

test "the swan stands on its plinth, with its neck up and its wing spread" {
  set_time_limit(2m)
  tab = open_hall()
  take_picture(tab)
  for offset in [vec2(-1.1, -2.75), vec2(-1.6, 1.7), vec2(2, 0.3)] {
    expect is_ice(color_at(tab, spot(17, 21) + offset))
  }

  expect color_at(tab, spot(17, 21) + vec2(-3.2, 0)).g < 80
}

test "the furnace has a fire, and its dial is all work at first" {
  set_time_limit(2m)
  tab = open_hall()
  take_picture(tab)
  expect is_gold(color_at(tab, spot(43, 32) + vec2(0.3, -2.38)))
  expect is_gold(color_at(tab, spot(43, 32) + vec2(-0.3, -2.38)))
  expect [F32(-0.6), 0, 0.6].any(x => is_red(color_at(tab, spot(43, 32) + vec2(x, 1.1))))
}

test "the sun lights a patch of floor in the morning, and the windows brighten" {
  set_time_limit(2m)
  tab = open_hall()
  take_picture(tab)
  expect color_at(tab, spot(26, 0)).r < 90

  let_pass(tab, 42s)
  take_picture(tab)
  expect color_at(tab, spot(26, 0)).r > 160
  expect floor_color(tab, 30, 16).g > floor_color(tab, 48, 22).g + 40
}
