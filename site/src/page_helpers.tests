// Helpers for the page's tests. Those that need no page are in play/game_helpers.tests.
import json
import shading { Vec2, vec2 }
import test_tabs { BrowserTab, TestColor, css, open_blank_tab, wait }
import ./draw/doors
import ./play/game_helpers { cell_at }
import ./play/geometry
import ./play/layout { Layout }
import ./play/scene { Scene }
import ./rules/lattice { Cell }

// ## Opening the page, and playing

pub fn open_hall() -> BrowserTab { visit_hall(open_blank_tab(), 1280, 800) }

pub fn open_paused(setting: Scene, tool: Str) -> BrowserTab {
  tab = open_hall()
  tab.click("Pause")
  tab.type("Scene", setting.title)
  tab.click(tool)
  tab
}

pub fn open_touch_hall(width: Int, height: Int) -> BrowserTab {
  tab = open_blank_tab()
  tab.add_touch_screen()
  visit_hall(tab, width, height)
}

// The GPU is drawn in software, so it draws only when a test asks for a picture.
fn visit_hall(tab: BrowserTab, width: Int, height: Int) -> BrowserTab {
  tab.add_gpu()
  tab.resize(width, height)
  tab.set_frame_rate(20)
  tab.visit("/")
  tab.set_gpu_drawing(false)
  tab
}

// A long wait is quicker with few frames.
pub fn let_pass(tab: BrowserTab, time: Duration) {
  tab.set_frame_rate(4)
  wait(time)
  tab.set_frame_rate(20)
  wait(250ms)
}

// Hurries until the clock has this reading, and leaves it paused there.
pub fn run_to(tab: BrowserTab, reading: Str) {
  if is_on(tab, "Pause") { tab.press("p") }
  tab.set_frame_rate(4)
  tab.press("h")
  for _ in 0..500 {
    if clock(tab) == reading { break }
    wait(250ms)
  }

  tab.press("h")
  tab.press("p")
  expect clock(tab) == reading
}

// Holds the candle on the swan until it's gone, and leaves Pause and Hurry as they were.
pub fn melt_swan(tab: BrowserTab, setting: Scene, while_held: fn() = do_nothing) {
  var keys = List<Text>()
  if is_on(tab, "Pause") { keys.push("p") }
  if not is_on(tab, "Hurry") { keys.push("h") }

  tab.click("Candle")
  for key in keys { tab.press(key) }
  point_at(tab, geometry.center_of(setting.swan))
  tab.pointer_down()
  while_held()
  let_pass(tab, 5s)
  tab.pointer_up()
  for key in keys { tab.press(key) }
  expect tab.count(css(".ending")) == 1
}

pub fn do_nothing() {}

pub fn set_shift(tab: BrowserTab, name: Str, from: Str, until: Str) {
  tab.type("{name}'s hours", "Daily")
  tab.type("{name} works from", from)
  tab.type("{name} works until", until)
}

// ## Reading the page, and what it has saved

fn is_on(tab: BrowserTab, button: Str) -> Bool { tab.attribute(button, "aria-pressed") == "true" }

pub fn clock(tab: BrowserTab) -> Text { tab.texts(css("time")).join("") }

pub fn room_count(tab: BrowserTab) -> Int { tab.count(css(".reading")) }

pub fn keepers(tab: BrowserTab) -> List<Text> { tab.texts(css(".roster b")) }

pub fn duties(tab: BrowserTab) -> List<Text> { tab.texts(css(".duty")) }

pub fn accounts(tab: BrowserTab) -> List<Text> { tab.texts(css(".account")) }

pub fn best_time(tab: BrowserTab) -> List<Text> { tab.texts(css(".best-time")) }

pub fn scenes(tab: BrowserTab) -> List<Text> { tab.texts(css(".scenes option")) }

pub fn verdict(tab: BrowserTab) -> List<Text> { tab.texts(css(".verdict :is(p, small)")) }

pub fn saved_layout(tab: BrowserTab, setting: Scene) -> Layout? {
  json.try_decode<Layout>(try tab.stored(:local, "layout/{setting.name}"))
}

// A scene that has nothing saved has its own layout.
pub fn wall_count(tab: BrowserTab, setting: Scene) -> Int {
  floor = (saved_layout(tab, setting) else layout.own(setting)).plan
  lattice.cells_where(cell => floor.at(cell) == :wall).size
}

// ## Pointing at the hall

pub fn spot(column: Int, row: Int) -> Vec2 { geometry.center_of(cell_at(column, row)) }

// A place on the floor, in pixels from the canvas's corner.
pub fn pixels_to(tab: BrowserTab, at: Vec2) -> (F64, F64) {
  (box, uv) = (tab.bounding_box(css("canvas")), geometry.to_canvas(at))
  (F64(uv.x) * box.width, F64(uv.y) * box.height)
}

// The place on the floor that the middle of an element lies over.
pub fn place_of(tab: BrowserTab, target: Str) -> Vec2 {
  (canvas, box) = (tab.bounding_box(css("canvas")), tab.bounding_box(target))
  x = (box.x + box.width / 2.0 - canvas.x) / canvas.width
  y = (box.y + box.height / 2.0 - canvas.y) / canvas.height
  geometry.from_canvas(vec2(F32(x), F32(y)))
}

pub fn point_at(tab: BrowserTab, at: Vec2) {
  (x, y) = pixels_to(tab, at)
  tab.point_at(css("canvas"), x, y)
}

pub fn drag(tab: BrowserTab, from: Vec2, to: Vec2) {
  point_at(tab, from)
  tab.pointer_down()
  point_at(tab, to)
  tab.pointer_up()
}

pub fn press(tab: BrowserTab, at: Vec2) { drag(tab, at, at) }

pub fn touch(tab: BrowserTab, at: Vec2, finger: Int) {
  (x, y) = pixels_to(tab, at)
  tab.finger_down(css("canvas"), x, y, finger: finger)
}

pub fn slide(tab: BrowserTab, to: Vec2, finger: Int) {
  (x, y) = pixels_to(tab, to)
  tab.finger_move(css("canvas"), x, y, finger: finger)
}

// ## Looking at the picture

pub fn take_picture(tab: BrowserTab) {
  tab.set_gpu_drawing(true)
  wait(100ms)
  tab.set_gpu_drawing(false)
}

pub fn color_at(tab: BrowserTab, at: Vec2) -> TestColor {
  (x, y) = pixels_to(tab, at)
  tab.color_at(css("canvas"), x, y)
}

// The darkest of three cells in a row, since a particle may be over any one of them.
pub fn floor_color(tab: BrowserTab, column: Int, row: Int) -> TestColor {
  samples = [-1, 0, 1].map(shift => color_at(tab, spot(column + shift, row)))
  samples.min_by(color => color.r + color.g + color.b) else panic("there are three")
}

pub fn is_brass(color: TestColor) -> Bool { color.r > color.g > color.b + 25 and color.g > 130 }

pub fn is_red(color: TestColor) -> Bool { color.r > 150 and color.r > color.b + 60 }

pub fn is_blue(color: TestColor) -> Bool { color.b > 150 and color.b > color.r + 60 }

pub fn is_green(color: TestColor) -> Bool { color.g > 150 and color.g > max(color.r, color.b) + 40 }

// The colors round the tape of the door at this place.
pub fn tape_colors(tab: BrowserTab, door: Vec2) -> List<TestColor> {
  List.filled_by(48, square => color_at(tab, doors.place_on_tape(door, F32(square))))
}

pub fn is_ice(color: TestColor) -> Bool { color.b > 200 and color.g > 170 and color.r > 90 }

pub fn is_gold(color: TestColor) -> Bool { color.r > 200 and color.g > 160 and color.b < 140 }

pub fn is_ivory(color: TestColor) -> Bool { color.r > 220 and color.g > 210 and color.b > 190 }

pub fn is_steel(color: TestColor) -> Bool { color.b >= color.r > 180 and color.g > 180 }

pub fn is_spark(color: TestColor) -> Bool { color.r > 245 and color.g > 225 }
