// The tool in the player's hand, and what the pointer does with it.
import shading { Vec2, vec2 }
import ../draw/doors { tape_radius }
import ../draw/sketch { Sketch }
import ../play/drafting
import ../play/geometry { cell_near, center_of }
import ../rules/demon { Name }
import ../rules/lattice { Cell }
import ./session

pub table Tool | title: Str | hint: Str {
  room         | "Room"     | "Drag from the middle of a new room outward. Press a door to wipe its tape."
  wall         | "Wall"     | "Drag to build a straight wall. No gas gets through it."
  door         | "Door"     | "Press a wall to put a door in it. Press a door to wipe its tape."
  erase        | "Erase"    | "Rub out walls and doors. A demon who loses its door keeps its tape."
  candle       | "Candle"   | "Hold the candle in a room, and watch the demons carry its heat out."
}

pub var tool = Tool.room

// A stroke belongs to the pointer that began it, since there may be several fingers on the hall.
data Stroke { holder: Int, from: Vec2 }

// Where the tool is on the floor, and the stroke that it's making if it's pressed.
var place: Vec2? = none
var stroke: Stroke? = none

pub fn choose(chosen: Tool) {
  @tool = chosen
  let_go()
}

// A door can be pressed at any time, even while another finger holds the candle.
pub fn press(event: PointerEvent) {
  if event.button != 0 { return }
  at = place_of(event)
  if door_under(at) is some((_, keeper)) { return session.wipe(keeper) }
  if is_held_by_other(event.id) { return }

  (@place, @stroke) = (at, Stroke { holder: event.id, from: at })
  apply(at, at)
}

pub fn move(event: PointerEvent) {
  if is_held_by_other(event.id) { return }
  at = place_of(event)
  if @stroke is not none { apply(@place else at, at) }
  @place = at
}

pub fn release(event: PointerEvent) {
  if is_held_by_other(event.id) { return }
  (from, to) = (@stroke?.from else return, place_of(event))
  let_go()
  match @tool {
    :room | :wall => session.build_walls(walls_between(from, to))
    :door => session.add_door(to)
    :erase | :candle => {}
  }
}

pub fn withdraw(event: PointerEvent) {
  if is_held_by_other(event.id) { return }
  @place = none
  let_go()
}

fn is_held_by_other(pointer: Int) -> Bool { @stroke is some(held) and held.holder != pointer }

fn let_go() {
  @stroke = none
  session.hold_candle(none)
}

// The eraser and the candle work as they're moved. The other tools wait until they're let go.
fn apply(from: Vec2, to: Vec2) {
  if @tool == :erase { erase(from, to) }
  if @tool == :candle { session.hold_candle(to) }
}

// What letting go would do now, or else what a press would.
pub fn preview() -> Sketch? {
  at = try @place
  if @stroke is none and door_under(at) is some((cell, _)) {
    return :ring(center_of(cell), tape_radius + 0.5)
  }

  match @tool {
    :room | :wall => :walls(walls_between(@stroke?.from else at, at), is_firm: @stroke is not none)
    :door => :ring(center_of(try drafting.door_site(session.current.hall.plan, at)), tape_radius)
    :erase => :ring(center_of(cell_near(at)), 1.5)
    :candle => none
  }
}

fn place_of(event: PointerEvent) -> Vec2 {
  geometry.from_canvas(
    vec2(F32(event.x / max(event.width, 1.0)), F32(event.y / max(event.height, 1.0)))
  )
}

// The door whose tape a press here would wipe. A wall or the eraser has to be able to reach a door.
fn door_under(at: Vec2) -> (Cell, Name)? {
  if @tool is :wall | :erase { return none }
  (cell, door) =
    try session.current.hall.plan.doors().min_by(((cell, _)) => (center_of(cell) - at).length())
  if (center_of(cell) - at).length() <= tape_radius + 0.7 { (cell, door.keeper) } else { none }
}

fn walls_between(from: Vec2, to: Vec2) -> List<Cell> {
  if @tool == :wall { return drafting.line(cell_near(from), cell_near(to)) }
  drafting.room(session.current.scene, cell_near(from), cell_near(to))
}

fn erase(from: Vec2, to: Vec2) {
  session.tear_down(
    drafting.line(cell_near(from), cell_near(to)).flat_map(cell => lattice.disc(cell, 1))
  )
}
