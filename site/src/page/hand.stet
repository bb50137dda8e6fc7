// The tool in the player's hand, and what the pointer does with it.
import shading { Vec2, vec2 }
import ../draw/doors { tape_radius }
import ../draw/sketch { Sketch }
import ../play/drafting
import ../play/geometry { cell_near, center_of }
import ../rules/demon { Name }
import ../rules/lattice { Cell }
import ./session

pub table Tool | title: Str | hint: Str {
  room         | "Room"     | "Drag from the middle of a new room outward. Press a door to wipe its tape."
  wall         | "Wall"     | "Drag to build a straight wall. No gas gets through it."
  door         | "Door"     | "Press a wall to put a door in it. Press a door to wipe its tape."
  erase        | "Erase"    | "Rub out walls and doors. A demon who loses its door keeps its tape."
  candle       | "Candle"   | "Hold the candle in a room, and watch the demons carry its heat out."
}

pub var tool = Tool.room

// Where the pointer is on the floor, and where it was pressed if it's being dragged.
var pointer: Vec2? = none
var anchor: Vec2? = none

pub fn choose(chosen: Tool) {
  @tool = chosen
  let_go()
}

pub fn press(event: PointerEvent) {
  if event.button != 0 { return }
  at = place_of(event)
  @pointer = at
  if door_under(at) is some((_, keeper)) { return session.wipe(keeper) }

  @anchor = at
  apply(at, at)
}

pub fn move(event: PointerEvent) {
  at = place_of(event)
  if @anchor is not none { apply(@pointer else at, at) }
  @pointer = at
}

pub fn release(event: PointerEvent) {
  (from, to) = (@anchor else return, place_of(event))
  let_go()
  match @tool {
    :room | :wall => session.build_walls(walls_between(from, to))
    :door => session.add_door(to)
    :erase | :candle => {}
  }
}

pub fn withdraw() {
  @pointer = none
  let_go()
}

fn let_go() {
  @anchor = none
  session.hold_candle(none)
}

// The eraser and the candle work as they're moved. The other tools wait until they're let go.
fn apply(from: Vec2, to: Vec2) {
  if @tool == :erase { erase(from, to) }
  if @tool == :candle { session.hold_candle(to) }
}

// What letting go would do now, or else what a press would.
pub fn preview() -> Sketch? {
  at = try @pointer
  if @anchor is none and door_under(at) is some((cell, _)) {
    return :ring(center_of(cell), tape_radius + 0.5)
  }

  match @tool {
    :room | :wall => :walls(walls_between(@anchor else at, at), is_firm: @anchor is not none)
    :door => :ring(center_of(try drafting.door_site(session.current.hall.plan, at)), tape_radius)
    :erase => :ring(center_of(cell_near(at)), 1.5)
    :candle => none
  }
}

fn place_of(event: PointerEvent) -> Vec2 {
  geometry.from_canvas(
    vec2(F32(event.x / max(event.width, 1.0)), F32(event.y / max(event.height, 1.0)))
  )
}

// The door whose tape a press here would wipe. A wall or the eraser has to be able to reach a door.
fn door_under(at: Vec2) -> (Cell, Name)? {
  if @tool is :wall | :erase { return none }
  (cell, door) =
    try session.current.hall.plan.doors().min_by(((cell, _)) => (center_of(cell) - at).length())
  if (center_of(cell) - at).length() <= tape_radius + 0.7 { (cell, door.keeper) } else { none }
}

fn walls_between(from: Vec2, to: Vec2) -> List<Cell> {
  if @tool == :wall { return drafting.line(cell_near(from), cell_near(to)) }
  drafting.room(session.current.scene, cell_near(from), cell_near(to))
}

fn erase(from: Vec2, to: Vec2) {
  session.tear_down(
    drafting.line(cell_near(from), cell_near(to)).flat_map(cell => lattice.disc(cell, 1))
  )
}
