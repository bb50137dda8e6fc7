// The tool in the player's hand, and what a pointer or the keyboard does with it.
import shading { Vec2 }
import ../draw/doors { tape_radius }
import ../draw/sketch { Sketch }
import ../play/drafting
import ../play/geometry { cell_near, center_of }
import ../rules/demon { Name }
import ../rules/lattice { Cell }
import ./session

pub table Tool | title: Str | hint: Str {
  room         | "Room"     | "Drag from the middle of a new room outward. Press a door to wipe its tape."
  wall         | "Wall"     | "Drag to build a straight wall. No gas gets through it."
  door         | "Door"     | "Press a wall to put a door in it. Press a door to wipe its tape."
  erase        | "Erase"    | "Rub out walls and doors. A demon who loses its door keeps its tape."
  candle       | "Candle"   | "Hold the candle in a room, and watch the demons carry its heat out."
}

pub var tool = Tool.room

// The mouse and each finger is a pointer, with a number of its own.
pub type Holder = pointer(Int) | keyboard

// A stroke belongs to whichever of those began it, and the others can't move it or end it.
data Stroke { holder: Holder, from: Vec2 }

// Where the tool is on the floor, and the stroke that it's making if it's pressed.
var place: Vec2? = none
var stroke: Stroke? = none

pub fn choose(chosen: Tool) {
  @tool = chosen
  let_go()
}

// A door can be pressed at any time, even while another finger holds the candle.
pub fn press(holder: Holder, at: Vec2) {
  if door_under(at) is some((_, keeper)) { return session.wipe(keeper) }
  if is_held_by_other(holder) { return }

  // The browser may never have told of the last release.
  let_go()
  (@place, @stroke) = (at, Stroke { holder, from: at })
  apply(at, at)
}

pub fn move(holder: Holder, to: Vec2) {
  if is_held_by_other(holder) { return }
  if @stroke is not none { apply(@place else to, to) }
  @place = to
}

pub fn release(holder: Holder, to: Vec2) {
  if is_held_by_other(holder) { return }
  from = @stroke?.from else return
  let_go()
  match @tool {
    :room | :wall => session.build_walls(walls_between(from, to))
    :door => session.add_door(to)
    :erase | :candle => {}
  }
}

pub fn withdraw(holder: Holder) {
  if is_held_by_other(holder) { return }
  @place = none
  let_go()
}

pub fn undo() {
  claim (session.undo called) == (old @stroke is none)

  if @stroke is none { session.undo() }
}

fn is_held_by_other(holder: Holder) -> Bool { @stroke is some(held) and held.holder != holder }

fn let_go() {
  @stroke = none
  session.end_stroke()
  session.hold_candle(none)
}

// The eraser and the candle work as they're moved. The other tools wait until they're let go.
fn apply(from: Vec2, to: Vec2) {
  if @tool == :erase { erase(from, to) }
  if @tool == :candle { session.hold_candle(to) }
}

// What letting go would do now, or else what a press would.
pub fn preview() -> Sketch? {
  at = try @place
  if @stroke is none and door_under(at) is some((cell, _)) {
    return :ring(center_of(cell), tape_radius + 0.5)
  }

  match @tool {
    :room | :wall => :walls(walls_between(@stroke?.from else at, at), is_firm: @stroke is not none)
    :door => :ring(center_of(try drafting.door_site(session.current.hall.plan, at)), tape_radius)
    :erase => :ring(center_of(cell_near(at)), 1.5)
    :candle => none
  }
}

// The door whose tape a press here would wipe. A wall or the eraser has to be able to reach a door.
fn door_under(at: Vec2) -> (Cell, Name)? {
  if @tool is :wall | :erase { return none }
  (cell, door) =
    try session.current.hall.plan.doors().min_by(((cell, _)) => (center_of(cell) - at).length())
  if (center_of(cell) - at).length() <= tape_radius + 0.7 { (cell, door.keeper) } else { none }
}

fn walls_between(from: Vec2, to: Vec2) -> List<Cell> {
  if @tool == :wall { return drafting.line(cell_near(from), cell_near(to)) }
  drafting.room(session.current.scene, cell_near(from), cell_near(to))
}

fn erase(from: Vec2, to: Vec2) {
  session.tear_down(
    drafting.line(cell_near(from), cell_near(to)).flat_map(cell => lattice.disc(cell, 1))
  )
}
