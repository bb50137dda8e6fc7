// The changes to a layout that can still be taken back.
import extra/undo
import ../rules/lattice { Cell }
import ../rules/plan { Door, Tile }
import ./game { Game }
import ./layout { Layout }

pub const most_changes = 50

// `steps` has the layout from before each change. The eraser works as it goes, so `before_stroke`
// keeps the layout that it began on until its stroke ends.
pub type History { steps: undo.History<Layout>, before_stroke: Layout? = none }

pub fn History.new() -> History {
  History { steps: undo.History<Layout>.new(max_steps: most_changes) }
}

pub fn History.can_undo(self) -> Bool { @steps.can_undo() }

// Adds a whole change. An order or a turn may be chosen while the eraser is held, and then it comes
// before that stroke, so that each can be undone without the other.
pub fn History.add(edit self, before: Layout, after: Layout) {
  start = @before_stroke.take() else return @steps.record(before)
  @before_stroke = with_choice(start, before, after)
  @steps.record(start)
}

// The layout `start`, with the order or the turn that led from `before` to `after`.
fn with_choice(start: Layout, before: Layout, after: Layout) -> Layout {
  claim result.orders == after.orders
  claim every cell: Cell {
    is_turned = after.plan.at(cell) != before.plan.at(cell)
    result.plan.at(cell) == match start.plan.at(cell) {
      :door(door) if is_turned =>
        Tile.door(Door { keeper: door.keeper, outside: door.outside.reversed() })
      else => start.plan.at(cell)
    }
  }

  var floor = start.plan
  for (cell, door) in start.plan.doors() {
    if after.plan.at(cell) != before.plan.at(cell) {
      floor.set(cell, :door(Door { ..door, outside: door.outside.reversed() }))
    }
  }

  Layout { plan: floor, orders: after.orders }
}

pub fn History.add_to_stroke(edit self, before: Layout) {
  if @before_stroke is none { @before_stroke = before }
}

pub fn History.end_stroke(edit self) {
  if @before_stroke.take() is some(start) { @steps.record(start) }
}

// Takes back the latest change, if there is one. Returns false if the game can't, and that change
// is then still the latest.
pub fn History.take_back(edit self, edit played: Game) -> Bool {
  require @before_stroke is none
  claim result or identical(played, old played)

  var earlier = played.layout()
  if not @steps.undo(edit earlier) or played.return_to(earlier) { return true }

  // `undo` has already taken this step off the list. It's put back, to be tried again next time.
  @steps.record(earlier)
  false
}
