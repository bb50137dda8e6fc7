// The player's changes to the layout, which are saved as they're made, and can be undone.
part of session

// This tab's changes since it came to this scene, or started it over.
var changes = History()

pub live can_undo = @changes.can_undo()

pub fn instruct(name: Name, orders: Orders) { change_as_undo_step(it => it.instruct(name, orders)) }

pub fn turn_door(name: Name) { change_as_undo_step(it => it.turn_door(name)) }

pub fn build_walls(cells: [Cell]) { change_as_undo_step(it => it.build_walls(cells)) }

pub fn add_door(at: Vec2) {
  change_as_undo_step(it => it.add_door(at)) catch refusal {
    toasts.show(match refusal {
      :no_wall => "A door needs a wall with floor on both sides, away from other doors."
      :no_demon => "All eight demons have doors. Erase one to free its demon."
    })
  }
}

// All that's torn down until `end_stroke` is one change.
pub fn tear_down(cells: [Cell]) {
  if change_and_save(it => it.tear_down(cells)) is some(before) { @changes.add_to_stroke(before) }
}

pub fn end_stroke() { @changes.end_stroke() }

pub fn undo() {
  // The player is told just when an undo is refused.
  claim History.take_back.calls.size == 1
  claim (toasts.show called) == (History.take_back returned false)

  _ = change_and_save(it => if not @changes.take_back(edit it) {
    toasts.show("That can't be undone, since gas is sealed in where a wall would come back.")
  })
}

// Makes a change that's a whole step for Undo.
fn change_as_undo_step<E>(change: fn(edit Game) fails E) fails E {
  if change_and_save(change) is some(before) { @changes.add(before, @current.layout()) }
}

// This adds no step for Undo. If the layout does change, it's saved, and this returns it as it was.
// A stroke that changes nothing saves nothing, or it would undo what another tab has built.
fn change_and_save<E>(change: fn(edit Game) fails E) -> Layout? fails E {
  before = @current.layout()
  change(edit @current)
  after = @current.layout()
  if after == before { return none }
  kept.save_layout(@current.scene, after)
  before
}
