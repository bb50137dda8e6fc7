// The game that's being played, and the clock that drives it. It's kept apart from the picture, so
// that it outlasts a GPU that's lost.
import shading { Vec2 }
import widgets/dialog
import widgets/toasts
import ../play/game { Game, ticks_per_second }
import ../play/history { History }
import ../play/layout { Layout }
import ../play/scene { Scene }
import ../rules/demon { Name, Orders }
import ../rules/lattice { Cell }
import ./kept

const hurried_pace = 4.0

// Games are numbered, and each takes its number as its seed.
pub var game_number = 1
pub var current = Game.restore(kept.last_scene(), kept.layout_of(kept.last_scene()), 1)
pub var is_paused = false
pub var is_hurried = false

// This tab's changes since it came to this scene, or started it over.
var changes = History()

pub live can_undo = @changes.can_undo()

// The game whose verdict was last dismissed.
var dismissed_in: Int? = none

pub live announced = if @dismissed_in == @game_number { none } else { @current.verdict }

pub live best_time = kept.best_time_of(@current.scene)

pub fn choose(scene: Scene) {
  kept.save_scene(scene)
  kept.catch_up()
  begin(scene)
}

pub action ask_to_start_over() {
  skip if running

  is_agreed = not has_building_to_lose()
    or await dialog.confirm(
      "Start this scene over?",
      detail: "Its walls, doors and orders will go back to how they began. Your stars and best times stay.",
      accept: "Yes, start over",
      is_destructive: true,
    )
  if is_agreed { start_over() }
}

// The kept layout counts as well as the one in play, since another tab may have built it.
fn has_building_to_lose() -> Bool {
  kept.catch_up()
  (original, stored) = (layout.own(@current.scene), kept.layout_of(@current.scene))
  @current.layout() != original or (stored != original and stored.fits(original.plan))
}

fn start_over() {
  kept.save_layout(@current.scene, layout.own(@current.scene))
  begin(@current.scene)
}

fn begin(scene: Scene) {
  @game_number += 1
  @current = Game.restore(scene, kept.layout_of(scene), @game_number)
  @changes = History()
}

pub fn try_again() {
  @game_number += 1
  @current = @current.again(@game_number)
}

// If another tab's save should undo this one's, the condition turns true again and mends it.
task keep_best_time {
  run while @current.earned() > (@best_time else 0)
  restart on @current.scene, @current.earned()

  kept.enter_time(@current.scene, @current.earned())
}

// This mends a lost save in the same way.
task keep_stars {
  run while @current.verdict is some(verdict) and verdict.stars > kept.stars_of(@current.scene)

  kept.enter_verdict(@current.scene, verdict)
}

pub fn dismiss_verdict() { @dismissed_in = @game_number }

pub fn toggle_pause() { @is_paused = not @is_paused }

pub fn toggle_hurry() { @is_hurried = not @is_hurried }

// `moment` is how much of the latest tick has been shown. This runs the ticks that fall due in the
// next `seconds`, and returns the moment that it then is.
pub fn advance(moment: F64, seconds: F64) -> F64 {
  if @is_paused { return moment }
  var due =
    moment + seconds * F64(ticks_per_second) * (if @is_hurried { hurried_pace } else { 1.0 })
  while due > 1.0 {
    @current.tick()
    due -= 1.0
  }

  due
}

pub fn wipe(name: Name) {
  // The player is told just when the wipe that they asked for is refused.
  claim Game.wipe.calls.size == 1
  claim before Game.wipe(_, asked) { asked == name }
  claim (toasts.show called) == (Game.wipe returned false)

  if not @current.wipe(name) {
    toasts.show("The furnace has too little work to wipe that tape.")
  }
}

// A stroke that changes nothing saves nothing, or it would undo what another tab has built. If the
// layout does change, this returns it as it was.
fn change_layout<E>(change: fn(edit Game) fails E) -> Layout? fails E {
  before = @current.layout()
  change(edit @current)
  after = @current.layout()
  if after == before { return none }
  kept.save_layout(@current.scene, after)
  before
}

fn make_change<E>(change: fn(edit Game) fails E) fails E {
  if change_layout(change) is some(before) { @changes.add(before, @current.layout()) }
}

pub fn instruct(name: Name, orders: Orders) { make_change(it => it.instruct(name, orders)) }

pub fn turn_door(name: Name) { make_change(it => it.turn_door(name)) }

pub fn build_walls(cells: [Cell]) { make_change(it => it.build_walls(cells)) }

// All that's torn down until `end_stroke` is one change.
pub fn tear_down(cells: [Cell]) {
  if change_layout(it => it.tear_down(cells)) is some(before) { @changes.add_to_stroke(before) }
}

pub fn end_stroke() { @changes.end_stroke() }

pub fn add_door(at: Vec2) {
  make_change(it => it.add_door(at)) catch refusal {
    toasts.show(match refusal {
      :no_wall => "A door needs a wall with floor on both sides, away from other doors."
      :no_demon => "All eight demons have doors. Erase one to free its demon."
    })
  }
}

pub fn undo() {
  // The player is told just when an undo is refused.
  claim History.take_back.calls.size == 1
  claim (toasts.show called) == (History.take_back returned false)

  _ = change_layout(it => if not @changes.take_back(edit it) {
    toasts.show("That can't be undone, since gas is sealed in where a wall would come back.")
  })
}

pub fn hold_candle(at: Vec2?) { @current.candle = at }
