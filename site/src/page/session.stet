// The game that's being played. It's kept apart from the picture, so that it outlasts a GPU that's
// lost. The parts in session/ begin new games, run the clock and make the player's changes.
import shading { Vec2 }
import widgets/dialog
import widgets/toasts
import ../play/game { Game, ticks_per_second }
import ../play/history { History }
import ../play/layout { Layout }
import ../play/scene { Scene }
import ../rules/demon { Name, Orders }
import ../rules/lattice { Cell }
import ./kept

part session/scenes, session/clock, session/changes

// Games are numbered, and each takes its number as its seed.
pub var game_number = 1
pub var current = Game.restore(kept.last_scene(), kept.layout_of(kept.last_scene()), 1)

pub fn wipe(name: Name) {
  // The player is told just when the wipe that they asked for is refused.
  claim Game.wipe.calls.size == 1
  claim before Game.wipe(_, asked) { asked == name }
  claim (toasts.show called) == (Game.wipe returned false)

  if not @current.wipe(name) {
    toasts.show("The furnace has too little work to wipe that tape.")
  }
}

pub fn hold_candle(at: Vec2?) { @current.candle = at }

// ## The verdict and the bests

// The game whose verdict was last dismissed.
var dismissed_in: Int? = none

pub live announced = if @dismissed_in == @game_number { none } else { @current.verdict }

pub fn dismiss_verdict() { @dismissed_in = @game_number }

pub live best_time = kept.best_time_of(@current.scene)

// If another tab's save should undo this one's, the condition turns true again and mends it.
task keep_best_time {
  run while @current.earned() > (@best_time else 0)
  restart on @current.scene, @current.earned()

  kept.enter_time(@current.scene, @current.earned())
}

// This mends a lost save in the same way.
task keep_stars {
  run while @current.verdict is some(verdict) and verdict.stars > kept.stars_of(@current.scene)

  kept.enter_verdict(@current.scene, verdict)
}
