// The clock that drives the game, and that the player can pause or hurry.
part of session

const hurried_pace = 4.0

pub var is_paused = false
pub var is_hurried = false

pub fn toggle_pause() { @is_paused = not @is_paused }

pub fn toggle_hurry() { @is_hurried = not @is_hurried }

// `moment` is how much of the latest tick has been shown. This runs the ticks that fall due in the
// next `seconds`, and returns the moment that it then is.
pub fn advance(moment: F64, seconds: F64) -> F64 {
  if @is_paused { return moment }
  var due =
    moment + seconds * F64(ticks_per_second) * (if @is_hurried { hurried_pace } else { 1.0 })
  while due > 1.0 {
    @current.tick()
    due -= 1.0
  }

  due
}
