// Double clicks. The first click on a button may take it away, and the second then lands on
// whatever was under it. So the hall ignores a press that's just after a click on anything else,
// and near it. That takes three handlers:
//
// - app.stet gives `note_release` each release that bubbles up to the top of the page.
// - stage.stet gives `overlook_release` each release on the hall, which then doesn't get that far.
// - stage.stet asks `is_second` before each press of a pointer on the hall. A key is never asked
//   about.

const most_milliseconds = 500.0
const most_pixels = 60.0

data Click { x: F64, y: F64, time_stamp: F64 }

// Where the latest press on anything but the hall ended.
var latest: Click? = none

pub fn note_release(event: PointerEvent) {
  @latest = Click { x: event.client_x, y: event.client_y, time_stamp: event.time_stamp }
}

// A release on the hall mustn't count as a first click, or a quick second stroke would be lost.
pub fn overlook_release(event: PointerEvent) { event.stop_propagation() }

// This goes by when each event happened, since the first may have kept the page busy.
pub fn is_second(event: PointerEvent) -> Bool {
  first = @latest else return false
  event.time_stamp - first.time_stamp <= most_milliseconds
    and (event.client_x - first.x).hypot(event.client_y - first.y) <= most_pixels
}
