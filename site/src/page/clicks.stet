// Double clicks. The first click on a button may take it away, and the second then lands on
// whatever was under it.

const most_milliseconds = 500.0
const most_pixels = 60.0

data Click { x: F64, y: F64, time_stamp: F64 }

// Where the latest press on anything but the hall ended.
var latest: Click? = none

pub fn note(event: PointerEvent) {
  @latest = Click { x: event.client_x, y: event.client_y, time_stamp: event.time_stamp }
}

// This goes by when each event happened, since the first may have kept the page busy.
pub fn is_second(event: PointerEvent) -> Bool {
  first = @latest else return false
  event.time_stamp - first.time_stamp <= most_milliseconds
    and (event.client_x - first.x).hypot(event.client_y - first.y) <= most_pixels
}
