// The hours of the day in which a demon works.

pub const per_day = 24

pub type Hour = Int where 0 <= it < per_day

// It begins as the clock reaches `from`, and ends as it reaches `until`, which may be the next day.
pub data Shift { from: Hour, until: Hour } where from != until

pub type Hours = always | not_at_all | daily(Shift)

pub fn Hours.has(self, hour: Hour) -> Bool {
  claim match self {
    :always => result
    :not_at_all => not result
    :daily(shift) =>
      result == (hours_after(shift.from, hour) < hours_after(shift.from, shift.until))
  }

  match self {
    :always => true
    :not_at_all => false
    :daily(shift) if shift.from < shift.until => shift.from <= hour < shift.until
    :daily(shift) => hour >= shift.from or hour < shift.until
  }
}

// How far the clock has to go on from one hour to reach another.
spec fn hours_after(start: Hour, later: Hour) -> Int { (later - start + 24) % 24 }
