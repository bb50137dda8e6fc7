// The banquet that each swan is wanted for, and the stars that a game earns there.
import ./scene { Scene }
import ./sky

// The tick at which the clock reaches Day 3, 20:00.
pub const due = 3100

// The most work that a game can spend on wipes, and still earn its third star.
pub const work_allowed = 7500

pub const most_stars = 3

pub type Stars = Int where 0 <= it <= most_stars

claim sky.day_at(due) == 3 and sky.hour_at(due) == 20 and sky.hour_at(due - 1) == 19

// `swan_left` is a percentage, as the page shows it.
pub data Verdict { stars: Stars, swan_left: Int, work_spent: Int }

// How much of the swan the second star needs.
pub fn swan_wanted(setting: Scene) -> Int {
  if setting == :divided { 60 } else { 70 }
}

pub fn judge(setting: Scene, swan_left: Int, work_spent: Int) -> Verdict {
  spec is_enough = swan_left >= 70 or (setting == :divided and swan_left >= 60)
  claim (result.stars >= 1) == (swan_left > 0)
  claim (result.stars >= 2) == is_enough
  claim (result.stars == 3) == (is_enough and work_spent <= 7500)
  claim result.swan_left == swan_left and result.work_spent == work_spent

  stars: Stars = if swan_left <= 0 {
    0
  } else if swan_left < swan_wanted(setting) {
    1
  } else if work_spent > work_allowed {
    2
  } else {
    3
  }

  Verdict { stars, swan_left, work_spent }
}
