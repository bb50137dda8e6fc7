// How the game's numbers are put into words.
import ../play/banquet { Stars, Verdict }
import ../play/scene { Scene }
import ../play/sky

pub fn degrees(amount: Int) -> Text {
  if amount < 0 { "−{-amount}°" } else { "{amount}°" }
}

pub fn room_temperature(amount: Int?) -> Text { degrees(amount else return "empty") }

pub fn account(squares: Int, heat: Int) -> Text {
  noun = if squares == 1 { "square" } else { "squares" }
  sign = if heat < 0 { "−" } else { "" }
  "{squares.with_commas()} {noun} used · {sign}{heat.abs().with_commas()} heat out"
}

// A number as a term of a sum.
pub fn signed(amount: Int) -> Text {
  "{if amount < 0 { "−" } else { "+" }} {amount.abs().with_commas()}"
}

pub fn time(ticks: Int) -> Text {
  claim never panics  // A saved time can be any number at all.

  "Day {sky.day_at(ticks)}, {sky.clock_at(ticks)}"
}

pub fn stars(count: Stars) -> Text { "★".repeat(count) + "☆".repeat(banquet.most_stars - count) }

pub fn scene(setting: Scene, earned: Stars) -> Text {
  if earned == 0 { setting.title } else { "{setting.title} {stars(earned)}" }
}

pub table headline(count: Stars) -> Str {
  0 => "No star at the banquet"
  1 => "One star at the banquet"
  2 => "Two stars at the banquet"
  3 => "Three stars at the banquet"
}

pub fn figures(verdict: Verdict) -> Text {
  "{verdict.swan_left}% of the swan was left, for {verdict.work_spent.with_commas()} work."
}

pub fn next_star(setting: Scene, earned: Stars) -> Text {
  match earned {
    0 => "One star needed a standing swan."
    1 => "Two stars needed {banquet.swan_wanted(setting)}% of the swan."
    2 => "Three stars needed at most {banquet.work_allowed.with_commas()} work."
    3 => "No swan can earn more."
  }
}

expect [-7, 0, 31].map(degrees) == ["−7°", "0°", "31°"]
expect room_temperature(none) == "empty"
expect account(1505, 0) == "1,505 squares used · 0 heat out"
expect account(1, -1200) == "1 square used · −1,200 heat out"
expect [-1200, 5].map(signed) == ["− 1,200", "+ 5"]
expect time(1500) == "Day 2, 12:00"
expect (stars(2), headline(2)) == ("★★☆", "Two stars at the banquet")
expect next_star(:divided, 1) == "Two stars needed 60% of the swan."
expect next_star(:divided, 2) == "Three stars needed at most 7,500 work."
