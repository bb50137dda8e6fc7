// Tests of what the browser keeps: the best times, and what the player has built.
import test_tabs { BrowserTab, css, wait }
import ./looking { open_hall }

with test_tabs

fn best(tab: BrowserTab) -> List<Text> { tab.texts(css(".record")) }

fn clock(tab: BrowserTab) -> Text { tab.texts(css("time")).join("") }

// Hurries until the clock has this reading, and leaves it paused there.
fn run_to(tab: BrowserTab, reading: Str) {
  if tab.attribute("Pause", "aria-pressed") == "true" { tab.press("p") }
  tab.set_frame_rate(4)
  tab.press("h")
  for _ in 0..100 {
    if clock(tab) == reading { break }
    wait(250ms)
  }

  tab.press("h")
  tab.press("p")
  expect clock(tab) == reading
}

test "a standing swan sets a best time, which a shorter game leaves as it was" {
  set_time_limit(8m)
  tab = open_hall()
  run_to(tab, "Day 1, 12:00")
  tab.click("Start over")
  expect clock(tab) == "Day 1, 06:00" and best(tab) == ["Your best here: Day 1, 12:00"]

  run_to(tab, "Day 1, 09:00")
  tab.reload()
  expect best(tab) == ["Your best here: Day 1, 12:00"]

  run_to(tab, "Day 1, 14:00")
  tab.reload()
  expect best(tab) == ["Your best here: Day 1, 14:00"]

  tab.click("Pause")
  tab.type("Scene", "The bare hall")
  wait(3s)
  expect best(tab).is_empty() and tab.stored(:local, "records") == `{"ticks":{"icehouse":400}}`
}

test "there's no best until the clock moves on, and then it follows each reading" {
  set_time_limit(8m)
  tab = open_hall()
  tab.set_frame_rate(4)
  for _ in 0..24 {
    wait(250ms)
    reading = clock(tab)
    expect best(tab) == if reading == "Day 1, 06:00" { [] } else { ["Your best here: {reading}"] }
  }

  expect clock(tab) == "Day 1, 07:00"
}

test "two tabs that play at once each keep their scene's best, and mend a save that's lost" {
  set_time_limit(8m)
  (first, second) = (open_hall(), open_hall())
  second.type("Scene", "The bare hall")
  for tab in [first, second] { tab.set_frame_rate(4) }
  wait(6s)
  for tab in [first, second] { tab.click("Pause") }
  expect first.stored(:local, "records") == `{"ticks":{"icehouse":50,"bare":50}}`

  // The second tab would write this if it hadn't yet heard of the first's latest time.
  first.store(:local, "records", `{"ticks":{"icehouse":25,"bare":50}}`)
  expect first.stored(:local, "records") == `{"ticks":{"icehouse":50,"bare":50}}`
}
