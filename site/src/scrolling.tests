// Tests of how the page fits a phone or any other window, and scrolls. The hall takes every touch
// for a stroke, and must never keep a player from scrolling.
import test_tabs { BoundingBox, BrowserTab, becomes_true, css, open_blank_tab, open_tab }
import ./page_helpers {
  keepers, melt_swan, open_touch_hall, room_count, saved_layout, slide, spot, touch,
}

with test_tabs

const hall = css("canvas")

// The least width of a strip that a finger can scroll by.
const strip = 44.0

data Screen { width: F64, height: F64 }

fn Screen.shows(self, box: BoundingBox) -> Bool {
  0.0 <= box.x <= @width - box.width and 0.0 <= box.y <= @height - box.height
}

// Swipes toward the target, from the middle of a strip that's clear of the hall.
fn swipe_toward(tab: BrowserTab, screen: Screen, target: Str, distance: F64) {
  (goal, box, page) =
    (tab.bounding_box(target), tab.bounding_box(hall), tab.bounding_box(css("main")))
  x = goal.x + goal.width / 2.0
  starts = [
    strip / 2.0,
    box.y - strip / 2.0,
    box.y + box.height + strip / 2.0,
    screen.height - strip / 2.0,
  ].filter(y => {
    finger = BoundingBox { x, y: y - strip / 2.0 + 0.5, width: 1, height: strip - 1.0 }
    screen.shows(finger) and not finger.overlaps(box)
  })

  (start, travel) = if goal.y < 0.0 { (starts.min(), distance) } else { (starts.max(), -distance) }
  y = start else panic("the hall has left no strip to scroll by")
  tab.finger_down(css("main"), x - page.x, y - page.y)
  tab.finger_move(css("main"), x - page.x, y + travel - page.y)
  tab.finger_up()
}

test "on a touch screen the whole hall shows, and swipes reach the last demon and build nothing" {
  set_time_limit(16m)
  tab = open_touch_hall(800, 360)
  tab.press("p")
  for (width, height) in [(800, 360), (667, 375), (568, 320), (844, 390), (800, 600), (390, 800)] {
    tab.resize(width, height)
    screen = Screen { width: F64(width), height: F64(height) }
    expect screen.shows(tab.bounding_box(hall))
    expect not tab.overflows_horizontally(css("html, .play-area, aside"))

    for target in ["Wipe Brillouin's tape", "Undo", "Room"] {
      for _ in 0..20 {
        if screen.shows(tab.bounding_box(target)) { break }
        swipe_toward(tab, screen, target, 153)
      }

      expect screen.shows(tab.bounding_box(target))
    }

    expect saved_layout(tab, :icehouse) is none
    touch(tab, spot(31, 35), 1)
    slide(tab, spot(35, 35), 1)
    tab.finger_up()
    expect room_count(tab) == 4 and saved_layout(tab, :icehouse) is not none
    tab.tap("Undo")
    tab.store(:local, "layout/icehouse", none)
  }
}

test "the swan's ending fits the smallest window, where it's wider than the hall" {
  set_time_limit(8m)
  tab = open_touch_hall(320, 320)
  tab.press("p")
  melt_swan(tab, :icehouse)
  expect Screen { width: 320, height: 320 }.shows(tab.bounding_box(css(".ending")))
  expect not tab.overflows_horizontally(css("html, .play-area, .ending"))
}

// These lie on both sides of each size at which the style sheet changes the page's layout.
const sides: List<Int> = [320, 384, 385, 480, 576, 577, 667, 800, 801, 1024, 1920]

test "in any window the hall fits, and however it's scrolled it leaves a strip to scroll by" {
  set_time_limit(8m)
  tab = open_blank_tab()

  // A touch screen's larger buttons, and a scene's stars, give the toolbar more rows.
  if each(false, true) { tab.add_touch_screen() }
  tab.store(:local, "stars/nested", `{"stars":3}`)
  tab.visit("/")
  for width in sides {
    for height in sides {
      tab.resize(width, height)
      (screen, box) = (Screen { width: F64(width), height: F64(height) }, tab.bounding_box(hall))
      expect screen.shows(box) and not tab.overflows_horizontally(css("html, .play-area, aside"))

      // At worst the hall is in the middle, with half of the spare height on each side.
      expect (screen.height - box.height) / 2.0 >= strip
    }
  }
}

test "the page fits a phone" {
  tab = open_tab("/")
  tab.resize(390, 800)
  expect not tab.overflows_horizontally(css("html"))
  expect tab.bounding_box(css("canvas")).width > 360.0
}

test "nothing scrolls sideways on a phone, with eight demons on daily hours and three stars" {
  tab = open_blank_tab()
  tab.add_touch_screen()
  tab.resize(390, 800)
  tab.store(:local, "stars/nested", `{"stars":3}`)
  tab.visit("/")
  tab.type("Scene", "Maxwell's box")
  for name in keepers(tab) { tab.type("{name}'s hours", "Daily") }
  for part in ["html", "aside", ".play-area", ".banquet", ".roster ul", ".timetable"] {
    expect not tab.overflows_horizontally(css(part))
  }

  // Each list is large enough for a finger, and takes its tap.
  expect tab.bounding_boxes(css(".timetable select")).all(box => min(box.width, box.height) >= 24.0)
  tab.tap("Kelvin works until")
  expect tab.is_focused("Kelvin works until")
}

test "the energy, the banquet and the furnace stay in sight, however eight demons are scrolled" {
  tab = open_tab("/")
  tab.resize(1280, 800)
  tab.type("Scene", "Maxwell's box")
  tab.type("Kelvin's hours", "Daily")
  fixed = css(".banquet, [aria-label='The furnace'], .books")
  for (distance, name) in [(-2000.0, "Maxwell"), (2000.0, "Kelvin")] {
    tab.scroll_by(css(".roster ul"), 0, distance)
    list = tab.bounding_box(css(".roster ul"))
    expect becomes_true(2s, () => tab.bounding_box("{name}'s rule").overlaps(list))
    expect tab.bounding_boxes(fixed)
      .all(box => box.y >= 0.0 and box.y + box.height <= 800.0 and not box.overlaps(list))
  }

  expect tab.count(fixed) == 3 and not tab.overflows_horizontally(css(".roster ul, .timetable"))
}
