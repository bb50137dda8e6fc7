import shading { Vec2, vec2 }
import test_tabs { BrowserTab, becomes_true, css, open_blank_tab, open_tab, wait }
import ./draw/gas
import ./page/wording
import ./page_helpers {
  accounts, best_time, clock, color_at, drag, floor_color, is_blue, is_brass, is_gold, is_green,
  is_ice, is_ivory, is_red, is_spark, keepers, let_pass, melt_swan, open_hall, pixels_to, place_of,
  point_at, press, room_count, spot, take_picture, tape_colors,
}
import ./play/game { Game }
import ./play/game_helpers { run }
import ./play/geometry
import ./play/scene { Scene }
import ./rules/lattice

with test_tabs

test "a browser with no GPU is told so" {
  expect open_tab("/").is_visible("This page needs WebGPU.")
}

test "the walls are drawn where the plan has them" {
  set_time_limit(8m)
  tab = open_hall()
  take_picture(tab)
  expect is_brass(color_at(tab, spot(13, 11))) and is_brass(color_at(tab, spot(46, 11)))
  expect not is_brass(color_at(tab, spot(17, 21)))
}

test "the cold room glows blue, and the hot room red" {
  set_time_limit(8m)
  tab = open_hall()
  take_picture(tab)
  (cold, hot) = (floor_color(tab, 24, 21), floor_color(tab, 40, 11))
  expect cold.b > 110 and cold.r < 60
  expect hot.r > 130 and hot.b < 70
}

test "a door shows its rule, and its demon leaves colored squares behind it on the tape" {
  set_time_limit(8m)
  tab = open_hall()
  wait(4s)
  take_picture(tab)
  door = spot(17, 11)
  expect is_red(color_at(tab, door + vec2(0, -1.1))) and is_blue(color_at(tab, door + vec2(0, 1.1)))

  tape = tape_colors(tab, door)
  demon_at = tape.find_where(is_green) else panic("there's no demon")
  expect tape[..demon_at].any(is_red) and tape[..demon_at].any(is_blue)
  expect tape[demon_at + 8..].all(color => not is_red(color) and not is_blue(color))
}

test "the swan stands on its plinth, with its neck up and its wing spread" {
  set_time_limit(8m)
  tab = open_hall()
  take_picture(tab)
  for offset in [vec2(-1.1, -2.75), vec2(-1.6, 1.7), vec2(2, 0.3)] {
    expect is_ice(color_at(tab, spot(17, 21) + offset))
  }

  expect color_at(tab, spot(17, 21) + vec2(-3.2, 0)).g < 80
}

test "the furnace has a fire, and its dial is all work at first" {
  set_time_limit(8m)
  tab = open_hall()
  take_picture(tab)
  expect is_gold(color_at(tab, spot(43, 32) + vec2(0.3, -2.38)))
  expect is_gold(color_at(tab, spot(43, 32) + vec2(-0.3, -2.38)))
  expect [F32(-0.6), 0, 0.6].any(x => is_red(color_at(tab, spot(43, 32) + vec2(x, 1.1))))
}

test "the sun lights a patch of floor in the morning, and the windows brighten" {
  set_time_limit(8m)
  tab = open_hall()
  take_picture(tab)
  expect color_at(tab, spot(26, 0)).r < 90

  tab.click("Hurry")
  let_pass(tab, 10250ms)
  tab.click("Pause")
  take_picture(tab)
  expect color_at(tab, spot(26, 0)).r > 160

  // Glass is the sky's blue, and nothing like a wall.
  for window in [spot(26, 0), spot(0, 20), spot(52, 20), spot(10, 42)] {
    glass = color_at(tab, window)
    expect glass.b > glass.g > glass.r and not is_brass(glass)
  }

  expect floor_color(tab, 30, 16).g > floor_color(tab, 48, 22).g + 40
}

test "the page shows the same readings as a game that's played without it" {
  set_time_limit(32m)
  tab = open_hall()
  let_pass(tab, 40s)
  tab.click("Pause")

  // The first tick comes at once, and 402 more in the 40.25 seconds after it.
  var twin = Game.new(:icehouse, 1)
  run(edit twin, 403)

  (inside, fixtures) = (twin.hall, twin.hall.fixtures)
  expect tab.texts(css(".books p")) == [
    "2,400 particles · {fixtures.furnace.spent.with_commas()} squares wiped",
    "Energy {inside.energy().with_commas()} = {inside.opening_energy.with_commas()} at first + {inside.gained.with_commas()} from outside",
  ]
  expect tab.texts(css("dd"))
    == ["{fixtures.ice.percent_left()}%", wording.degrees(fixtures.ice.degrees()), "18°"]
  expect tab.texts(css("h2 small span"))
    == ["{fixtures.furnace.work} work", "{fixtures.furnace.heat} heat"]
  expect tab.texts(css(".reading"))
    == twin.survey.readings().map(reading => wording.room_temperature(reading.degrees))
  expect clock(tab) == "Day 1, 14:00"

  expect tab.texts(css(".spent")) == ["{fixtures.furnace.spent.with_commas()} work spent"]
  expect accounts(tab) == twin.keepers().map(name => {
    keeper = fixtures.demon(name)
    "{keeper.decisions} squares used · {keeper.carried} heat out"
  })

  tape = twin.keepers().flat_map(name => fixtures.demon(name).tape)
  expect tab.count(css(".tape .hot")) == tape.count(square => square.speed == :fast)
  expect tab.count(css(".tape .refused")) == tape.count(square => not square.was_admitted)
}

test "a particle is drawn in its own cell, in the color of its speed" {
  set_time_limit(8m)
  tab = open_hall()
  tab.click("Pause")
  take_picture(tab)

  // These are in the open hall, where nothing is drawn over them.
  for index, one in Game.new(:icehouse, 1).hall.particles[..400] {
    if not (29 < lattice.column_of(one.cell) < 33) or one.is_midway { continue }
    seen = color_at(tab, geometry.center_of(one.cell) + gas.lane_of(index))
    expect (if one.speed == :fast { seen.r } else { seen.b }) > 190
  }
}

test "time can be paused and hurried, and goes on after the GPU is lost" {
  set_time_limit(8m)
  tab = open_hall()
  tab.click("Pause")
  let_pass(tab, 6s)
  expect clock(tab) == "Day 1, 06:00"

  tab.click("Pause")
  tab.click("Hurry")
  let_pass(tab, 5s)
  expect clock(tab) == "Day 1, 10:00"

  tab.click("Hurry")
  tab.lose_gpu(1s)
  let_pass(tab, 5s)
  expect clock(tab) == "Day 1, 10:30"
}

test "a full tape puts its demon to sleep, and wiping it turns 48 work into heat" {
  set_time_limit(8m)
  tab = open_hall()
  for name in ["Maxwell", "Szilárd", "Landauer", "Bennett", "Brillouin"] {
    tab.click("Wipe {name}'s tape whenever it's full")
  }

  let_pass(tab, 20s)
  tab.click("Pause")
  take_picture(tab)
  door = spot(17, 11)
  expect tab.count(css(".asleep")) == 5 and tab.count(css(".tape .hot, .tape .cold")) == 5 * 48
  expect not tape_colors(tab, door).any(is_green)
    and not is_red(color_at(tab, door + vec2(0, -1.1)))
  expect is_ivory(color_at(tab, door + vec2(0.62, -0.5))) and not is_ivory(color_at(tab, door))

  expect tab.texts(css(".name")) == ["Maxwell", "Brillouin", "Bennett", "Szilárd", "Landauer"]
  tab.click("Wipe Maxwell's tape")
  expect tab.texts(css(".asleep b")) == ["Szilárd", "Landauer", "Bennett", "Brillouin"]
  expect tab.texts(css("h2 small span")) == ["432 work", "48 heat"]
  (work, waste) = (tab.bounding_box(css(".gauge .work")), tab.bounding_box(css(".gauge .hot")))
  expect (work.width / waste.width).round() == 9.0

  // The sparks are halfway to the furnace.
  wait(500ms)
  take_picture(tab)
  expect List.filled_by(60, step => color_at(tab, vec2(32, 12 + F32(step) * 0.1))).any(is_spark)

  wait(1s)
  take_picture(tab)
  expect tape_colors(tab, door).any(is_green) and not tape_colors(tab, door).any(is_blue)
  heat = color_at(tab, spot(43, 32) + vec2(-0.7, -2.3))
  expect is_red(heat) and not is_gold(heat)
}

// How each square is drawn, on the first tape in the list.
fn first_tape(tab: BrowserTab) -> List<Text?> {
  List.filled_by(
    48,
    k => tab.attribute(css(".roster li:first-child i:nth-child({k + 1})"), "class"),
  )
}

test "a demon whose door is erased comes back asleep, with the same 48 squares" {
  set_time_limit(8m)
  tab = open_hall()
  when_full = "Wipe Maxwell's tape whenever it's full"
  tab.click(when_full)
  let_pass(tab, 12s)
  tab.click("Pause")
  expect tab.texts(css(".asleep b")).has("Maxwell")
  tape = first_tape(tab)

  tab.click(when_full)
  tab.click("Erase")
  press(tab, spot(17, 11))
  expect not keepers(tab).has("Maxwell")
  tab.click("Pause")
  let_pass(tab, 6s)
  tab.click("Pause")
  tab.click("Door")
  press(tab, spot(21, 11))
  expect tab.texts(css(".asleep b")).has("Maxwell") and first_tape(tab) == tape

  tab.click("Pause")
  expect becomes_true(5s, () => not tab.texts(css(".asleep b")).has("Maxwell"))
}

test "a wipe that the furnace can't pay for is refused, and the player is told" {
  set_time_limit(8m)
  refusal = "The furnace has too little work to wipe that tape."
  tab = open_hall()
  tab.click("Pause")

  // Walled in, the furnace can't shed its heat, and so runs out of work.
  drag(tab, spot(43, 32), spot(48, 32))
  tab.click("Pause")
  wait(1s)
  tab.click("Wipe Maxwell's tape")
  expect not tab.is_visible(refusal)

  tab.click("Hurry")
  let_pass(tab, 12s)
  tab.click("Pause")
  furnace = tab.texts(css("h2 small span"))
  expect tab.count(css(".asleep")) == 5 and not tab.is_visible(refusal)

  tab.click("Wipe Maxwell's tape")
  expect tab.is_visible(refusal)
  expect tab.count(css(".asleep")) == 5 and tab.texts(css("h2 small span")) == furnace
}

test "a door's arrows follow its rule, and turn around with it" {
  set_time_limit(8m)
  tab = open_hall()
  tab.click("Pause")
  (above, below) = (spot(17, 11) + vec2(0, -1.1), spot(17, 11) + vec2(0, 1.1))
  tab.type("Maxwell's rule", "Only fast out")
  take_picture(tab)
  expect is_red(color_at(tab, above)) and not is_blue(color_at(tab, below))

  tab.click("Turn Maxwell's door around")
  take_picture(tab)
  expect is_red(color_at(tab, below)) and not is_red(color_at(tab, above))
}

test "a demon's two orders are set apart, and outlast a wipe" {
  tab = open_tab("/")
  when_full = "Wipe Bennett's tape whenever it's full"
  tab.type("Bennett's rule", "Only slow in")
  tab.click(when_full)
  expect tab.value("Bennett's rule") == "chill"

  tab.type("Bennett's rule", "Only fast out")
  tab.click("Wipe Bennett's tape")
  expect tab.value("Bennett's rule") == "vent"
    and tab.attribute(when_full, "aria-pressed") == "false"
  expect tab.value("Maxwell's rule") == "sort"
    and tab.count(css(".roster [aria-pressed=true]")) == 4
}

test "a drag sketches a room and then builds it, and the eraser opens it again" {
  set_time_limit(8m)
  tab = open_hall()
  tab.click("Pause")
  point_at(tab, spot(31, 35))
  tab.pointer_down()
  point_at(tab, spot(35, 35))
  take_picture(tab)
  expect is_ivory(color_at(tab, spot(27, 35))) and room_count(tab) == 3

  tab.pointer_up()
  tab.click("Erase")
  take_picture(tab)
  expect is_brass(color_at(tab, spot(27, 35))) and room_count(tab) == 4

  drag(tab, spot(31, 35), spot(24, 35))
  take_picture(tab)
  expect not is_brass(color_at(tab, spot(27, 35))) and room_count(tab) == 3
}

test "a wall across the hall takes doors, until the demons run out" {
  set_time_limit(8m)
  tab = open_hall()
  tab.click("Pause")
  tab.click("Wall")
  drag(tab, spot(0, 38), spot(52, 38))
  expect room_count(tab) == 4

  tab.click("Door")
  expect tab.is_visible("Press a wall to put a door in it. Press a door to wipe its tape.")
  press(tab, spot(4, 4))
  expect tab.is_visible("A door needs a wall with floor on both sides, away from other doors.")
  for column in [25, 29, 33] { press(tab, spot(column, 38)) }
  expect keepers(tab)[5..] == ["Boltzmann", "Loschmidt", "Kelvin"]
  press(tab, spot(37, 38))
  expect tab.is_visible("All eight demons have doors. Erase one to free its demon.")
  expect tab.is_visible("8 of 8 have doors")
}

test "pressing a door wipes its tape, and builds nothing" {
  set_time_limit(8m)
  tab = open_hall()
  wait(3s)
  tab.click("Pause")
  maxwells_squares = css(".roster li:first-child .tape :is(.hot, .cold)")
  written = tab.count(maxwells_squares)
  press(tab, spot(18, 11))
  expect written > 5 and tab.count(maxwells_squares) == 0
  expect tab.is_visible("2,400 particles · {written} squares wiped")
  expect room_count(tab) == 3

  szilards_squares = css(".roster li:nth-child(2) .tape :is(.hot, .cold)")
  expect tab.count(szilards_squares) > 5
  press(tab, spot(25, 26))
  expect tab.count(szilards_squares) == 0
}

test "a swan in the bare hall melts to a puddle, and its best time outlasts a reload" {
  set_time_limit(8m)
  tab = open_hall()
  tab.type("Scene", "The bare hall")
  expect tab.is_visible("Draw a room round the swan, and then put doors in its wall.")
  expect tab.count(css(".best-time, .ending")) == 0

  var twin = Game.new(:bare, 2)
  while not twin.is_over() { twin.tick() }
  tab.click("Hurry")
  let_pass(tab, 100ms * (twin.lasted / 4 + 20))
  tab.click("Pause")
  take_picture(tab)
  puddle = color_at(tab, spot(22, 21) + vec2(-1.6, 1.7))
  expect not is_ice(puddle) and puddle.b > 90
  expect tab.is_visible("The swan lasted until {wording.time(twin.lasted)}.")
  expect tab.texts(css("dd"))[..2] == ["0%", "gone"]
  expect tab.is_visible("It missed the banquet, and earns no star.")
  expect tab.count(css(".banquet .lost")) == 3 and tab.count(css(".verdict")) == 0

  tab.click("Carve another")
  take_picture(tab)
  expect is_ice(color_at(tab, spot(22, 21) + vec2(-1.6, 1.7))) and tab.count(css(".ending")) == 0

  tab.reload()
  expect tab.is_visible("Your best here: {wording.time(twin.lasted)}")
  expect tab.stored(:local, "records") == "\{\"ticks\":\{\"bare\":{twin.lasted}}}"
  tab.type("Scene", "The icehouse")
  expect tab.count(css(".best-time")) == 0
}

fn time_of_ending(tab: BrowserTab) -> Text {
  words = tab.texts(css(".ending p")).join("")
  (words.strip_prefix("The swan lasted until ") else panic("the swan hasn't gone")).replace(".", "")
}

test "a worse time leaves the best as it was, and a better one replaces only its own scene's" {
  set_time_limit(8m)
  tab = open_hall()

  // These come as another tab's would.
  tab.store(:local, "records", `{"ticks":{"icehouse":1500,"bare":25}}`)
  melt_swan(tab, :icehouse)
  expect time_of_ending(tab).starts_with("Day 1, 09:")
  expect best_time(tab) == ["Your best here: Day 2, 12:00"]

  tab.type("Scene", "The bare hall")
  expect best_time(tab) == ["Your best here: Day 1, 06:30"]
  melt_swan(tab, :bare)
  ended = time_of_ending(tab)
  expect ended.starts_with("Day 1, 09:")
  expect best_time(tab) == ["Your best here: {ended}"]

  tab.reload()
  tab.type("Scene", "The icehouse")
  expect best_time(tab) == ["Your best here: Day 2, 12:00"]
}

test "starting over brings back the scene's own walls" {
  set_time_limit(8m)
  tab = open_hall()
  press(tab, spot(31, 35))
  expect room_count(tab) == 4
  tab.click("Start over")
  tab.click("Yes, start over")
  expect room_count(tab) == 3
}

test "the page fits a phone" {
  tab = open_tab("/")
  tab.resize(390, 800)
  expect not tab.overflows_horizontally(css("html"))
  expect tab.bounding_box(css("canvas")).width > 360.0
}

test "nothing scrolls sideways on a phone, with eight demons on daily hours and three stars" {
  tab = open_blank_tab()
  tab.add_touch_screen()
  tab.resize(390, 800)
  tab.store(:local, "stars/nested", `{"stars":3}`)
  tab.visit("/")
  tab.type("Scene", "Maxwell's box")
  for name in keepers(tab) { tab.type("{name}'s hours", "Daily") }
  for part in ["html", "aside", ".table", ".banquet", ".roster ul", ".timetable"] {
    expect not tab.overflows_horizontally(css(part))
  }

  // Each list is large enough for a finger, and takes its tap.
  expect tab.bounding_boxes(css(".timetable select")).all(box => min(box.width, box.height) >= 24.0)
  tab.tap("Kelvin works until")
  expect tab.is_focused("Kelvin works until")
}

test "the energy, the banquet and the furnace stay in sight, however eight demons are scrolled" {
  tab = open_tab("/")
  tab.resize(1280, 800)
  tab.type("Scene", "Maxwell's box")
  tab.type("Kelvin's hours", "Daily")
  fixed = css(".banquet, [aria-label='The furnace'], .books")
  for (distance, name) in [(-2000.0, "Maxwell"), (2000.0, "Kelvin")] {
    tab.scroll_by(css(".roster ul"), 0, distance)
    list = tab.bounding_box(css(".roster ul"))
    expect becomes_true(2s, () => tab.bounding_box("{name}'s rule").overlaps(list))
    expect tab.bounding_boxes(fixed)
      .all(box => box.y >= 0.0 and box.y + box.height <= 800.0 and not box.overlaps(list))
  }

  expect tab.count(fixed) == 3 and not tab.overflows_horizontally(css(".roster ul, .timetable"))
}

test "a candle burns while it's held, and the swan under it slumps" {
  set_time_limit(8m)
  tab = open_hall()
  tab.click("Candle")
  (flame, neck) = (spot(17, 21) + vec2(0, 3.4), spot(17, 21) + vec2(-1.1, -2.75))
  point_at(tab, flame)
  tab.pointer_down()
  let_pass(tab, 9s)
  take_picture(tab)
  expect is_spark(color_at(tab, flame))

  tab.pointer_up()
  take_picture(tab)
  expect not is_spark(color_at(tab, flame))
  expect not is_ice(color_at(tab, neck)) and is_ice(color_at(tab, spot(17, 21) + vec2(-1.3, 2)))
}

test "a candle goes out when a key chooses another tool" {
  set_time_limit(8m)
  tab = open_hall()
  tab.click("Candle")
  point_at(tab, spot(17, 21))
  tab.pointer_down()
  tab.press("1")
  let_pass(tab, 5s)
  expect tab.texts(css("dd"))[0] == "100%"
}

test "keys choose a tool, pause the clock and open the help" {
  tab = open_tab("/")
  tab.press("3")
  tab.press("p")
  expect tab.texts(css("[aria-label=Tools] [aria-pressed=true]")) == ["Door"]
  expect tab.attribute("Pause", "aria-pressed") == "true"

  tab.press("?")
  expect tab.has_text(css("dialog"), "uses one of its 48 squares")
  for words in [
    "Day 3, 20:00",
    "70% of it is left, or 60%",
    "7,500 work",
    "is bolted",
    "heat out",
  ] {
    expect tab.has_text(css("dialog"), words)
  }

  tab.click("Back to the hall")
  expect tab.count(css("dialog")) == 0
}

test "random presses of the controls never break the page" {
  set_time_limit(8m)
  open_hall().run_random_steps(60)
}

test "labels lie over what they name, and a ring shows where a door would go" {
  set_time_limit(8m)
  tab = open_hall()
  tab.click("Pause")
  expect (place_of(tab, css(".name", text: "Maxwell")) - spot(17, 11) - vec2(0, -3.3)).length()
    < 0.3
  expect (place_of(tab, css(".reading", text: "60°")) - spot(40, 11)).length() < 2.5

  tab.click("Door")
  point_at(tab, spot(40, 5) + vec2(0, -1))
  take_picture(tab)
  expect tape_colors(tab, spot(40, 5)).count(is_ivory) > 20
}

test "each name is large enough to read, touches its own door's tape, and covers no other label" {
  set_time_limit(8m)
  tab = open_hall()
  tab.click("Pause")
  for (width, least_height) in [(1280, 18.0), (390, 15.0)] {
    tab.resize(width, 800)
    for setting in [Scene.icehouse, Scene.divided, Scene.nested] {
      tab.type("Scene", setting.title)
      (canvas, labels) =
        (tab.bounding_box(css("canvas")), tab.bounding_boxes(css(".name, .reading")))
      for (cell, door) in setting.plan().doors() {
        box = tab.bounding_box(css(".name", text: door.keeper.title))
        (x, y) = pixels_to(tab, geometry.center_of(cell))
        across = canvas.x + x - (canvas.x + x).clamp(box.x, box.x + box.width)
        down = canvas.y + y - (canvas.y + y).clamp(box.y, box.y + box.height)
        expect 2.4 < (across * across + down * down).sqrt() * 54.0 / canvas.width < 3.0
        expect box.height >= least_height and labels.count(other => other.overlaps(box)) == 1
      }

      expect not tab.overflows_horizontally(css("html"))
    }
  }
}

test "holding P pauses the clock, and leaves it paused" {
  tab = open_tab("/")
  tab.key_down("p")
  tab.key_repeat("p")
  tab.key_up("p")
  expect tab.attribute("Pause", "aria-pressed") == "true"
}

test "a key that's held does just what a tap of it does" {
  key = each("abcdefghijklmnopqrstuvwxyz0123456789".chars.map(letter => "{letter}"))
  (tapped, held) = (open_tab("/"), open_tab("/"))
  tapped.press(key)
  held.key_down(key)
  for _ in 0..2 {
    held.key_repeat(key)
    expect held.screen() == tapped.screen()
  }
}

test "a saved time is shown, however large it is" {
  tab = open_tab("/")
  tab.store(:local, "records", `{"ticks":{"icehouse":9223372036854775807}}`)
  expect best_time(tab) == ["Your best here: Day 7686143364045647, 18:00"]
}
