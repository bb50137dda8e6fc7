// Tests of the hall's picture, and of the labels that lie over it.
import shading { vec2 }
import test_tabs { css, wait }
import ./draw/gas
import ./page_helpers {
  color_at, floor_color, is_blue, is_brass, is_gold, is_green, is_ice, is_ivory, is_red, is_spark,
  let_pass, open_hall, pixels_to, place_of, point_at, spot, take_picture, tape_colors,
}
import ./play/game { Game }
import ./play/geometry
import ./play/scene { Scene }
import ./rules/lattice

with test_tabs

test "the walls are drawn where the plan has them" {
  set_time_limit(8m)
  tab = open_hall()
  take_picture(tab)
  expect is_brass(color_at(tab, spot(13, 11))) and is_brass(color_at(tab, spot(46, 11)))
  expect not is_brass(color_at(tab, spot(17, 21)))
}

test "the cold room glows blue, and the hot room red" {
  set_time_limit(8m)
  tab = open_hall()
  take_picture(tab)
  (cold, hot) = (floor_color(tab, 24, 21), floor_color(tab, 40, 11))
  expect cold.b > 110 and cold.r < 60
  expect hot.r > 130 and hot.b < 70
}

test "a particle is drawn in its own cell, in the color of its speed" {
  set_time_limit(8m)
  tab = open_hall()
  tab.click("Pause")
  take_picture(tab)

  // These are in the open hall, where nothing is drawn over them.
  for index, one in Game.new(:icehouse, 1).hall.particles[..400] {
    if not (29 < lattice.column_of(one.cell) < 33) or one.is_midway { continue }
    seen = color_at(tab, geometry.center_of(one.cell) + gas.lane_of(index))
    expect (if one.speed == :fast { seen.r } else { seen.b }) > 190
  }
}

test "a door shows its rule, and its demon leaves colored squares behind it on the tape" {
  set_time_limit(8m)
  tab = open_hall()
  wait(4s)
  take_picture(tab)
  door = spot(17, 11)
  expect is_red(color_at(tab, door + vec2(0, -1.1))) and is_blue(color_at(tab, door + vec2(0, 1.1)))

  tape = tape_colors(tab, door)
  demon_at = tape.find_where(is_green) else panic("there's no demon")
  expect tape[..demon_at].any(is_red) and tape[..demon_at].any(is_blue)
  expect tape[demon_at + 8..].all(color => not is_red(color) and not is_blue(color))
}

test "a door's arrows follow its rule, and turn around with it" {
  set_time_limit(8m)
  tab = open_hall()
  tab.click("Pause")
  (above, below) = (spot(17, 11) + vec2(0, -1.1), spot(17, 11) + vec2(0, 1.1))
  tab.type("Maxwell's rule", "Only fast out")
  take_picture(tab)
  expect is_red(color_at(tab, above)) and not is_blue(color_at(tab, below))

  tab.click("Turn Maxwell's door around")
  take_picture(tab)
  expect is_red(color_at(tab, below)) and not is_red(color_at(tab, above))
}

test "the swan stands on its plinth, with its neck up and its wing spread" {
  set_time_limit(8m)
  tab = open_hall()
  take_picture(tab)
  for offset in [vec2(-1.1, -2.75), vec2(-1.6, 1.7), vec2(2, 0.3)] {
    expect is_ice(color_at(tab, spot(17, 21) + offset))
  }

  expect color_at(tab, spot(17, 21) + vec2(-3.2, 0)).g < 80
}

test "a candle burns while it's held, and the swan under it slumps" {
  set_time_limit(8m)
  tab = open_hall()
  tab.click("Candle")
  (flame, neck) = (spot(17, 21) + vec2(0, 3.4), spot(17, 21) + vec2(-1.1, -2.75))
  point_at(tab, flame)
  tab.pointer_down()
  let_pass(tab, 9s)
  take_picture(tab)
  expect is_spark(color_at(tab, flame))

  tab.pointer_up()
  take_picture(tab)
  expect not is_spark(color_at(tab, flame))
  expect not is_ice(color_at(tab, neck)) and is_ice(color_at(tab, spot(17, 21) + vec2(-1.3, 2)))
}

test "the furnace has a fire, and its dial is all work at first" {
  set_time_limit(8m)
  tab = open_hall()
  take_picture(tab)
  expect is_gold(color_at(tab, spot(43, 32) + vec2(0.3, -2.38)))
  expect is_gold(color_at(tab, spot(43, 32) + vec2(-0.3, -2.38)))
  expect [F32(-0.6), 0, 0.6].any(x => is_red(color_at(tab, spot(43, 32) + vec2(x, 1.1))))
}

test "the sun lights a patch of floor in the morning, and the windows brighten" {
  set_time_limit(8m)
  tab = open_hall()
  take_picture(tab)
  expect color_at(tab, spot(26, 0)).r < 90

  tab.click("Hurry")
  let_pass(tab, 10250ms)
  tab.click("Pause")
  take_picture(tab)
  expect color_at(tab, spot(26, 0)).r > 160

  // Glass is the sky's blue, and nothing like a wall.
  for window in [spot(26, 0), spot(0, 20), spot(52, 20), spot(10, 42)] {
    glass = color_at(tab, window)
    expect glass.b > glass.g > glass.r and not is_brass(glass)
  }

  expect floor_color(tab, 30, 16).g > floor_color(tab, 48, 22).g + 40
}

// ## Labels

test "labels lie over what they name, and a ring shows where a door would go" {
  set_time_limit(8m)
  tab = open_hall()
  tab.click("Pause")
  expect (place_of(tab, css(".name", text: "Maxwell")) - spot(17, 11) - vec2(0, -3.3)).length()
    < 0.3
  expect (place_of(tab, css(".reading", text: "60°")) - spot(40, 11)).length() < 2.5

  tab.click("Door")
  point_at(tab, spot(40, 5) + vec2(0, -1))
  take_picture(tab)
  expect tape_colors(tab, spot(40, 5)).count(is_ivory) > 20
}

test "each name is large enough to read, touches its own door's tape, and covers no other label" {
  set_time_limit(8m)
  tab = open_hall()
  tab.click("Pause")
  for (width, least_height) in [(1280, 18.0), (390, 15.0)] {
    tab.resize(width, 800)
    for setting in [Scene.icehouse, Scene.divided, Scene.nested] {
      tab.type("Scene", setting.title)
      (canvas, labels) =
        (tab.bounding_box(css("canvas")), tab.bounding_boxes(css(".name, .reading")))
      for (cell, door) in setting.plan().doors() {
        box = tab.bounding_box(css(".name", text: door.keeper.title))
        (x, y) = pixels_to(tab, geometry.center_of(cell))
        across = canvas.x + x - (canvas.x + x).clamp(box.x, box.x + box.width)
        down = canvas.y + y - (canvas.y + y).clamp(box.y, box.y + box.height)
        expect 2.4 < (across * across + down * down).sqrt() * 54.0 / canvas.width < 3.0
        expect box.height >= least_height and labels.count(other => other.overlaps(box)) == 1
      }

      expect not tab.overflows_horizontally(css("html"))
    }
  }
}
