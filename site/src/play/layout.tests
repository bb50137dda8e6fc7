import ../rules/hours { Shift }
import ../rules/lattice { Heading }
import ../rules/plan { Door, Tile }
import ./drafting
import ./game { Game }
import ./game_helpers { cell_at }
import ./geometry

type Change = wall(Cell, Cell) | erase(Cell, Cell) | door(Cell) | turn(Name) | order(Name, Orders)

fn make(edit played: Game, change: Change) {
  match change {
    :wall(from, to) => played.build_walls(drafting.line(from, to))
    :erase(from, to) => played.tear_down(drafting.line(from, to))
    :door(near) => {
      walls = lattice.cells_where(cell => played.hall.plan.at(cell) == :wall)
      site = walls.min_by(cell => lattice.hops_between(cell, near)) else return
      played.add_door(geometry.center_of(site)) catch _ {}
    }
    :turn(name) => played.turn_door(name)
    :order(name, orders) => played.instruct(name, orders)
  }
}

test "whatever the player builds comes back from its saved text, as another try would have it" (
  setting: Scene,
  changes: [Change; 8],
) {
  set_time_limit(2m)
  var played = Game.new(setting, 1)
  for change in changes { make(edit played, change) }
  played.tick()

  restored = Game.restore(setting, json.decode<Layout>(json.encode(played.layout())), 2)
  expect restored.layout() == played.layout() and restored.hall == played.again(2).hall
}

test "a scene's own layout gives the same game as no layout does" {
  setting = each(Scene.all)
  expect own(setting).fits(setting.plan())
  expect Game.restore(setting, own(setting), 1).hall == Game.new(setting, 1).hall
}

// The icehouse's layout, with an order that shows whether it was used.
fn marked() -> Layout {
  var saved = own(:icehouse)
  saved.orders[Int(Name.kelvin)].rule = :pump
  saved
}

fn is_ignored(saved: Layout) -> Bool {
  Game.restore(:icehouse, saved, 1).layout() == own(:icehouse)
}

test "a layout is ignored if it alters the frame, a window, the plinth or the furnace" {
  tile = each(Tile.floor, :wall, :door(Door { keeper: :kelvin, outside: :east }), :frame, :window)
  cell = each(cell_at(0, 0), cell_at(5, 0), Scene.icehouse.swan, Scene.icehouse.furnace)
  var saved = marked()
  was = saved.plan.at(cell)
  saved.plan.set(cell, tile)
  expect is_ignored(saved) == (tile != was)
}

test "a layout is ignored if it adds to those, or is another scene's" {
  var saved = marked()
  saved.plan.set(cell_at(5, 5), each(Tile.frame, :window, :plinth, :furnace))
  expect is_ignored(saved) and is_ignored(own(:nested))
}

test "a layout is ignored if it gives a demon two doors" {
  keeper = each(Name.all)
  var saved = marked()
  saved.plan.set(cell_at(21, 11), :door(Door { keeper, outside: :north_east }))
  expect is_ignored(saved) == (Int(keeper) < 5)
}

test "a layout needs one cell of floor, and a doorway won't do" {
  var saved = marked()
  for cell in lattice.cells_where(cell => saved.plan.at(cell) == :floor) {
    saved.plan.set(cell, :wall)
  }

  expect is_ignored(saved)
  saved.plan.set(cell_at(5, 5), :floor)
  var played = Game.restore(:icehouse, saved, 1)
  played.tick()
  expect played.layout() == saved
  expect played.hall.particles.count(one => one.cell == cell_at(5, 5)) == 2400
}

test "a saved door that points along its wall is turned, and the rest is kept" {
  var saved = marked()
  saved.plan.set(cell_at(17, 11), :door(Door { keeper: :maxwell, outside: Heading.east }))
  restored = Game.restore(:icehouse, saved, 1).layout()
  :door(door) = restored.plan.at(cell_at(17, 11)) else panic("there's no door")
  expect door.way_of(:north_east) == :outward and door.way_of(:north_west) == :outward
  expect restored.orders == saved.orders
}

test "text with a cell or a demon too few, or a word that isn't known, can't be read" {
  text = json.encode(marked())
  (part, damaged) = each(
    (`"tiles":["frame",`, `"tiles":[`),
    (`,{"rule":"pump","wipes_when_full":true,"hours":"always"}`, ""),
    (`"pump"`, `"swap"`),
    (`"maxwell"`, `"laplace"`),
  )
  expect json.try_decode<Layout>(text) == marked()
  expect json.try_decode<Layout>(text.replace(part, damaged)) is none
}

test "a layout that was saved without hours loads whole, with Always" {
  text = json.encode(marked()).replace(`,"hours":"always"`, "")
  expect not text.contains("hours") and text.ends_with(`{"rule":"pump","wipes_when_full":true}]}`)
  loaded = json.decode<Layout>(text)
  expect loaded == marked() and loaded.orders.all(orders => orders.hours == :always)
}

test "text with impossible hours can't be read" {
  var saved = marked()
  saved.orders[0].hours = :daily(Shift { from: 22, until: 6 })
  text = json.encode(saved)
  impossible = each("25", "24", "-1", "6", "22.5", "null")
  expect json.try_decode<Layout>(text) == saved
  expect json.try_decode<Layout>(text.replace(`"from":22`, `"from":` + impossible)) is none
}
