import ../play/game { Game }
import ../play/scene { Scene }
import ../rules/lattice { Heading }
import ../rules/plan { Door }

fn plates_in(played: Game) -> List<Plate> {
  of_plan(played.hall.plan, played.scene.swan, played.survey.readings().map(reading => reading.at))
}

fn are_apart(plates: [Plate], scale: F32) -> Bool {
  plates.all(a => plates.all(b => a == b or a.patch(scale).overlap(b.patch(scale)) == 0))
}

test "in each scene, no name covers another, even on a phone" {
  played = Game.new(each(Scene.all), 1)
  expect plates_in(played).size == played.keepers().size and are_apart(plates_in(played), phone)
}

test "eight doors that are as close as they can be have names that don't cover each other" {
  var floor = Plan()
  for k, keeper in Name.all {
    floor.set(10 * lattice.columns + 10 + 4 * k, :door(Door { keeper, outside: :north_east }))
  }

  expect are_apart(of_plan(floor, Scene.bare.swan, []), wide)
}

test "a door anywhere at all has a name that's inside the picture" {
  set_time_limit(2m)
  for cell in lattice.cells_where(cell => not lattice.is_on_edge(cell)) {
    var floor = Plan()
    floor.set(cell, :door(Door { keeper: :boltzmann, outside: Heading.all[cell % 6] }))
    expect of_plan(floor, Scene.bare.swan, [])[0].patch(phone).is_in_view()
  }
}
