// Beginning a new game: by choosing a scene, starting it over, or carving another swan.
part of session

pub fn choose(scene: Scene) {
  kept.save_scene(scene)
  kept.catch_up()
  begin(scene)
}

pub fn try_again() {
  @game_number += 1
  @current = @current.again(@game_number)
}

pub action ask_to_start_over() {
  skip if running

  is_agreed = not has_building_to_lose()
    or await dialog.confirm(
      "Start this scene over?",
      detail: "Its walls, doors and orders will go back to how they began. Your stars and best times stay.",
      accept: "Yes, start over",
      is_destructive: true,
    )
  if is_agreed { start_over() }
}

// The kept layout counts as well as the one in play, since another tab may have built it.
fn has_building_to_lose() -> Bool {
  kept.catch_up()
  (original, stored) = (layout.own(@current.scene), kept.layout_of(@current.scene))
  @current.layout() != original or (stored != original and stored.fits(original.plan))
}

fn start_over() {
  kept.save_layout(@current.scene, layout.own(@current.scene))
  begin(@current.scene)
}

fn begin(scene: Scene) {
  @game_number += 1
  @current = Game.restore(scene, kept.layout_of(scene), @game_number)
  @changes = History()
}
