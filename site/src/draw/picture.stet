// The whole picture of a game, from the floor up.
import browser
import graphics { Frame }
import ../play/game { Game }
import ../play/geometry
import ./colors
import ./demons
import ./doors
import ./film
import ./floor
import ./gas
import ./motion { Motion }
import ./swan
import ./walls

// `moment` is how much of the latest tick has been shown, from 0.0 to 1.0.
pub fn draw(canvas: HTMLCanvasElement, shown: Game, moving: Motion, moment: F32) {
  var frame = Frame.new(canvas)
  pixel_size = geometry.view.size.y / F32(frame.height)
  scene = frame.render_to_texture(frame.width, frame.height, colors.night.opaque(), (edit pass) => {
    pass.camera = geometry.view
    floor.draw(edit pass, shown.hall.plan, shown.survey, pixel_size)
    doors.draw_mats(edit pass, shown.hall.plan, pixel_size)
    gas.draw(edit pass, shown.hall.particles, moment)
    swan.draw(
      edit pass,
      geometry.center_of(shown.scene.swan),
      shown.hall.fixtures.ice,
      moving.seconds,
      pixel_size,
    )
    walls.draw(edit pass, shown.hall.plan, pixel_size)
    doors.draw(edit pass, shown.hall, moving, pixel_size)
    demons.draw(edit pass, shown.hall, moving, pixel_size)
  })

  film.develop(frame, scene)
}
