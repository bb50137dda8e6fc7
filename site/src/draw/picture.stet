// The whole picture of a game, from the floor up.
import browser
import graphics { Frame, RenderPass }
import ../play/game { Game }
import ../play/geometry
import ../play/sky { Sky }
import ./colors
import ./demons
import ./doors
import ./film
import ./floor
import ./gas
import ./hearth
import ./light
import ./motion { Motion }
import ./sketch { Sketch }
import ./sparks
import ./swan
import ./walls
import ./windows

// `moment` is how much of the latest tick has been shown, from 0.0 to 1.0.
pub fn draw(canvas: HTMLCanvasElement, shown: Game, moving: Motion, moment: F32, preview: Sketch?) {
  var frame = Frame.new(canvas)
  pixel_size = geometry.view.size.y / F32(frame.height)
  scene = frame.render_to_texture(frame.width, frame.height, colors.night.opaque(), (edit pass) => {
    pass.camera = geometry.view
    draw_hall(edit pass, shown, moving, moment, pixel_size)
    if preview is some(marks) { sketch.draw(edit pass, marks, pixel_size) }
  })

  film.develop(frame, scene)
}

fn draw_hall(edit pass: RenderPass, shown: Game, moving: Motion, moment: F32, pixel_size: F32) {
  (plan, fixtures) = (shown.hall.plan, shown.hall.fixtures)
  (swan_at, furnace_at) =
    (geometry.center_of(shown.scene.swan), geometry.center_of(shown.scene.furnace))
  outside = Sky.at(shown.ticks, moment)
  floor.draw(edit pass, plan, shown.survey, pixel_size)
  light.draw_sun(edit pass, outside)
  windows.draw(edit pass, plan, light.of_sky(outside), pixel_size)
  doors.draw_mats(edit pass, plan, pixel_size)
  gas.draw(edit pass, shown.hall.particles, moment)
  swan.draw(edit pass, swan_at, fixtures.ice, moving.seconds, pixel_size)
  hearth.draw(edit pass, furnace_at, fixtures.furnace, moving.seconds, pixel_size)
  walls.draw(edit pass, plan, pixel_size)
  doors.draw(edit pass, shown.hall, shown.hour(), moving, pixel_size)
  gas.draw_streaks(edit pass, sparks.in_flight(plan, moving, furnace_at))
  demons.draw(edit pass, shown.hall, shown.hour(), moving, pixel_size)
  if shown.candle is some(at) { light.draw_candle(edit pass, at, moving.seconds) }
}
