// The whole picture of a game, from the floor up.
import browser
import graphics { Frame }
import ../play/game { Game }
import ../play/geometry
import ./colors
import ./gas
import ./walls

// `moment` is how much of the latest tick has been shown, from 0.0 to 1.0.
pub fn draw(canvas: HTMLCanvasElement, shown: Game, moment: F32) {
  frame = Frame.new(canvas)
  pixel_size = geometry.view.size.y / F32(frame.height)
  frame.render_to_screen(colors.night, (edit pass) => {
    pass.camera = geometry.view
    gas.draw(edit pass, shown.hall.particles, moment)
    walls.draw(edit pass, shown.hall.plan, pixel_size)
  })
}
