// The page: it runs the game by the clock, and draws it on each frame.
import browser
import gpu
import graphics
import ./draw/motion { Motion }
import ./draw/picture
import ./play/game { Game, ticks_per_second }

var screen: HTMLCanvasElement? = none
var has_gpu: Bool? = none
var current = Game.new(:icehouse, 1)

// A browser may take its GPU away, as after a long sleep, and then have none for a while.
task find_gpu {
  loop {
    @has_gpu = await gpu.start()
    if @has_gpu == true {
      await gpu.lost()
      @has_gpu = none
    }

    await sleep(2s)
  }
}

task animate {
  run while @has_gpu == true and @screen is some(canvas)

  var last_frame = await Window.next_frame(), moment = 1.0, moving = Motion()
  loop {
    now = await Window.next_frame()

    // A hidden tab gets no frames, so the gap is limited.
    seconds = min(now - last_frame, 250.0) / 1000.0
    moment += seconds * F64(ticks_per_second)
    last_frame = now
    while moment > 1.0 {
      @current.tick()
      moment -= 1.0
    }

    moving.follow(@current.hall, F32(seconds))
    graphics.resize_to_display(canvas)
    picture.draw(canvas, @current, moving, F32(moment))
  }
}

view Page() {
  <main>
    <canvas
      role="img"
      aria-label="A hall of fast red and slow blue particles"
      on.mount={@screen = element}
    ></canvas>
    if @has_gpu == false { <p>"This page needs WebGPU."</p> }
  </main>
}
