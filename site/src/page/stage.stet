// The canvas, and the labels that lie over it.
import browser
import gpu
import graphics
import shading { Vec2, vec2 }
import ../draw/motion { Motion }
import ../draw/picture
import ../play/geometry
import ./clicks
import ./cursor
import ./goal
import ./hand
import ./nameplates
import ./session
import ./wording

var screen: HTMLCanvasElement? = none
var has_gpu: Bool? = none

// A browser may take its GPU away, as after a long sleep, and then have none for a while.
task find_gpu {
  loop {
    @has_gpu = await gpu.start()
    if @has_gpu == true {
      await gpu.lost()
      @has_gpu = none
    }

    await sleep(2s)
  }
}

task animate {
  run while @has_gpu == true and @screen is some(canvas)
  restart on session.game_number

  var last_frame = await Window.next_frame(), moment = 1.0, moving = Motion()
  loop {
    now = await Window.next_frame()

    // A hidden tab gets no frames, so the gap is limited.
    seconds = min(now - last_frame, 250.0) / 1000.0
    last_frame = now
    moment = session.advance(moment, seconds)
    moving.follow(session.current.hall, session.current.hour(), F32(seconds))
    graphics.resize_to_display(canvas)
    picture.draw(canvas, session.current, moving, F32(moment), hand.preview())
  }
}

fn place_of(event: PointerEvent) -> Vec2 {
  geometry.from_canvas(
    vec2(F32(event.x / max(event.width, 1.0)), F32(event.y / max(event.height, 1.0)))
  )
}

fn press(event: PointerEvent) {
  if event.button != 0 or clicks.is_second(event) { return }
  cursor.hide()
  hand.press(:pointer(event.id), place_of(event))
}

fn release(event: PointerEvent) {
  clicks.overlook_release(event)
  hand.release(:pointer(event.id), place_of(event))
}

pub view Stage() {
  live readings = session.current.survey.readings()
  live plates = nameplates.of_plan(
    session.current.hall.plan,
    session.current.scene.swan,
    @readings.map(reading => reading.at),
  )

  <div class="stage">
    <div class="hall">
      <canvas
        role="application"
        tabindex="0"
        aria-label="A hall of fast red and slow blue particles, where demons guard an ice swan"
        on.mount={@screen = element}
        on.pointerdown={press(event)}
        on.pointermove={hand.move(:pointer(event.id), place_of(event))}
        on.pointerup={release(event)}
        on.pointercancel={hand.withdraw(:pointer(event.id))}
        on.pointerleave={hand.withdraw(:pointer(event.id))}
        on.keydown={cursor.key_down(event)}
        on.keyup={cursor.key_up(event)}
        on.blur={cursor.hide()}
      ></canvas>
      if cursor.place is some(at) { <Label at={at}><div class="cursor"></div></Label> }
      if @has_gpu == false {
        <p class="notice">"This page needs WebGPU."</p>
      } else {
        for reading in @readings {
          <Label at={geometry.center_of(reading.at)}>
            <span class="reading">{wording.room_temperature(reading.degrees)}</span>
          </Label>
        }
        for plate in @plates {
          <Label at={plate.anchor()}>
            <span class="name {plate.side.name}">{plate.name.title}</span>
          </Label>
        }
        <div class="notices">
          if session.announced is some(verdict) { <goal.Announcement verdict={verdict}/> }
          if session.current.is_over() { <Ending/> }
        </div>
      }
    </div>
  </div>
}

// The gas goes on after the swan has gone, so this leaves most of the hall in sight.
view Ending() {
  <div class="notice ending" role="status">
    <div>
      <p>"The swan lasted until {wording.time(session.current.lasted)}."</p>
      if session.current.verdict is none {
        <small>"It missed the banquet, and earns no star."</small>
      }
    </div>
    <button class="primary" on.click={session.try_again()}>"Carve another"</button>
  </div>
}

view Label(at: Vec2, children: view()) {
  place = geometry.to_canvas(at) * 100

  <div class="label" style.left="{F64(place.x)}%" style.top="{F64(place.y)}%">children()</div>
}
