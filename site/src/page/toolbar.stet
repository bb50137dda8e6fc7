// The tools and the clock, above the hall.
import icons { Icon }
import ../play/scene { Scene }
import ./hand { Tool }
import ./kept
import ./session
import ./wording

table icon_of(tool: Tool) -> icons.Drawing {
  :room   => icons.hexagon
  :wall   => icons.slash
  :door   => icons.door_open
  :erase  => icons.eraser
  :candle => icons.flame
}

pub view Tools() {
  <div class="segmented" role="group" aria-label="Tools">
    for tool in Tool.all {
      <button aria-pressed={hand.tool == tool} on.click={hand.choose(tool)}>
        <Icon name={icon_of(tool)}/>{tool.title}
      </button>
    }
  </div>
}

// It shows its word, so that it isn't taken for the arrow that starts over.
pub view Undo() {
  <button
    data-tip="Take back the last change"
    disabled={not session.can_undo}
    on.click={hand.undo()}
    // A browser clicks a button again and again while Enter is held.
    on.keydown={if event.repeat and event.key == "Enter" { event.prevent_default() }}
  >
    <Icon name={icons.undo_2}/>"Undo"
  </button>
}

pub view Scenes() {
  <div class="scenes">
    <select aria-label="Scene" value={session.current.scene} on.change={session.choose(value)}>
      for scene in Scene.all {
        <option value={scene.name}>{wording.scene(scene, kept.stars_of(scene))}</option>
      }
    </select>
    <button
      class="ghost icon"
      aria-label="Start over"
      data-tip="Start this scene over"
      on.click={session.ask_to_start_over()}
    >
      <Icon name={icons.rotate_ccw}/>
    </button>
  </div>
}

pub view Clock() {
  <div class="clock">
    <time>{wording.time(session.current.ticks)}</time>
    <div class="segmented" role="group" aria-label="Time">
      <button
        aria-label="Pause"
        data-tip="Pause"
        aria-pressed={session.is_paused}
        on.click={session.toggle_pause()}
      >
        <Icon name={icons.pause}/>
      </button>
      <button
        aria-label="Hurry"
        data-tip="Hurry"
        aria-pressed={session.is_hurried}
        on.click={session.toggle_hurry()}
      >
        <Icon name={icons.fast_forward}/>
      </button>
    </div>
  </div>
}
