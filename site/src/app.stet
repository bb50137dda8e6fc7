// The page: the hall, with its controls above it and its readings at the side.
import icons { Icon }
import widgets/toasts
import widgets/tooltips
import ./page/gauges
import ./page/roster
import ./page/session
import ./page/stage
import ./page/wording

view Page() {
  <main class="dark">
    <div class="table">
      <div class="toolbar"><Clock/></div>
      <stage.Stage/>
    </div>
    <aside>
      <header>
        <h1>"The Demon's Doors"</h1>
        <p>
          "Keep the ice swan cold. Each demon sorts "<b class="hot">"fast"</b>" particles from "
          <b class="cold">"slow"</b>" ones until its tape is full, and wiping a tape costs "
          <b class="work">"work"</b>"."
        </p>
      </header>
      <gauges.Swan/>
      <gauges.Furnace/>
      <roster.Roster/>
      <gauges.Books/>
    </aside>
    <toasts.ToastList/>
    <tooltips.Tooltips/>
  </main>
}

view Clock() {
  <div class="clock">
    <time>{wording.time(session.current.ticks)}</time>
    <div class="segmented" role="group" aria-label="Time">
      <button
        aria-label="Pause"
        data-tip="Pause"
        aria-pressed={session.is_paused}
        on.click={session.toggle_pause()}
      >
        <Icon name={icons.pause}/>
      </button>
      <button
        aria-label="Hurry"
        data-tip="Hurry"
        aria-pressed={session.is_hurried}
        on.click={session.toggle_hurry()}
      >
        <Icon name={icons.fast_forward}/>
      </button>
    </div>
  </div>
}
