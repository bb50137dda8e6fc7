// The page: the hall, with its controls above it and its readings at the side.
import widgets/dialog
import widgets/toasts
import widgets/tooltips
import ./page/clicks
import ./page/gauges
import ./page/goal
import ./page/hand
import ./page/help
import ./page/kept
import ./page/keys
import ./page/roster
import ./page/session
import ./page/stage
import ./page/toolbar
import ./play/game { Game }

// Watching, choosing a scene and carving another swan save no layout.
claim never uses kept.save_layout except [session.change_and_save, session.start_over]

// Every undo goes through the hand, which knows whether a stroke is being made.
claim never uses Game.return_to except [hand.undo]

// Nothing but a game's own verdict adds to the stars.
claim never uses kept.enter_verdict except [session.keep_stars]

// A scene starts over only if the player has agreed, or has nothing to lose.
claim before session.start_over() {
  dialog.confirm returned true or session.has_building_to_lose returned false
}

// No pointer presses the hall with the second half of a double click.
claim before hand.press(holder, _) { holder == :keyboard or clicks.is_second returned false }

view Page() {
  // Events bubble up to here from the whole page, for its shortcuts and its rule on double clicks.
  <main class="dark" on.keydown={keys.press(event)} on.pointerup={clicks.note_release(event)}>
    <div class="play-area">
      <div class="toolbar-and-stage">
        <div class="toolbar"><toolbar.Tools/><toolbar.Undo/><toolbar.Scenes/><toolbar.Clock/></div>
        <stage.Stage/>
      </div>
      <p class="hint">{hand.tool.hint}</p>
      <goal.Terms/>
    </div>
    <aside>
      <header>
        <div class="title"><h1>"The Demon's Doors"</h1><help.Help/></div>
        <p>
          "Keep the ice swan cold. Each demon sorts "<b class="hot">"fast"</b>" particles from "
          <b class="cold">"slow"</b>" ones until its tape is full, and wiping a tape costs "
          <b class="work">"work"</b>"."
        </p>
      </header>
      <gauges.Swan/>
      <gauges.Furnace/>
      <roster.Roster/>
      <gauges.Books/>
    </aside>
    <dialog.ConfirmDialog/>
    <toasts.ToastList/>
    <tooltips.Tooltips/>
  </main>
}
