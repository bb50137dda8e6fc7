// A dialog that explains the game.
import icons { Icon }
import widgets/dialog
import ../play/banquet
import ../play/history { most_changes }
import ../rules/demon { tape_length }
import ./keys
import ./wording

var is_open = false

pub fn open() { @is_open = true }

pub view Help() {
  <button class="ghost icon" aria-label="How it works" data-tip="How it works" on.click={open()}>
    <Icon name={icons.circle_question_mark}/>
  </button>
  if @is_open {
    <dialog.Dialog class="help" aria-label="Help" on.close={@is_open = false}>
      // A dialog scrolls to its focus, which would otherwise be the button at the end.
      <h2 tabindex="-1" autofocus>"How it works"</h2>
      <Explanation/>
      <p>
        "To play without a pointer, tab to the hall. The arrow keys move the tool, and it's "
        "pressed for as long as you hold Space."
      </p>
      <keys.Sheet/>
      <footer>
        <button class="primary" on.click={@is_open = false}>"Back to the hall"</button>
      </footer>
    </dialog.Dialog>
  }
}

view Explanation() {
  <p>
    "In 1867 James Clerk Maxwell imagined a doorkeeper who lets only fast molecules into a room, "
    "and so makes it hot for nothing. The catch took a century to find: the demon has to remember "
    "what it saw, and forgetting costs work."
  </p>
  <p>
    <b class="cold">"The swan"</b>" warms in daylight, and melts at 0°. No wall keeps the sun off, "
    "so only slow particles can cool it. Each day is hotter than the last."
  </p>
  <p>
    <b class="keeper">"A demon"</b>
    " uses one of its {tape_length} squares for each particle that it "
    "judges. The square is bright if the particle passed. When the tape is full the demon sleeps, "
    "and its door hangs open."
  </p>
  <p>
    <b class="work">"The furnace"</b>" is wound slowly from outside. It spends one unit of work to "
    "wipe a square, and that work becomes heat. Slow particles have to carry the heat away, to the "
    "windows, or it leaves no room for more work."
  </p>
  <p>
    <b class="work">"The banquet"</b>" is on {wording.time(banquet.due)}, and the game is judged "
    "just then. A standing swan earns one star, and two if {banquet.swan_wanted(:icehouse)}% of it "
    "is left, or {banquet.swan_wanted(:divided)}% in Maxwell's box. It earns three if, besides, at "
    "most {banquet.work_allowed.with_commas()} work has gone on wipes, by hand or by the furnace. "
    "The list of scenes shows the most that you've earned in each."
  </p>
  <p>
    <b class="keeper">"Hours"</b>" save work. A demon can work always, never, or daily from one "
    "hour until another, even past midnight. At other times its door is bolted, which costs "
    "nothing. Particles bounce off it as off a wall, and it uses no squares."
  </p>
  <p>
    <b class="keeper">"An account"</b>" under each tape shows what that door has cost and done in "
    "this game: the squares used, and the heat out. That's the fast particles that left by it, "
    "less those that came in, so a door that hangs open can fall below zero."
  </p>
  <p>
    <b class="cold">"Undo"</b>" takes back your last stroke, turn or order, for up to "
    "{most_changes} changes. It doesn't turn the clock back."
  </p>
}
