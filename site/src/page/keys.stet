// The keyboard's shortcuts, for the whole page. The keys that work the hall are in cursor.stet.
import widgets/shortcuts { Command }
import ./hand { Tool }
import ./help
import ./session

type Action = choose(Tool) | undo | pause | hurry | explain

var listener = shortcuts.Listener()

live commands = Tool.all.map(tool => Command {
  id: Action.choose(tool),
  label: tool.title,
  keys: "{Int(tool) + 1}",
})
  + [
    Command { id: Action.undo, label: "Undo", keys: "mod+z" },
    Command { id: Action.pause, label: "Pause", keys: "p" },
    Command { id: Action.hurry, label: "Hurry", keys: "h" },
    Command { id: Action.explain, label: "How it works", keys: "?" },
  ]

pub fn press(event: KeyEvent) {
  // The listener would leave a select its letters, as a text field's. This page has no real one.
  pressed = @listener.press(KeyEvent { ..event, in_text_field: false }, @commands) else return
  if event.repeat { return }
  match pressed {
    :choose(tool) => hand.choose(tool)
    :undo => hand.undo()
    :pause => session.toggle_pause()
    :hurry => session.toggle_hurry()
    :explain => help.open()
  }
}

// The list of them that the help shows.
pub view Sheet() {
  <shortcuts.Sheet commands={@commands}/>
}
