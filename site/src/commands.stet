// The keyboard.
import extra/gestures
import widgets/shortcuts { Command, Listener }
import ./hand { Tool }
import ./help
import ./play

pub type Action = choose(Tool) | pause | hurry | help

pub const commands: List<Command<Action>> = [
  Command { id: :choose(:hay), label: "Move hay", keys: "1" },
  Command { id: :choose(:walls), label: "Change walls", keys: "2" },
  Command { id: :choose(:ask), label: "Ask the way", keys: "3" },
  Command { id: :pause, label: "Pause", keys: "p" },
  Command { id: :hurry, label: "Hurry", keys: "f" },
  Command { id: :help, label: "Help", keys: "?" },
]

var listener = Listener()

pub fn press_key(event: KeyEvent) {
  if @listener.press(event, commands) is some(action) {
    if not event.repeat { run(action) }
  } else if motion_for(event) is some(motion) {
    event.prevent_default()
    play.move_view(motion)
  }
}

// No control on the page has a use for these keys, so they move the view wherever the focus is.
fn motion_for(event: KeyEvent) -> gestures.Motion? {
  gestures.key(
    KeyEvent { ..event, target_is_self: true },
    play.viewport.width,
    play.viewport.height,
  )
}

fn run(action: Action) {
  match action {
    :choose(tool) => play.choose(tool)
    :pause => play.toggle_pause()
    :hurry => play.toggle_hurry()
    :help => help.open()
  }
}
