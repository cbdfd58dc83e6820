// The keyboard.
import extra/gestures
import widgets/shortcuts { Command, Listener }
import ./hand { Tool }
import ./help
import ./play

pub type Action = choose(Tool) | pause | hurry | help

pub const commands: List<Command<Action>> = [
  Command { id: :choose(:hay), label: "Move hay", keys: "1" },
  Command { id: :choose(:walls), label: "Change walls", keys: "2" },
  Command { id: :choose(:ask), label: "Ask the way", keys: "3" },
  Command { id: :pause, label: "Pause", keys: "p" },
  Command { id: :hurry, label: "Hurry", keys: "f" },
  Command { id: :help, label: "Help", keys: "?" },
]

var listener = Listener()

pub fn press_key(event: KeyEvent) {
  if @listener.press(event, commands) is some(action) {
    run(action)
  } else if gestures.key(event, play.viewport.width, play.viewport.height) is some(motion) {
    event.prevent_default()
    play.move_view(motion)
  }
}

fn run(action: Action) {
  match action {
    :choose(tool) => play.choose(tool)
    :pause => play.toggle_pause()
    :hurry => play.toggle_hurry()
    :help => help.open()
  }
}
