// The keyboard.
import extra/gestures
import widgets/shortcuts { Command, Listener }
import ./hand { Tool }
import ./play

pub type Action = choose(Tool)

pub const commands: List<Command<Action>> = [
  Command { id: :choose(:hay), label: "Move hay", keys: "1" },
  Command { id: :choose(:walls), label: "Change walls", keys: "2" },
]

var listener = Listener()

pub fn press_key(event: KeyEvent) {
  if @listener.press(event, commands) is some(action) {
    run(action)
  } else if gestures.key(event, play.viewport.width, play.viewport.height) is some(motion) {
    event.prevent_default()
    play.move_view(motion)
  }
}

fn run(action: Action) {
  match action {
    :choose(tool) => play.choose(tool)
  }
}
