// The keyboard.
import extra/gestures
import widgets/shortcuts { Command, Listener }
import ./camera
import ./hand/hand { Tool }
import ./help
import ./pace
import ./play
import ./rules/grid { Heading }

pub type Action = choose(Tool) | point(Heading) | use_tool | carry | pause | hurry | help

pub const commands: List<Command<Action>> = [
  Command { id: :choose(:hay), label: "Move hay", keys: "1" },
  Command { id: :choose(:walls), label: "Change walls", keys: "2" },
  Command { id: :choose(:ask), label: "Ask the way", keys: "3" },
  Command { id: :choose(:signs), label: "Plant signposts", keys: "4" },
  Command { id: :point(:north), label: "Point up", keys: "w" },
  Command { id: :point(:west), label: "Point left", keys: "a" },
  Command { id: :point(:south), label: "Point down", keys: "s" },
  Command { id: :point(:east), label: "Point right", keys: "d" },
  Command { id: :use_tool, label: "Tap, pick up or set down", keys: "e" },
  Command { id: :carry, label: "Carry him", keys: "c" },
  Command { id: :pause, label: "Pause", keys: "p" },
  Command { id: :hurry, label: "Hurry", keys: "f" },
  Command { id: :help, label: "Help", keys: "?" },
]

var listener = Listener()

pub fn press_key(event: KeyEvent) {
  // A dialog only keeps the keys to itself while it has the focus.
  if play.offer_new_labyrinth.running { return }
  if @listener.press(event, commands) is some(action) {
    if action is :point(_) or not event.repeat { run(action) }
  } else if event.key == "Escape" {
    play.call_off()
  } else if motion_for(event) is some(motion) {
    event.prevent_default()
    camera.move_view(motion)
  }
}

// No control on the page has a use for these keys, so they move the view wherever the focus is.
fn motion_for(event: KeyEvent) -> gestures.Motion? {
  gestures.key(
    KeyEvent { ..event, target_is_self: true },
    camera.viewport.width,
    camera.viewport.height,
  )
}

fn run(action: Action) {
  match action {
    :choose(tool) => play.choose(tool)
    :point(heading) => play.nudge(heading)
    :use_tool => play.use_tool()
    :carry => play.prepare_to_carry()
    :pause => play.toggle_pause()
    :hurry => pace.toggle_hurry()
    :help => help.open()
  }
}
