// The page: the labyrinth on a canvas.
import extra/gestures
import ./play
import ./stage { Stage }

fn press_key(event: KeyEvent) {
  motion = gestures.key(event, play.viewport.width, play.viewport.height) else return
  event.prevent_default()
  play.move_view(motion)
}

view Page() {
  <main on.keydown={press_key(event)}><Stage/></main>
}
