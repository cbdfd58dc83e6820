// The canvas, and what the pointer does on it.
import browser
import extra/gestures { Pointers }
import extra/zoomable/buttons
import ./play

var pointers = Pointers.new()

fn press(event: PointerEvent) { @pointers.press(event) }

fn move(event: PointerEvent) {
  if @pointers.move(event) is some(motion) { play.move_view(motion) }
}

fn lift(event: PointerEvent) { @pointers.lift(event) }

fn cancel(event: PointerEvent) { @pointers.cancel(event) }

pub view Stage() {
  live can_zoom_in = play.viewport.can_zoom_in()
  live can_zoom_out = play.viewport.can_zoom_out()

  <div class="stage">
    <canvas
      role="img"
      aria-label="A labyrinth full of minotaurs, each dressed in the color of the rumor that he believes."
      on.mount={play.draw_on(element)}
      on.pointerdown={press(event)}
      on.pointermove={move(event)}
      on.pointerup={lift(event)}
      on.pointercancel={cancel(event)}
      on.wheel.prevent={play.move_view(gestures.wheel(event, always_zooms: true))}
    ></canvas>
    if play.has_gpu == false {
      <p class="notice">"This page needs WebGPU."</p>
    } else {
      <buttons.Buttons can_zoom_in={@can_zoom_in} can_zoom_out={@can_zoom_out} on.zoom={play.zoom_by(value)}/>
    }
  </div>
}
