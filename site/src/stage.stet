// The canvas, and what the pointer does on it.
import browser
import shading { Vec2 }
import extra/gestures { Pointers }
import extra/zoomable/buttons
import ./camera
import ./frames
import ./play

var pointers = Pointers.new()

fn place_of(event: PointerEvent) -> Vec2 { camera.viewport.place_at(event.x, event.y) }

// The canvas goes on hearing a drag that has left it, or that's over something in front of it.
fn place_in_sight(event: PointerEvent) -> Vec2? {
  under = try document.element_from_point(event.client_x, event.client_y)
  if under.matches("canvas") { place_of(event) } else { none }
}

// Only one finger or the main button uses the tool. Anything else moves the view.
fn press(event: PointerEvent) {
  @pointers.press(event)
  if @pointers.count() == 1 and event.button == 0 {
    play.press(place_of(event))
  } else {
    play.let_go()
  }
}

fn move(event: PointerEvent) {
  if @pointers.count() == 0 { play.hover(place_of(event)) }
  motion = @pointers.move(event) else return
  if play.hand.grip is :nothing { camera.move_view(motion) } else { play.drag(place_of(event)) }
}

fn release(event: PointerEvent) {
  // The press was a stray, or began on something else.
  if @pointers.count() == 0 { return }
  is_tap = @pointers.lift(event) and event.button == 0
  place = place_in_sight(event)
  match place {
    some(at) => if is_tap { play.tap(at) } else { play.release(at) }
    none => play.let_go()
  }

  // A finger doesn't hover, so it mustn't leave a hint behind.
  play.hover(if event.touch { none } else { place })
}

fn cancel(event: PointerEvent) {
  @pointers.cancel(event)
  play.let_go()
  play.hover(none)
}

pub view Stage() {
  live tool = play.hand.tool
  live is_about_to_carry = play.hand.is_about_to_carry()
  live can_zoom_in = camera.viewport.can_zoom_in()
  live can_zoom_out = camera.viewport.can_zoom_out()

  <div class="stage">
    <canvas
      class="tool-{@tool.name}"
      class.about-to-carry={@is_about_to_carry}
      role="img"
      aria-label="A labyrinth full of minotaurs, each dressed in the color of the rumor that he believes."
      on.mount={frames.draw_on(element)}
      on.pointerdown={press(event)}
      on.pointermove={move(event)}
      on.pointerup={release(event)}
      // An answer may come back under a finger as it lifts, and would get the click that follows.
      on.touchend={event.prevent_default()}
      on.pointercancel={cancel(event)}
      on.pointerleave={play.hover(none)}
      on.wheel.prevent={camera.move_view(gestures.wheel(event, always_zooms: true))}
    ></canvas>
    if frames.has_gpu == false {
      <p class="notice">"This page needs WebGPU."</p>
    } else {
      <buttons.Buttons
        can_zoom_in={@can_zoom_in}
        can_zoom_out={@can_zoom_out}
        on.zoom={camera.zoom_by(value)}
      />
    }
  </div>
}
