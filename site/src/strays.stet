// If pressing a button makes it go away, the second half of a double click would land on whatever
// was under it. This stops that press before any other part of the page hears of it.
import browser

const double_click_time = 500ms

// `box` is where the button was when it was clicked.
data Click { button: Element, box: DOMRect }

var recent_click: Click? = none
var is_stray = false

// These listen on the window, so that they cover every button, and go before every handler.
pub fn listen() {
  window.on_pointerdown(event => hear_press(event), capture: true)
  window.on_mousedown(event => stop_if_stray(event), capture: true)
  window.on_click(event => hear_click(event), capture: true)
}

// A pinch goes by its first finger, so that it's heard whole or not at all.
fn hear_press(event: browser.PointerEvent) {
  if event.is_primary {
    @is_stray = @recent_click is some(click) and click.has_left(event)
  }

  stop_if_stray(event)
}

fn hear_click(event: MouseEvent) {
  // A key's click has no count.
  if event.detail == 0 { return }
  stop_if_stray(event)
  if not @is_stray and event.target_element?.closest("button") is some(button) {
    remember(Click { button, box: button.get_bounding_client_rect() })
  }
}

fn stop_if_stray(event: MouseEvent) {
  if not @is_stray { return }
  event.prevent_default()
  event.stop_immediate_propagation()
}

action remember(click: Click) {
  restart if running

  @recent_click = click
  await sleep(double_click_time)
  @recent_click = none
}

// Whether the button was at the place of a press, and isn't now. One that has come back, as
// "Carry him" does after Escape, is known by its id.
fn Click.has_left(self, press: MouseEvent) -> Bool {
  button = document.get_element_by_id(@button.id) else @button
  is_in(@box, press) and not is_in(button.get_bounding_client_rect(), press)
}

fn is_in(box: DOMRect, press: MouseEvent) -> Bool {
  box.left <= press.client_x <= box.right and box.top <= press.client_y <= box.bottom
}
