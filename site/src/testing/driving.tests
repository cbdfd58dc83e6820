// Opens the page, and does what a player would.
import test_tabs { BrowserTab, css, in_row, open_blank_tab, role, wait }
import ../life/world { World }
import ../scene/figures
import ./places { Place, as_place }

// Drawing is slow on a test's GPU, so it's turned off between looks.
pub fn open_page(has_touch: Bool = false, width: Int = 1170, height: Int = 590) -> BrowserTab {
  tab = open_blank_tab()
  tab.add_gpu()
  if has_touch { tab.add_touch_screen() }
  tab.resize(width, height)
  tab.set_frame_rate(4)
  tab.set_gpu_drawing(false)
  tab.visit("/")
  tab
}

// Hurrying gets there in a quarter of the frames.
pub fn paused_at(time: Duration, has_touch: Bool = false) -> BrowserTab {
  tab = open_page(has_touch)
  tab.click("Hurry")
  wait(time / 4)
  tab.click("Pause")
  tab
}

pub fn go_on_for(tab: BrowserTab, time: Duration) {
  tab.click("Pause")
  wait(time)
  tab.click("Pause")
}

// Where a place in the labyrinth is on the canvas, while all of it shows. The picture is 43.5 cells
// by 29.5, and is centered.
pub fn on_canvas(tab: BrowserTab, place: Place) -> (F64, F64) {
  (x, y) = place
  canvas = tab.bounding_box(css("canvas"))
  cell = min(canvas.width / 43.5, canvas.height / 29.5)
  (canvas.width / 2.0 + (x - 21.0) * cell, canvas.height / 2.0 + (y - 14.0) * cell)
}

pub fn point_at(tab: BrowserTab, place: Place) {
  (across, down) = on_canvas(tab, place)
  tab.point_at(css("canvas"), across, down)
}

pub fn drag(tab: BrowserTab, from: Place, to: Place) {
  point_at(tab, from)
  tab.pointer_down()
  point_at(tab, to)
  tab.pointer_up()
}

pub fn tap(tab: BrowserTab, place: Place) { drag(tab, place, place) }

// Asks a minotaur while the world is paused.
pub fn ask(tab: BrowserTab, world: World, who: Size) {
  tab.click("Ask")
  tap(tab, as_place(figures.chest_of(world, who, 0)))
}

pub fn press_each(tab: BrowserTab, keys: Str) {
  for key in keys.split(' ') { tab.press(key) }
}

// Presses a rumor in the list.
pub fn pick_out(tab: BrowserTab, name: Str) { tab.click(in_row(name, css("button"))) }

pub type Outcome = asked_first | started_over

pub fn press_new_labyrinth(tab: BrowserTab) -> Outcome {
  tab.click(role(:button, "New labyrinth"))
  if tab.is_visible("Keep this one") { :asked_first } else { :started_over }
}
