// Helpers for the tests that open the page and look at the picture.
import test_tabs { BrowserTab, TestColor, css, open_blank_tab, wait }

// Drawing is slow on a test's GPU, so it's turned off between looks.
pub fn open_page() -> BrowserTab {
  tab = open_blank_tab()
  tab.add_gpu()
  tab.resize(1170, 590)
  tab.set_frame_rate(4)
  tab.visit("/")
  tab.set_gpu_drawing(false)
  tab
}

// Lets the page draw, so that `color_at` has a picture to look at.
pub fn draw(tab: BrowserTab) {
  tab.set_gpu_drawing(true)
  wait(500ms)
  tab.set_gpu_drawing(false)
}

// Where a place in the labyrinth is on the canvas, while all of it shows. The picture is 43.5 cells
// by 29.5, and is centered.
pub fn on_canvas(tab: BrowserTab, x: F64, y: F64) -> (F64, F64) {
  canvas = tab.bounding_box(css("canvas"))
  cell = min(canvas.width / 43.5, canvas.height / 29.5)
  (canvas.width / 2.0 + (x - 21.0) * cell, canvas.height / 2.0 + (y - 14.0) * cell)
}

pub fn color_at(tab: BrowserTab, x: F64, y: F64) -> TestColor {
  (across, down) = on_canvas(tab, x, y)
  tab.color_at(css("canvas"), across, down)
}

// The top of a wall is a pale gray.
pub fn is_stone(color: TestColor) -> Bool {
  lowest = min(color.r, min(color.g, color.b))
  lowest > 100 and max(color.r, max(color.g, color.b)) - lowest < 45
}
