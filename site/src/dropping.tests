// Ends drags off the picture, and looks for what they changed.
import test_tabs { BrowserTab, css, role, wait }
import ./looking { drag, draw, is_straw, on_canvas, paused_at, row_of, would_ask_first }

with test_tabs

// Where a place in the labyrinth is on the canvas, after zooming in twice from the whole view.
fn close_up(tab: BrowserTab, x: F64, y: F64) -> (F64, F64) {
  on_canvas(tab, 21.0 + (x - 21.0) * 4.0, 14.0 + (y - 14.0) * 4.0)
}

fn zoomed_in_twice(width: Int, height: Int) -> BrowserTab {
  tab = paused_at(5s)
  tab.resize(width, height)
  wait(500ms)
  for _ in 0..2 { tab.click(role(:button, "Zoom in")) }
  tab
}

fn drag_onto(tab: BrowserTab, from: (F64, F64), target: Str) {
  tab.point_at(css("canvas"), from.0, from.1)
  tab.pointer_down()
  box = tab.bounding_box(target)
  tab.point_at(target, box.width / 2.0, box.height / 2.0)
  tab.pointer_up()
}

test "a stack that's dropped on the panel stays where it was" {
  set_time_limit(720s)
  (width, height) = each((1170, 590), (390, 780))
  tab = zoomed_in_twice(width, height)
  drag_onto(tab, close_up(tab, 21.5, 14.5), css("h1"))
  expect row_of(tab, "Saffron") == "Saffron 215 suppers left 337" and not tab.is_visible("Lime")

  (x, y) = close_up(tab, 18.5, 12.5)
  tab.point_at(css("canvas"), x, y)
  draw(tab)
  (stack_x, stack_y) = close_up(tab, 21.4, 14.55)
  expect is_straw(tab.color_at(css("canvas"), stack_x, stack_y))
  expect not is_straw(tab.color_at(css("canvas"), x, y - 8.0)) and not would_ask_first(tab)
}

test "a stack that's dropped in the picture still moves" {
  set_time_limit(720s)
  tab = paused_at(5s)
  drag(tab, (21.5, 14.5), (14.5, 3.5))
  expect row_of(tab, "Lime") == "Lime 215 suppers left 0"
}
