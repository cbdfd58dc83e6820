import test_tabs { css }
import ./testing/driving { on_canvas, paused_at, tap }
import ./testing/reading { stacks }

with test_tabs

test "a click outside the help only closes it, and a second one there is an ordinary tap" {
  set_time_limit(480s)
  tab = paused_at(5s)
  tab.click("Help")
  (canvas, dialog) = (tab.bounding_box(css("canvas")), tab.bounding_box(css("dialog")))
  (x, y) = on_canvas(tab, (35.5, 14.5))

  // A test can't point at the canvas while a dialog is open.
  tab.point_at(css("dialog"), canvas.x + x - dialog.x, canvas.y + y - dialog.y)
  tab.pointer_down()
  tab.pointer_up()
  expect tab.count(css("dialog")) == 0 and stacks(tab) == 5
  tap(tab, (35.5, 14.5))
  expect stacks(tab) == 6
}
