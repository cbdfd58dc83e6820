import test_tabs { css, open_tab }
import ./testing/driving { on_canvas, paused_at, tap }
import ./testing/reading { stacks }

with test_tabs

test "the help opens from the keyboard, and lists the keys" {
  tab = open_tab("/")
  tab.press("?")
  expect tab.has_text(css("dialog"), "in up to 26 steps")
    and tab.has_text(css("dialog"), "Change walls")
  for words in ["Plant up to 3 with Signs", "turned back", "last 60 seconds", "Plant signposts"] {
    expect tab.has_text(css("dialog"), words)
  }

  for words in ["press “Carry him”", "forgets his story", "Escape", "slate"] {
    expect tab.has_text(css("dialog"), words)
  }

  expect tab.is_focused(css("dialog h2"))
  tab.click("Close")
  expect tab.count(css("dialog")) == 0
}

test "a click outside the help only closes it, and a second one there is an ordinary tap" {
  set_time_limit(480s)
  tab = paused_at(5s)
  tab.click("Help")
  (canvas, dialog) = (tab.bounding_box(css("canvas")), tab.bounding_box(css("dialog")))
  (x, y) = on_canvas(tab, (35.5, 14.5))

  // A test can't point at the canvas while a dialog is open.
  tab.point_at(css("dialog"), canvas.x + x - dialog.x, canvas.y + y - dialog.y)
  tab.pointer_down()
  tab.pointer_up()
  expect tab.count(css("dialog")) == 0 and stacks(tab) == 5
  tap(tab, (35.5, 14.5))
  expect stacks(tab) == 6
}
