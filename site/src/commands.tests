import test_tabs { css, wait }
import ./looking { open_page }

with test_tabs

test "the plus key zooms in after a tool has been chosen" {
  set_time_limit(480s)
  tab = open_page()
  wait(500ms)
  tab.click("Walls")
  tab.press("+")
  expect not tab.is_disabled("Zoom out")
}
