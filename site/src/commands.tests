import test_tabs { css, wait }
import ./looking { open_page }

with test_tabs

test "the plus key zooms in after a tool has been chosen" {
  set_time_limit(480s)
  tab = open_page()
  wait(500ms)
  tab.click("Walls")
  tab.press("+")
  expect not tab.is_disabled("Zoom out")
}

test "the keys work whichever control has the focus" {
  set_time_limit(480s)
  tab = open_page()
  wait(500ms)
  for _ in 0..tab.count(css("button")) {
    tab.press("tab")
    tab.press("+")
    tab.press("2")
    expect not tab.is_disabled("Zoom out") and tab.attribute("Walls", "aria-pressed") == "true"
    tab.press("0")
    tab.press("1")
    expect tab.is_disabled("Zoom out") and tab.attribute("Hay", "aria-pressed") == "true"
  }
}

test "holding P pauses once" {
  tab = test_tabs.open_tab("/")
  tab.key_down("p")
  tab.key_repeat("p")
  expect tab.attribute("Pause", "aria-pressed") == "true"
}

test "holding any command's key leaves the panel as one press does" {
  key = each(commands).keys
  tab = test_tabs.open_tab("/")
  tab.key_down(key)
  once = tab.screen()
  tab.key_repeat(key)
  expect tab.screen() == once
}
