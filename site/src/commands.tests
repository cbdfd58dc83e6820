import test_tabs { css, wait }
import ./looking { open_page }

with test_tabs

test "the plus key zooms in after a tool has been chosen" {
  set_time_limit(480s)
  tab = open_page()
  wait(500ms)
  tab.click("Walls")
  tab.press("+")
  expect not tab.is_disabled("Zoom out")
}

test "the keys work whichever control has the focus" {
  set_time_limit(480s)
  tab = open_page()
  wait(500ms)
  for _ in 0..tab.count(css("button")) {
    tab.press("tab")
    tab.press("+")
    tab.press("2")
    expect not tab.is_disabled("Zoom out") and tab.attribute("Walls", "aria-pressed") == "true"
    tab.press("0")
    tab.press("1")
    expect tab.is_disabled("Zoom out") and tab.attribute("Hay", "aria-pressed") == "true"
  }
}

test "holding P pauses once" {
  tab = test_tabs.open_tab("/")
  tab.key_down("p")
  tab.key_repeat("p")
  expect tab.attribute("Pause", "aria-pressed") == "true"
}

test "holding any command's key leaves the panel as one press does" {
  key = each(commands).keys
  tab = test_tabs.open_tab("/")
  tab.key_down(key)
  once = tab.screen()
  tab.key_repeat(key)
  expect tab.screen() == once
}

fn press_each(tab: test_tabs.BrowserTab, keys: Str) {
  for key in keys.split(' ') { tab.press(key) }
}

// The pointer starts in the middle of the view, where the saffron stack is.
test "a stack can be moved with the keyboard alone" {
  set_time_limit(480s)
  tab = open_page()
  wait(1s)
  press_each(tab, "d a e d d d e")
  expect tab.texts(css(".outdated .name")) == ["Saffron"]
}
