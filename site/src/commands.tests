import test_tabs { BrowserTab, css, open_tab, wait }
import ./testing/driving { drag, open_page, point_at, press_each, tap }
import ./testing/looking { color_at, draw, is_stone }

with test_tabs

test "the plus key zooms in after a tool has been chosen" {
  set_time_limit(480s)
  tab = open_page()
  wait(500ms)
  tab.click("Walls")
  tab.press("+")
  expect not tab.is_disabled("Zoom out")
}

test "the keys work whichever control has the focus" {
  set_time_limit(480s)
  tab = open_page()
  wait(500ms)
  for _ in 0..tab.count(css("button")) {
    tab.press("tab")
    tab.press("+")
    tab.press("2")
    expect not tab.is_disabled("Zoom out") and tab.attribute("Walls", "aria-pressed") == "true"
    tab.press("0")
    tab.press("1")
    expect tab.is_disabled("Zoom out") and tab.attribute("Hay", "aria-pressed") == "true"
  }
}

test "holding P pauses once" {
  tab = open_tab("/")
  tab.key_down("p")
  tab.key_repeat("p")
  expect tab.attribute("Pause", "aria-pressed") == "true"
}

test "holding any command's key leaves the panel as one press does" {
  key = each(commands).keys
  tab = open_tab("/")
  tab.key_down(key)
  once = tab.screen()
  tab.key_repeat(key)
  expect tab.screen() == once
}

// The pointer starts in the middle of the view, where the saffron stack is.
test "a stack can be moved with the keyboard alone" {
  set_time_limit(480s)
  tab = open_page()
  wait(1s)
  press_each(tab, "d a e d d d e")
  expect tab.texts(css(".outdated .name")) == ["Saffron"]
}

// The panel, and whether the wall at (24, 14.5) can be seen, after a tool has been used.
fn outcome(tool: Tool, use_it: fn(BrowserTab)) -> (Text, Bool) {
  tab = open_page()
  wait(500ms)
  press_each(tab, "p {Int(tool) + 1}")
  use_it(tab)
  point_at(tab, (40.5, 1.5))
  draw(tab)
  seen = (tab.screen(), is_stone(color_at(tab, (24.0, 14.5))))
  tab.close()
  seen
}

test "each tool does the same from the keyboard as with the mouse" {
  set_time_limit(720s)
  tool = each(Tool.all)
  by_mouse = outcome(tool, tab => match tool {
    :hay => {
      drag(tab, (21.5, 14.5), (21.5, 12.5))
      tap(tab, (19.5, 13.5))
    }
    :walls => tap(tab, (24.0, 14.5))
    :ask => tap(tab, (21.5, 15.5))
    :signs => tap(tab, (24.5, 14.5))
  })

  by_keys = outcome(tool, tab => press_each(tab, match tool {
    :hay => "d a e w w e a a s e"
    :walls => "d d d d d e"
    :ask => "s s e"
    :signs => "d d d e"
  }))

  expect by_keys == by_mouse and by_keys != outcome(tool, _ => {})
}

test "a stack that's being held isn't taken into a new labyrinth" {
  set_time_limit(480s)
  tab = open_page()
  wait(500ms)
  press_each(tab, "e e d d d")
  tab.click("New labyrinth")
  tab.press("e")
  expect tab.texts(css(".rumor .name")) == ["Saffron", "Lapis", "Poppy", "Mint", "Orchid", "Lime"]
}
