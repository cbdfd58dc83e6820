// Presses buttons twice, and looks for what the second press did.
import test_tabs { BrowserTab, css, role, wait }
import ./looking { ask, named, paused_at, row_of, tap, world_after, would_ask_first }

with test_tabs

// These places are in pixels from the window's top left corner.
fn click_at(tab: BrowserTab, x: F64, y: F64) {
  tab.point_at(css("html"), x, y)
  tab.pointer_down()
  tab.pointer_up()
}

fn stacks(tab: BrowserTab) -> Int { tab.count(css(".rumor:not(.outdated)")) }

fn with_basias_asked() -> BrowserTab {
  tab = paused_at(5s)
  ask(tab, world_after(5s), named("Basias the Earnest"))
  expect tab.texts(css(".answer h2")) == ["Basias the Earnest"]
  tab
}

test "a double click on Carry him only asks for a cell" {
  set_time_limit(720s)
  tab = with_basias_asked()
  answer = tab.texts(css(".answer"))
  tab.double_click(role(:button, "Carry him"))
  expect tab.is_visible("Choose a cell for Basias the Earnest.")
  expect row_of(tab, "Saffron") == "Saffron 215 suppers left 337"

  tab.press("escape")
  expect tab.texts(css(".answer")) == answer and tab.has_text(css("blockquote"), "Saffron pennant")
  expect not would_ask_first(tab)
}

test "a second later, a click where Carry him was sets him down there" {
  set_time_limit(720s)
  tab = with_basias_asked()
  button = tab.bounding_box(role(:button, "Carry him"))
  tab.click(role(:button, "Carry him"))
  wait(1s)
  click_at(tab, button.x + button.width / 2.0, button.y + button.height / 2.0)
  expect row_of(tab, "Saffron") == "Saffron 215 suppers left 336"
  expect tab.has_text(css("blockquote"), "I've no idea")
}

test "a double click on either answer to New labyrinth adds no stack" {
  set_time_limit(720s)
  tab = paused_at(5s)
  tap(tab, (3.5, 2.5))
  expect would_ask_first(tab)
  tab.double_click("Keep this one")
  expect stacks(tab) == 6 and would_ask_first(tab)
  tab.double_click("Start a new one")
  expect stacks(tab) == 5 and not would_ask_first(tab)
}
