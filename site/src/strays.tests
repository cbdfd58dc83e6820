// Presses buttons twice, and looks for what the second press did.
import test_tabs { BrowserTab, css, role, wait }
import ./testing/driving { ask, open_page, paused_at, press_each, press_new_labyrinth, tap }
import ./testing/reading { row_of, stacks }
import ./testing/twin { named, world_after }

with test_tabs

type Pointer = mouse | finger

// The place is in pixels from the window's top left corner.
fn Pointer.press(self, tab: BrowserTab, x: F64, y: F64) {
  target = if tab.count(css("dialog")) > 0 { css("dialog") } else { css("html") }
  box = tab.bounding_box(target)
  if self == :mouse {
    tab.point_at(target, x - box.x, y - box.y)
    tab.pointer_down()
    tab.pointer_up()
  } else {
    tab.finger_down(target, x - box.x, y - box.y)
    tab.finger_up()
  }
}

fn with_basias_asked() -> BrowserTab {
  tab = paused_at(5s)
  ask(tab, world_after(5s), named("Basias the Earnest"))
  expect tab.texts(css(".answer h2")) == ["Basias the Earnest"]
  tab
}

test "a double click on Carry him only asks for a cell" {
  set_time_limit(720s)
  tab = with_basias_asked()
  answer = tab.texts(css(".answer"))
  tab.double_click(role(:button, "Carry him"))
  expect tab.is_visible("Choose a cell for Basias the Earnest.")
  expect row_of(tab, "Saffron") == "Saffron 215 suppers left 337"

  tab.press("escape")
  expect tab.texts(css(".answer")) == answer and tab.has_text(css("blockquote"), "Saffron pennant")
  expect press_new_labyrinth(tab) == :started_over
}

test "a second later, a click where Carry him was sets him down there" {
  set_time_limit(720s)
  tab = with_basias_asked()
  button = tab.bounding_box(role(:button, "Carry him"))
  tab.click(role(:button, "Carry him"))
  wait(1s)
  Pointer.mouse.press(tab, button.x + button.width / 2.0, button.y + button.height / 2.0)
  expect row_of(tab, "Saffron") == "Saffron 215 suppers left 336"
  expect tab.has_text(css("blockquote"), "I've no idea")
}

test "a double click on either answer to New labyrinth adds no stack" {
  set_time_limit(720s)
  tab = paused_at(5s)
  tap(tab, (3.5, 2.5))
  expect press_new_labyrinth(tab) == :asked_first
  tab.double_click("Keep this one")
  expect stacks(tab) == 6 and press_new_labyrinth(tab) == :asked_first
  tab.double_click("Start a new one")
  expect stacks(tab) == 5 and press_new_labyrinth(tab) == :started_over
}

// ## Every button that goes away

const fleeting_buttons: List<Text> = [
  "Carry him", "Let him be", "Stop reading", "Close", "Keep this one", "Dismiss", "Start a new one",
]

// Brings a button out, with Hay chosen, and gives its target.
fn bring_out(tab: BrowserTab, label: Str) -> Text {
  match label {
    "Carry him" | "Let him be" => ask(tab, world_after(500ms), 0)
    "Stop reading" => {
      for tool in ["Signs", "Ask"] {
        tab.click(tool)
        tap(tab, (40.5, 2.5))
      }
    }
    "Close" => tab.press("?")
    "Dismiss" => {
      // There are two toasts, so that one slides into the other's place.
      tab.click("Signs")
      for x in [3.5, 10.5, 17.5, 24.5] { tap(tab, (x, 2.5)) }
      tab.click("Hay")
      return css(".toast:first-child button")
    }
    else => expect press_new_labyrinth(tab) == :asked_first
  }

  tab.press("1")
  tab.focus(role(:button, label))
  role(:button, label)
}

// On the phone, some of these buttons are over the panel's.
test "for half a second, no press where a button was changes anything on the page" {
  set_time_limit(720s)
  (pointer, width, height) = each((Pointer.mouse, 1170, 590), (Pointer.finger, 390, 780))
  tab = open_page(has_touch: pointer == :finger)
  wait(500ms)
  tab.press("p")
  tab.resize(width, height)
  for label in fleeting_buttons {
    wait(750ms)
    button = tab.bounding_box(bring_out(tab, label))
    pointer.press(tab, button.x + button.width / 2.0, button.y + button.height / 2.0)
    for (delay, across, down) in [
      (0s, 0.5, 0.5),
      (0s, 0.0, 0.0),
      (300ms, 1.0, 0.0),
      (0s, 0.0, 1.0),
      (190ms, 1.0, 1.0),
    ] {
      wait(delay)
      before = tab.screen()
      pointer.press(
        tab,
        button.x + 1.5 + (button.width - 3.0) * across,
        button.y + 1.5 + (button.height - 3.0) * down,
      )
      expect (label, tab.screen()) == (label, before)
    }

    tab.press("escape")
  }
}

test "a press that's later or elsewhere works, and so do the keys and a button that stays" {
  set_time_limit(720s)
  pointer = each(Pointer.all)
  tab = open_page(has_touch: pointer == :finger)
  wait(500ms)
  tab.press("p")
  button = tab.bounding_box(bring_out(tab, "Close"))
  (x, y) = (button.x + button.width / 2.0, button.y + button.height / 2.0)
  pointer.press(tab, x, y)
  pointer.press(tab, button.x - 2.0, y)
  expect stacks(tab) == 6
  press_each(tab, "w w w e")
  expect stacks(tab) == 7
  wait(510ms)
  pointer.press(tab, x, y)
  expect stacks(tab) == 8

  hurry = tab.bounding_box(role(:button, "Hurry"))
  for is_on in ["true", "false"] {
    pointer.press(tab, hurry.x + 20.0, hurry.y + 10.0)
    expect tab.attribute(role(:button, "Hurry"), "aria-pressed") == is_on
  }
}

test "a pinch with one finger where a button was adds no stack, and the next tap still works" {
  set_time_limit(720s)
  tab = open_page(has_touch: true)
  wait(500ms)
  tab.press("p")
  button = tab.bounding_box(bring_out(tab, "Close"))
  (x, y) = (button.x + button.width / 2.0, button.y + button.height / 2.0)
  Pointer.finger.press(tab, x, y)
  (first, second) = each((x, x - 100.0), (x - 100.0, x))
  tab.finger_down(css("html"), first, y, finger: 1)
  tab.finger_down(css("html"), second, y, finger: 2)
  for finger in [1, 2] { tab.finger_up(finger) }
  expect stacks(tab) == 5
  Pointer.finger.press(tab, x, y - 100.0)
  expect stacks(tab) == 6
}

test "a double click on a button doesn't set down a stack that E has picked up" {
  set_time_limit(720s)
  tab = open_page()
  wait(500ms)
  press_each(tab, "p e e ?")
  tab.double_click("Close")
  expect not tab.is_visible("Lime")
  press_each(tab, "w w w e")
  expect tab.is_visible("Lime")
}
