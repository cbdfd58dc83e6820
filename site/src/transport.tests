// Pauses, hurries, and starts new labyrinths.
import test_tabs { BrowserTab, css, role, wait }
import ./life/totals { Totals }
import ./rules/dye { Dye }
import ./rules/grid
import ./rules/samples { at }
import ./testing/driving { ask, drag, open_page, paused_at, point_at, press_new_labyrinth, tap }
import ./testing/looking { brightness, color_at, draw, is_dyed, is_stone }
import ./testing/places { cell_middle, thread_in, within }
import ./testing/reading { all_time, no_idea }
import ./testing/twin { world_after }

with test_tabs

test "the world stands still during a pause, and runs four times as fast when it's hurried" {
  set_time_limit(480s)
  tab = open_page()
  wait(2s)
  tab.click("Pause")
  wait(2s)
  expect all_time(tab).suppers == world_after(2s).labyrinth.hay.eaten

  tab.press("p")
  tab.click("Hurry")
  wait(2s)
  expect all_time(tab).suppers == world_after(10s).labyrinth.hay.eaten
}

test "a pause between two bulletins brings the panel up to date" {
  set_time_limit(480s)
  tab = open_page()
  tab.set_frame_rate(20)
  wait(900ms)
  tab.click("Pause")
  expect all_time(tab).suppers == world_after(900ms).labyrinth.hay.eaten
}

// ## A new labyrinth

test "a new labyrinth starts from nothing" {
  set_time_limit(480s)
  tab = open_page()
  wait(1s)
  tap(tab, (3.5, 2.5))
  expect tab.count(css(".rumor")) == 6
  tab.click("New labyrinth")
  tab.click("Start a new one")
  expect tab.count(css(".rumor")) == 5 and all_time(tab) == Totals {} and no_idea(tab) == 2400
}

fn is_asking(tab: BrowserTab) -> Bool {
  tab.is_visible("Start a new one") and tab.is_visible("Keep this one")
}

test "a new labyrinth is asked about once a wall has been opened, and the old one can be kept" {
  set_time_limit(480s)
  tab = open_page()
  wait(1s)
  tab.click("Pause")
  tab.click("Walls")
  tap(tab, (3.05, 1.5))
  before = tab.texts(css(".panel"))
  tab.click("New labyrinth")
  expect is_asking(tab)

  if each(true, false) { tab.click("Keep this one") } else { tab.press("escape") }
  draw(tab)
  expect tab.texts(css(".panel")) == before and tab.attribute("Pause", "aria-pressed") == "true"
  expect not is_stone(color_at(tab, (3.0, 1.5))) and is_stone(color_at(tab, (6.0, 1.5)))

  // After Escape, the button's tooltip shows the same words.
  tab.click(role(:button, "New labyrinth"))
  tab.click("Start a new one")
  expect not is_asking(tab) and all_time(tab).suppers == 0
  wait(1s)
  expect all_time(tab).suppers != 0
  tab.click("New labyrinth")
  expect not is_asking(tab) and all_time(tab).suppers == 0
}

test "neither the farmer, nor a question, nor a stack that's dropped in the sea counts as a change" {
  set_time_limit(720s)
  tab = open_page()
  tab.click("Hurry")
  wait(25s)
  tab.click("Pause")
  world = world_after(100s)
  expect world.labyrinth.hay.delivered > 5 * 240
  ask(tab, world, 0)
  expect tab.count(css(".answer")) == 1

  tab.click("Hay")
  place = world.labyrinth.hay.stacks[0].place
  drag(tab, cell_middle(place), (-0.5, 10.0))
  tab.click("New labyrinth")
  expect not is_asking(tab) and all_time(tab).suppers == 0
}

test "a tap on the outer wall isn't a change" {
  set_time_limit(480s)
  tab = paused_at(5s)
  tab.click("Walls")
  tap(tab, (0.05, 5.5))
  expect press_new_labyrinth(tab) == :started_over
}

test "a wall that's opened and closed again is a change" {
  set_time_limit(480s)
  tab = paused_at(5s)
  tab.click("Walls")
  for _ in 0..2 { tap(tab, (3.05, 1.5)) }
  point_at(tab, (20.5, 20.5))
  draw(tab)
  expect is_stone(color_at(tab, (3.0, 1.5))) and press_new_labyrinth(tab) == :asked_first
}

test "a new labyrinth runs at once, and keeps the hurry, the tool and the zoom" {
  set_time_limit(480s)
  tab = paused_at(5s)
  tab.click("Signs")
  for _ in 0..2 { tab.click(role(:button, "Zoom in")) }
  expect press_new_labyrinth(tab) == :started_over and all_time(tab).suppers == 0
  wait(1s)
  expect all_time(tab).suppers != 0 and tab.attribute("Pause", "aria-pressed") == "false"
  for button in ["Hurry", "Signs"] { expect tab.attribute(button, "aria-pressed") == "true" }
  for _ in 0..2 {
    expect not tab.is_disabled(role(:button, "Zoom out"))
    tab.click(role(:button, "Zoom out"))
  }

  expect tab.is_disabled(role(:button, "Zoom out"))
}

test "while it asks, no key does anything to the world, wherever the focus is" {
  set_time_limit(480s)
  tab = open_page()
  wait(500ms)
  tab.click("Pause")
  tap(tab, (3.5, 2.5))
  before = tab.screen()
  tab.click("New labyrinth")
  keys = ["d", "d", "e", "2", "e", "p"]
  for _ in 0..4 {
    for key in keys { tab.press(key) }
    tab.press("tab")
  }

  // These presses are on the dialog's margin, and outside it.
  for offset in [5.0, -50.0] {
    tab.point_at(css("dialog"), offset, offset)
    tab.pointer_down()
    tab.pointer_up()
    for key in keys { tab.press(key) }
  }

  tab.click("Keep this one")
  expect tab.screen() == before
  for key in keys { tab.press(key) }
  expect tab.count(css(".rumor")) == 7
}

test "a second Enter on the button keeps the labyrinth" {
  set_time_limit(480s)
  tab = open_page()
  wait(500ms)
  tap(tab, (3.5, 2.5))
  tab.press_in("New labyrinth", "enter")
  expect tab.is_focused("Keep this one")
  tab.press("enter")
  expect not is_asking(tab) and tab.count(css(".rumor")) == 6
}

fn start_over_paused(tab: BrowserTab, is_changed: Bool = false) {
  tab.click("New labyrinth")
  if is_changed { tab.click("Start a new one") }
  tab.click("Pause")
  draw(tab)
}

test "a new labyrinth has no threads from the old one" {
  set_time_limit(480s)
  tab = open_page()
  wait(5s)
  start_over_paused(tab)
  for x in 30..=36 {
    expect not is_dyed(color_at(tab, thread_in(at(x, 4))), :mint)
  }
}

test "nothing that was done in the old labyrinth shows in a new one, or in its panel" {
  set_time_limit(720s)
  tab = open_page()
  tab.click("Pause")
  untouched = tab.screen()
  tab.click("Pause")
  wait(5s)
  drag(tab, (7.5, 6.5), (3.5, 15.5))
  tab.click(css(".rumor .name", text: "Mint"))
  tab.click("Ask")
  tap(tab, (21.5, 15.5))
  tab.click("Hay")

  start_over_paused(tab, is_changed: true)
  expect tab.screen() == untouched

  // Hay and hides are warm colors, so only these three dyes can be told from them.
  for cell in grid.all_cells() {
    floor = color_at(tab, within(cell, 0.45, 0.57))
    expect brightness(floor) < 80 or not [Dye.lapis, :mint, :orchid].any(dye => is_dyed(floor, dye))
  }
}
