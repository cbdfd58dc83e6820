// Uses the Hay and Walls tools, by mouse and by finger.
import test_tabs { css, wait }
import ./rules/grid
import ./testing/driving {
  drag, on_canvas, open_page, paused_at, point_at, press_new_labyrinth, tap,
}
import ./testing/looking { brightness, color_at, draw, is_dyed, is_stone, is_straw }
import ./testing/places { within }
import ./testing/reading { row_of, stacks }
import ./testing/twin { is_in_view, world_after }

with test_tabs

test "a stack follows the pointer, and takes a new color where it's dropped" {
  set_time_limit(720s)
  tab = open_page()
  wait(2s)
  point_at(tab, (21.5, 14.5))
  tab.pointer_down()
  point_at(tab, (14.5, 3.5))
  draw(tab)
  expect is_straw(color_at(tab, (14.4, 3.35))) and is_dyed(color_at(tab, (14.7, 2.32)), :saffron)

  tab.pointer_up()
  draw(tab)
  expect is_straw(color_at(tab, (14.4, 3.55))) and is_dyed(color_at(tab, (14.7, 2.52)), :lime)
  expect not is_straw(color_at(tab, (21.4, 14.55)))
}

test "taps on the floor add stacks, and the ninth is refused" {
  set_time_limit(480s)
  tab = open_page()
  wait(250ms)
  for x in [3.5, 6.5, 9.5] { tap(tab, (x, 2.5)) }
  expect tab.count(css(".toast")) == 0
  tap(tab, (12.5, 2.5))
  expect tab.has_text(css(".toast"), "only room for 8 haystacks")
  draw(tab)
  expect is_straw(color_at(tab, (9.4, 2.55))) and not is_straw(color_at(tab, (12.4, 2.55)))
}

test "with eight stacks, only asking for a ninth brings a message" {
  set_time_limit(480s)
  tab = paused_at(5s)
  for x in [3.5, 6.5, 9.5] { tap(tab, (x, 2.5)) }
  for place in [(21.5, 14.5), (-0.5, 10.0)] { tap(tab, place) }
  expect stacks(tab) == 8 and tab.count(css(".toast")) == 0

  point_at(tab, (12.5, 2.5))
  tab.press("e")
  expect tab.is_visible("There's only room for 8 haystacks. Try moving one.") and stacks(tab) == 8
}

test "choosing another tool in the middle of a drag leaves the stack where it was" {
  set_time_limit(480s)
  tab = paused_at(5s)
  point_at(tab, (21.5, 14.5))
  tab.pointer_down()
  point_at(tab, (14.5, 3.5))
  tab.press("2")
  tab.pointer_up()
  expect row_of(tab, "Saffron") == "Saffron 215 suppers left 337" and not tab.is_visible("Lime")
  expect press_new_labyrinth(tab) == :started_over
}

test "with the walls tool, a pinch zooms in and changes no wall" {
  set_time_limit(480s)
  tab = paused_at(5s, has_touch: true)
  tab.click("Walls")
  expect tab.is_disabled("Zoom out")
  (x, y) = on_canvas(tab, (21.0, 14.0))
  fingers = [(1, -1.0), (2, 1.0)]
  for (finger, side) in fingers { tab.finger_down(css("canvas"), x + side * 40.0, y, finger) }
  for (finger, side) in fingers { tab.finger_move(css("canvas"), x + side * 120.0, y, finger) }
  for (finger, _) in fingers { tab.finger_up(finger) }
  expect not tab.is_disabled("Zoom out") and press_new_labyrinth(tab) == :started_over
}

test "with the walls tool, a tap opens a wall or closes a gap, and the pointer's wall is ringed" {
  set_time_limit(480s)
  tab = open_page()
  wait(250ms)
  world = world_after(750ms)
  clear = grid.all_cells()[100..200].filter(cell => is_in_view(world, within(cell, 1.0, 0.5)))
  wall =
    clear.first_where(cell => world.labyrinth.maze.step(cell, :east) is none) else panic("no wall")
  gap = clear.last_where(cell => world.labyrinth.maze.step(cell, :east) is not none)
    else panic("no gap")

  tab.press("2")
  expect tab.attribute("Walls", "aria-pressed") == "true"
  for cell in [wall, gap] { tap(tab, within(cell, 0.9, 0.5)) }
  draw(tab)
  expect not is_stone(color_at(tab, within(wall, 1.0, 0.5)))
  expect is_stone(color_at(tab, within(gap, 1.0, 0.5)))
  expect brightness(color_at(tab, within(gap, 1.17, 0.5))) > 200
}

test "with the mouse, a tunnel and a new wall each take in the place where they began" {
  set_time_limit(480s)
  tab = open_page()
  tab.click("Pause")
  wait(250ms)
  tab.click("Walls")
  drag(tab, (3.05, 1.5), (6.5, 1.5))
  drag(tab, (8.55, 1.02), (10.0, 1.02))
  point_at(tab, (20.5, 20.5))
  draw(tab)
  for x in [3.0, 6.0] { expect not is_stone(color_at(tab, (x, 1.5))) }
  for x in [8.5, 9.5] { expect is_stone(color_at(tab, (x, 1.0))) }
}

test "on a phone, the view starts closer, and a finger moves a stack" {
  set_time_limit(480s)
  tab = open_page(has_touch: true, width: 390, height: 800)
  wait(1s)
  expect not tab.overflows_horizontally(css("html")) and not tab.is_disabled("Zoom out")

  // Each cell takes 16 pixels, and the middle stack is half a cell from the middle of the canvas.
  (x, y) = (195.0 + 8.0, tab.bounding_box(css("canvas")).height / 2.0 + 8.0)
  tab.finger_down(css("canvas"), x, y)
  tab.finger_move(css("canvas"), x - 80.0, y + 48.0)
  tab.finger_up()
  draw(tab)
  expect is_straw(tab.color_at(css("canvas"), x - 82.0, y + 49.0))
  expect tab.texts(css(".outdated .name")) == ["Saffron"]
}
