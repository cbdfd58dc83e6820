// Ends drags off the picture, and looks for what they changed.
import test_tabs { BrowserTab, css, role, wait }
import ./rules/grid { Heading }
import ./rules/samples { at }
import ./testing/driving { drag, on_canvas, paused_at, point_at, press_new_labyrinth, tap }
import ./testing/looking { color_at, draw, is_stone, is_straw }
import ./testing/places { Place, zoomed }
import ./testing/reading { row_of }
import ./testing/twin { world_after }

with test_tabs

// Zooming in twice enlarges the picture by this much.
const scale = 4.0

fn zoomed_in_twice(width: Int, height: Int) -> BrowserTab {
  tab = paused_at(5s)
  tab.resize(width, height)
  wait(500ms)
  for _ in 0..2 { tab.click(role(:button, "Zoom in")) }
  tab
}

fn drag_onto(tab: BrowserTab, from: Place, target: Str) {
  point_at(tab, from)
  tab.pointer_down()
  box = tab.bounding_box(target)
  tab.point_at(target, box.width / 2.0, box.height / 2.0)
  tab.pointer_up()
}

test "a stack that's dropped on the panel stays where it was" {
  set_time_limit(720s)
  (width, height) = each((1170, 590), (390, 780))
  tab = zoomed_in_twice(width, height)
  drag_onto(tab, zoomed((21.5, 14.5), scale), css("h1"))
  expect row_of(tab, "Saffron") == "Saffron 215 suppers left 337" and not tab.is_visible("Lime")

  pointer = zoomed((18.5, 12.5), scale)
  point_at(tab, pointer)
  draw(tab)
  expect is_straw(color_at(tab, zoomed((21.4, 14.55), scale)))
  (x, y) = on_canvas(tab, pointer)
  expect not is_straw(tab.color_at(css("canvas"), x, y - 8.0))
    and press_new_labyrinth(tab) == :started_over
}

test "a stack that's dropped in the picture still moves" {
  set_time_limit(720s)
  tab = paused_at(5s)
  drag(tab, (21.5, 14.5), (14.5, 3.5))
  expect row_of(tab, "Lime") == "Lime 215 suppers left 0"
}

// ## Anything that isn't the picture

test "no drop on a button, an answer or the panel changes the labyrinth" {
  set_time_limit(720s)
  (width, height) = each((1170, 590), (390, 780))
  tab = zoomed_in_twice(width, height)
  tab.click("Ask")
  tap(tab, zoomed((21.5, 15.5), scale))
  tab.click("Hay")

  canvas = tab.bounding_box(css("canvas"))
  for box in tab.bounding_boxes(css("button, .answer, .panel")) {
    // A pointer can't get to a row of the list that's below the window.
    if box.y + box.height / 2.0 >= F64(height) { continue }
    point_at(tab, zoomed((21.5, 14.5), scale))
    tab.pointer_down()
    tab.point_at(
      css("canvas"),
      box.x + box.width / 2.0 - canvas.x,
      box.y + box.height / 2.0 - canvas.y,
    )
    tab.pointer_up()
    expect row_of(tab, "Saffron") == "Saffron 215 suppers left 337"
  }

  expect tab.count(css(".answer")) == 1 and press_new_labyrinth(tab) == :started_over
}

test "a tap that slips onto the panel does nothing, with any tool" {
  set_time_limit(720s)
  tab = zoomed_in_twice(1170, 590)
  for tool in ["Hay", "Walls", "Ask", "Signs"] {
    tab.click(tool)
    tab.point_at(css("canvas"), 0.5, 300.0)
    tab.pointer_down()
    tab.point_at(css("canvas"), -1.5, 300.0)
    tab.pointer_up()
  }

  expect tab.count(css(".answer")) == 0 and press_new_labyrinth(tab) == :started_over
}

// The picture's west side is at 15.56, and the drag ends at 12.
test "a tunnel or a new wall that's dragged onto the panel stops at the side of the picture" {
  set_time_limit(720s)
  is_tunnel = each(true, false)
  maze = world_after(0s).labyrinth.maze
  side = if is_tunnel { Heading.west } else { Heading.north }
  row = [11, 12, 13, 14, 15, 16, 17].first_where(
    y => [18, 14].all(x => (maze.step(at(x, y), side) is none) == is_tunnel)
  ) else panic("there's nowhere to start")
  (x, y) = if is_tunnel { (18.1, F64(row) + 0.5) } else { (18.6, F64(row) + 0.05) }
  edges = if is_tunnel {
    [18.0, 15.0, 14.0, 13.0].map(across => (across, y))
  } else {
    [18.5, 14.5, 13.5, 12.5].map(across => (across, F64(row)))
  }

  // Later on, the rumors' light would tint the walls.
  tab = paused_at(0s)
  tab.click("Walls")
  draw(tab)
  var expected = edges.map(edge => is_stone(color_at(tab, edge)))
  expect expected[0] == is_tunnel and expected[1..].has(is_tunnel)
  expected[0] = not is_tunnel

  for _ in 0..2 { tab.click(role(:button, "Zoom in")) }
  (from_x, from_y) = on_canvas(tab, zoomed((x, y), scale))
  tab.point_at(css("canvas"), from_x, from_y)
  tab.pointer_down()
  tab.point_at(css("canvas"), -285.0, from_y)
  tab.pointer_up()
  tab.click(role(:button, "Show all"))
  draw(tab)
  expect edges.map(edge => is_stone(color_at(tab, edge))) == expected
}
