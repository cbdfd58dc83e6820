// Asks minotaurs and signposts in windows of many sizes, and measures where the answer goes.
import shading { Vec2, vec2 }
import test_tabs { BoundingBox, BrowserTab, css, in_row, role, wait }
import extra/gestures { Motion }
import ./life/interview
import ./rules/samples { at }
import ./testing/driving { ask, go_on_for, on_canvas, paused_at, press_each, tap }
import ./testing/places { as_place }
import ./testing/saffron { after_saffron_has_gone, world_without_saffron }
import ./testing/twin { believers_in, everyone, named, world_after }

with test_tabs

fn row_boxes(tab: BrowserTab) -> List<(F64, F64)> {
  tab.texts(css(".rumor .name")).map(name => {
    box = tab.bounding_box(in_row(name, css("button")))
    (box.x, box.y)
  })
}

test "a long answer shows whole, clear of whoever gave it, and no row of the list moves" {
  set_time_limit(720s)
  (width, height) = each((1170, 590), (390, 780))
  tab = paused_at(170s)
  tab.resize(width, height)
  wait(500ms)
  rows = row_boxes(tab)
  world = world_after(170s)
  talkative = believers_in(world, at(33, 5))
    .filter(who => interview.ask(world, who).directions?.legs.size == 13)
  expect not talkative.is_empty()

  // The others stand in each corner and at the middle, where the card might be.
  others = [at(1, 1), at(40, 1), at(1, 26), at(40, 26), at(8, 11), at(8, 13), at(8, 15)].map(
    cell => everyone().min_by(who => world.labyrinth.minds[who].at.distance_to(cell))
      else panic("there's a herd")
  )
  for who in [talkative[0]] + others[..] {
    ask(tab, world, who)
    expect tab.texts(css(".answer h2")) == [interview.ask(world, who).name]
    card = tab.bounding_box(css(".answer"))
    expect card.x >= 0.0 and card.x + card.width <= F64(width)
    expect card.y >= 0.0 and card.y + card.height <= F64(height)
    last_line = tab.bounding_box(css(".answer > :last-child"))
    expect last_line.y + last_line.height <= card.y + card.height
    expect not tab.overflows_horizontally(css(".answer")) and row_boxes(tab) == rows

    (chest, canvas) = (figures.chest_of(world, who, 0), tab.bounding_box(css("canvas")))
    (x, y) = on_canvas(tab, as_place(chest))
    expect not (0.0 < canvas.x + x - card.x < card.width
      and 0.0 < canvas.y + y - card.y < card.height)
    tab.click("Let him be")
  }
}

// ## Small windows

fn holds(outer: BoundingBox, inner: BoundingBox) -> Bool {
  outer.x <= inner.x
    and inner.x + inner.width <= outer.x + outer.width
    and outer.y <= inner.y
    and inner.y + inner.height <= outer.y + outer.height + 0.5
}

// The answer is inside the window, and clear of whoever gave it and of Pause. Its name and its
// buttons show, both before and after scrolling to its last line.
fn expect_well_placed(tab: BrowserTab, giver: BoundingBox) {
  card = tab.bounding_box(css(".answer"))
  expect holds(tab.bounding_box(css("main")), card)
  expect not card.overlaps(giver)
  expect not card.overlaps(tab.bounding_box(role(:button, "Pause")))
  head = tab.bounding_boxes(css(".answer h2, .answer button"))
  expect head.all(part => holds(card, part))
  if holds(card, tab.bounding_box(css(".answer > :last-child"))) { return }

  tab.scroll_by(css(".answer"), 0.0, 1000.0)
  last_line = tab.bounding_box(css(".answer > :last-child"))
  expect tab.bounding_boxes(css(".answer h2, .answer button")) == head
  expect holds(card, last_line) and not head.any(part => part.overlaps(last_line))
  tab.scroll_by(css(".answer"), 0.0, -1000.0)
}

// Shows the whole labyrinth in a window of this size, and asks someone. Gives where he's drawn.
fn ask_in_window(tab: BrowserTab, size: (Int, Int), world: World, name: Str) -> BoundingBox {
  tab.resize(size.0, size.1)
  wait(750ms)
  press_each(tab, "0 3")
  (x, y) = as_place(figures.chest_of(world, named(name), 0))
  tap(tab, (x, y))
  expect tab.texts(css(".answer h2")) == [name]

  canvas = tab.bounding_box(css("canvas"))
  ((left, top), (right, bottom)) =
    (on_canvas(tab, (x - 0.22, y - 0.31)), on_canvas(tab, (x + 0.22, y + 0.31)))
  BoundingBox { x: canvas.x + left, y: canvas.y + top, width: right - left, height: bottom - top }
}

test "in the smallest windows, an answer with a warning can be read and its buttons pressed" {
  set_time_limit(720s)
  tab = after_saffron_has_gone()
  go_on_for(tab, 10s)
  world = world_without_saffron(10s)
  for size in [(640, 304), (568, 304), (320, 454)] {
    expect_well_placed(tab, ask_in_window(tab, size, world, "Hilion the Tidy"))
    expect tab.has_text(css("blockquote"), "Lapis pennant")
    expect tab.texts(css(".warning-held")) == ["His warning: No hay at Saffron, 9 s ago"]

    tab.click(role(:button, "Carry him"))
    expect tab.is_visible("Choose a cell for Hilion the Tidy.")
    tab.press("escape")
    wait(750ms)
    tab.click(role(:button, "Follow him"))
    expect tab.attribute(role(:button, "Follow him"), "aria-pressed") == "true"
    wait(750ms)
    tab.click(role(:button, "Let him be"))
    expect tab.count(css(".answer")) == 0
  }
}

test "on a small phone and on a laptop, these two answers show whole and leave their givers in sight" {
  set_time_limit(720s)
  tab = paused_at(5s, has_touch: true)
  world = world_after(5s)
  rows = row_boxes(tab)
  for size in [(375, 553), (1170, 590)] {
    for name in ["Cleobion the Younger", "Dameus the Hopeful"] {
      giver = ask_in_window(tab, size, world, name)
      expect holds(tab.bounding_box(css(".answer")), tab.bounding_box(css(".answer > :last-child")))
      expect_well_placed(tab, giver)
      expect size.0 == 375 or row_boxes(tab) == rows
    }
  }
}

// ## Any window, wherever he is

// Presses the arrows until a place is about this far across the picture and down it. Each moves the
// page's view by a tenth, and `view` keeps up with that.
fn pan(tab: BrowserTab, edit view: Viewport, place: Vec2, share: Vec2) {
  presses = ((share - view.share_at(place)) * 10 + 0.5).map(shading.floor)
  (across, down) = (presses.x.to_int_clamped(), presses.y.to_int_clamped())
  for _ in 0..across.abs() {
    tab.press(if across > 0 { "left" } else { "right" })
  }

  for _ in 0..down.abs() {
    tab.press(if down > 0 { "up" } else { "down" })
  }

  view.follow(Motion {
    x: 0.0,
    y: 0.0,
    dx: F64(across) * view.width / 10.0,
    dy: F64(down) * view.height / 10.0,
  })

  wait(250ms)
}

// Where a part of the labyrinth is drawn in the window, as far as it's in the picture.
fn drawn_box(canvas: BoundingBox, view: Viewport, middle: Vec2, half: Vec2) -> BoundingBox {
  from = view.share_at(middle - half).map(shading.saturate)
  size = view.share_at(middle + half).map(shading.saturate) - from
  BoundingBox {
    x: canvas.x + F64(from.x) * canvas.width,
    y: canvas.y + F64(from.y) * canvas.height,
    width: F64(size.x) * canvas.width,
    height: F64(size.y) * canvas.height,
  }
}

// A touch screen has larger buttons, and whoever is asked is largest when zoomed fully in. At 641
// pixels the panel has just gone beside the picture.
test "in any window, an answer stays well placed as its giver crosses the picture" {
  set_time_limit(720s)
  is_signpost = each(false, true)
  tab = paused_at(5s, has_touch: true)
  world = world_after(5s)
  (middle, half) = if is_signpost {
    press_each(tab, "4 e s s e 3 e")
    expect tab.is_visible("It's blank.")
    (vec2(21.5, 16.39), vec2(0.71, 0.73))
  } else {
    ask(tab, world, named("Basias the Earnest"))
    (figures.chest_of(world, named("Basias the Earnest"), 0), vec2(0.22, 0.31))
  }

  for (width, height) in [(568, 304), (320, 454), (641, 304), (844, 390), (700, 700), (1170, 590)] {
    tab.resize(width, height)
    wait(250ms)
    press_each(tab, "0 + + + + + +")
    expect tab.is_disabled("Zoom in")
    canvas = tab.bounding_box(css("canvas"))
    var view = Viewport.new()
    view.resize(canvas.width, canvas.height)
    view.zoom_by(8.0)
    for (x, y) in [(5, 1), (5, 3), (5, 4), (5, 5), (5, 7), (5, 9), (1, 9), (1, 5), (1, 2), (9, 5)] {
      pan(tab, edit view, middle, vec2(F32(x), F32(y)) / 10)
      expect_well_placed(tab, drawn_box(canvas, view, middle, half))
    }
  }
}

// ## The usual corners

// Which of the picture's left corners something is in, with a margin of 8 pixels.
fn corner_of(tab: BrowserTab, selector: Str) -> Str {
  (box, canvas) = (tab.bounding_box(css(selector)), tab.bounding_box(css("canvas")))
  if box.x != canvas.x + 8.0 { return "neither" }
  if box.y == canvas.y + 8.0 { return "top left" }
  if box.y + box.height == canvas.y + canvas.height - 8.0 { "bottom left" } else { "neither" }
}

test "an answer is in the left corner that's away from its giver, and so is the prompt" {
  set_time_limit(480s)
  (name, corner) = each(("Basias the Earnest", "top left"), ("Asterion the Mild", "bottom left"))
  tab = paused_at(5s)
  ask(tab, world_after(5s), named(name))
  expect tab.texts(css(".answer h2")) == [name] and corner_of(tab, ".answer") == corner
  tab.press("c")
  expect corner_of(tab, ".prompt") == corner
}

test "with the panel below the picture, a low answer and its prompt both clear the zoom buttons" {
  set_time_limit(480s)
  tab = paused_at(5s)
  _ = ask_in_window(tab, (390, 780), world_after(5s), "Asterion the Mild")
  (canvas, card) = (tab.bounding_box(css("canvas")), tab.bounding_box(css(".answer")))
  tab.press("c")
  for box in [card, tab.bounding_box(css(".prompt"))] {
    expect box.x == 8.0 and (canvas.height - box.y - box.height - 52.0).abs() < 1.0
    expect not box.overlaps(tab.bounding_box(role(:button, "Zoom in")))
  }

  expect card.width == 390.0 - 16.0
}
