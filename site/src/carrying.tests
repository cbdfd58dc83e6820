// Carries minotaurs on the page, and looks at what comes of it.
import test_tabs { BrowserTab, css, role, wait }
import ./life/interview
import ./life/totals { Totals }
import ./life/world { World }
import ./rules/grid { Cell }
import ./rules/samples { at }
import ./scene/figures
import ./scene/lens { middle_of }
import ./scene/marks
import ./testing/driving {
  ask, drag, go_on_for, on_canvas, open_page, point_at, press_each, press_new_labyrinth, tap,
}
import ./testing/looking { brightness, color_at, draw, is_dyed }
import ./testing/places { as_place, cell_middle }
import ./testing/reading { all_time }
import ./testing/saffron { after_saffron_has_gone, world_without_saffron }
import ./testing/twin { everyone, loners, world_after }
import ./wording

with test_tabs

fn is_choosing(tab: BrowserTab) -> Bool {
  tab.count(css(".prompt")) == 1 and tab.count(css(".answer")) == 0
}

fn shows_answer_of(tab: BrowserTab, world: World, who: Size) -> Bool {
  tab.count(css(".prompt")) == 0
    and tab.texts(css(".answer h2")) == [interview.ask(world, who).name]
}

// The pointer may be resting on the button, whose tooltip has the same words.
fn press_carry(tab: BrowserTab) { tab.click(role(:button, "Carry him")) }

// Whether the white ring that goes round whoever is asked is where that world has him. A cross
// may hide the top of it.
fn is_ringed(tab: BrowserTab, world: World, who: Size) -> Bool {
  (x, y) = as_place(figures.chest_of(world, who, 0))
  [(-0.4, 0.0), (0.4, 0.0), (0.0, 0.4)].all(((dx, dy)) => {
    color = color_at(tab, (x + dx, y + dy))
    min(color.r, min(color.g, color.b)) > 200
  })
}

// ## A courier with bad news

const pocket = Cell { x: 14, y: 2 }

// At 7 s, someone with no story and a warning about Saffron has been asked, and is to be carried.
fn with_courier() -> (BrowserTab, World, Size) {
  tab = after_saffron_has_gone()
  go_on_for(tab, 2s)
  world = world_without_saffron(2s)
  who = everyone().first_where(
    who => world.labyrinth.minds[who].story is none
      and world.labyrinth.warning_of(who)?.topic.dye == :saffron
      and world.labyrinth.minds[who].at.distance_to(at(21, 14)) > 2
  ) else panic("nobody has been warned")

  ask(tab, world, who)
  expect tab.texts(css(".warning-held")) == ["His warning: No hay at Saffron, 1 s ago"]
  press_carry(tab)
  expect is_choosing(tab)
  expect tab.texts(css(".prompt")) == ["Choose a cell for {interview.ask(world, who).name}."]
  (tab, world, who)
}

fn crosses_near(cell: Cell, distance: F32, world: World) -> List<marks.Mark> {
  marks.of_herd(world, 0).filter(
    mark => mark.shape == :cross and (mark.at - middle_of(cell)).max_abs_component() < distance
  )
}

test "a courier brings his warning to a pocket of believers, and turns them back" {
  set_time_limit(720s)
  var (tab, world, who) = with_courier()
  expect world.labyrinth.minds.count(
    mind => mind.at == pocket and mind.story?.sighting.dye == :saffron
  ) == 4

  tap(tab, cell_middle(pocket))
  world.carry(who, pocket)
  expect shows_answer_of(tab, world, who)
    and all_time(tab) == Totals { suppers: 165, wasted_trips: 2, turned_back: 133 }
  expect tab.texts(css(".warning-held")) == ["His warning: No hay at Saffron, 1 s ago"]
  point_at(tab, (40.5, 20.5))
  draw(tab)
  expect is_ringed(tab, world, who)

  go_on_for(tab, 1s)
  for _ in 0..20 { world.step() }
  expect all_time(tab).turned_back == world.herd.turned_back
  draw(tab)
  cross = crosses_near(pocket, 1.5, world).last() else panic("nobody was turned back")
  middle = color_at(tab, as_place(cross.at))
  expect is_dyed(middle, :saffron) and brightness(middle) > 130
}

test "after Escape, the world runs as if he had never been asked" {
  set_time_limit(720s)
  (tab, world, who) = with_courier()
  tab.press("escape")
  expect shows_answer_of(tab, world, who)

  go_on_for(tab, 1s)
  later = world_without_saffron(3s)
  expect all_time(tab).turned_back == later.herd.turned_back
  for other, body in later.herd.bodies {
    expect body.turned_back is none or later.labyrinth.minds[other].at.distance_to(pocket) > 3
  }

  go_on_for(tab, 22s)
  expect all_time(tab) == Totals { suppers: 902, wasted_trips: 16, turned_back: 451 }
}

// ## Choosing a cell

// At 0.5 s, someone with no story has been asked. He hasn't yet had a turn, and so stands still.
fn with_someone_asked() -> (BrowserTab, World, Size) {
  tab = open_page()
  wait(500ms)
  tab.click("Pause")
  world = world_after(500ms)
  who = loners(world).first_where(who => {
    (mind, body) = (world.labyrinth.minds[who], world.herd.bodies[who])
    mind.story is none and mind.at == body.came_from and 18 < mind.at.x < 30 and 8 < mind.at.y < 20
  }) else panic("all know")

  ask(tab, world, who)
  (tab, world, who)
}

test "the sea, his own cell and another tool each call it off, and change nothing" {
  set_time_limit(720s)
  (tab, world, who) = with_someone_asked()
  for way in 0..3 {
    press_carry(tab)
    expect is_choosing(tab) and tab.has_text(css(".advice"), "Tap a cell to set him down")
    match way {
      0 => tap(tab, (-0.5, 3.0))
      1 => tap(tab, cell_middle(world.labyrinth.minds[who].at))
      else => tab.click("Hay")
    }

    expect shows_answer_of(tab, world, who) and not tab.has_text(css(".advice"), "set him down")
  }

  draw(tab)
  expect is_ringed(tab, world, who) and press_new_labyrinth(tab) == :started_over
}

test "he can be carried by the keys alone, and a new labyrinth is then asked about" {
  set_time_limit(720s)
  var (tab, world, who) = with_someone_asked()
  press_each(tab, "1 c")
  expect is_choosing(tab) and tab.attribute("Ask", "aria-pressed") == "true"
  press_each(tab, "d d e w w w")
  from = world.labyrinth.minds[who].at
  world.carry(who, at(from.x + 2, from.y))
  draw(tab)
  expect shows_answer_of(tab, world, who)
    and is_ringed(tab, world, who)
    and press_new_labyrinth(tab) == :asked_first
}

test "with nobody asked, or a signpost, C does nothing" {
  set_time_limit(480s)
  tab = open_page()
  wait(500ms)
  tab.press("p")
  if each(true, false) {
    press_each(tab, "4 d e 3 e 1")
    expect tab.is_visible("It's blank.")
  }

  before = tab.screen()
  tab.press("c")
  expect tab.screen() == before and tab.attribute("Hay", "aria-pressed") == "true"
}

test "while a cell is chosen, the world goes on and the view can be moved" {
  set_time_limit(720s)
  (tab, _, who) = with_someone_asked()
  press_carry(tab)
  go_on_for(tab, 2s)
  var world = world_after(2500ms)
  expect all_time(tab).suppers == world.labyrinth.hay.eaten
  tab.click("Zoom in")
  drag(tab, (30.0, 20.0), (34.0, 18.0))
  expect is_choosing(tab)

  // That's where the Saffron stack now shows.
  tap(tab, (25.8, 13.1))
  go_on_for(tab, 250ms)
  world.carry(who, at(21, 14))
  for _ in 0..5 { world.step() }
  told = interview.ask(world, who).directions else panic("he has seen the hay")
  expect tab.has_text(css("blockquote"), "Saffron pennant. {wording.source(told.retellings)}")
  expect tab.texts(css(".legs li")) == ["right here"]
}

test "a cell under the prompt can be chosen, and his answer comes back clear of it" {
  set_time_limit(720s)
  var (tab, world, who) = with_someone_asked()
  press_carry(tab)
  (prompt, canvas) = (tab.bounding_box(css(".prompt")), tab.bounding_box(css("canvas")))
  (x, y) = on_canvas(tab, (3.5, 0.5))
  expect 0.0 < canvas.x + x - prompt.x < prompt.width and 0.0 < y - prompt.y < prompt.height
  tap(tab, cell_middle(at(3, 0)))
  world.carry(who, at(3, 0))
  point_at(tab, (40.5, 20.5))
  draw(tab)
  expect is_ringed(tab, world, who) and tab.bounding_box(css(".answer")).y > 200.0
}

test "Escape calls it off even with the pointer on a button that has a tooltip" {
  set_time_limit(480s)
  (tab, world, who) = with_someone_asked()
  for button in ["Hurry", "Help"] {
    tab.hover(role(:button, button))
    wait(1s)
    expect tab.count(role(:tooltip)) == 1
    tab.press("c")
    wait(1s)
    expect is_choosing(tab)
    tab.press("escape")
    expect shows_answer_of(tab, world, who)
  }
}

test "Escape in a dialog only closes that, and a new labyrinth has nobody to carry" {
  set_time_limit(720s)
  (tab, _, _) = with_someone_asked()
  tab.click("Signs")
  tap(tab, (40.5, 20.5))
  press_carry(tab)
  for button in ["Help", "New labyrinth"] {
    // The second of these presses is outside the dialog's text, and may take the focus from it.
    for is_margin_pressed in [false, true] {
      tab.click(role(:button, button))
      if is_margin_pressed {
        tab.point_at(css("dialog"), 5.0, 5.0)
        tab.pointer_down()
        tab.pointer_up()
      }

      tab.press("escape")
      expect tab.count(css("dialog")) == 0 and is_choosing(tab)
    }
  }

  expect press_new_labyrinth(tab) == :asked_first
  tab.click("Start a new one")
  expect tab.count(css(".prompt")) == 0 and tab.count(css(".answer")) == 0
}

test "on a phone, a finger that calls it off doesn't also press the answer that comes back" {
  set_time_limit(720s)
  phone = open_page(has_touch: true, width: 390, height: 780)
  wait(500ms)
  press_each(phone, "p 0 3")
  (x, y) = on_canvas(phone, (21.5, 15.5))
  phone.finger_down(css("canvas"), x, y)
  phone.finger_up()
  name = phone.texts(css(".answer h2"))
  for label in ["Carry him", "Let him be"] {
    button = phone.bounding_box(role(:button, label))
    phone.tap(role(:button, "Carry him"))
    expect is_choosing(phone)

    // Any sooner, and it would be the second half of a double tap.
    wait(750ms)
    phone.finger_down(css("canvas"), button.x + button.width / 2.0, button.y + button.height / 2.0)
    phone.finger_up()
    wait(500ms)
    expect phone.texts(css(".answer h2")) == name
  }
}
