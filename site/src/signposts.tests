// Plants signposts on the page, and looks at what comes of it.
import test_tabs { BrowserTab, TestColor, css, role, wait }
import ./life/totals { Totals }
import ./rules/grid { Cell }
import ./rules/samples { at }
import ./scene/lens { middle_of }
import ./scene/marks
import ./testing/driving {
  ask, drag, go_on_for, open_page, paused_at, pick_out, point_at, press_each, tap,
}
import ./testing/looking { brightness, color_at, draw, has_signpost, is_chalk, is_dyed, is_straw }
import ./testing/places { as_place, cell_middle, within, zoomed }
import ./testing/reading { all_time, last_minute, row_of }
import ./testing/saffron { after_saffron_has_gone, world_without_saffron }
import ./testing/twin { believers_in, everyone }

with test_tabs

test "three signposts can be planted, by pointer or by keys, and a new labyrinth has none" {
  set_time_limit(720s)
  tab = open_page()
  wait(500ms)
  press_each(tab, "4 d e")
  for x in [3.5, 6.5] { tap(tab, (x, 2.5)) }
  expect tab.count(css(".toast")) == 0
  tap(tab, (9.5, 2.5))
  expect tab.has_text(css(".toast"), "only room for 3 signposts")
  draw(tab)
  places = [at(22, 14), at(3, 2), at(6, 2), at(9, 2)]
  expect places.map(place => has_signpost(tab, place)) == [true, true, true, false]

  for x in [3.5, 9.5] { tap(tab, (x, 2.5)) }
  draw(tab)
  expect places.map(place => has_signpost(tab, place)) == [true, false, true, true]

  tab.click("Hay")
  drag(tab, (21.5, 14.5), (0.5, 0.5))
  wait(2s)
  expect all_time(tab).turned_back > 0
  tab.click("New labyrinth")
  tab.click("Start a new one")
  draw(tab)
  expect not places.any(place => has_signpost(tab, place))
  expect all_time(tab).turned_back == 0 and last_minute(tab).turned_back == 0
}

// The cloth of a signpost's only pennant, when that's in the middle of the labyrinth.
fn lone_pennant(tab: BrowserTab) -> TestColor { color_at(tab, (21.25, 14.15)) }

test "a signpost shows a pennant in its notice's color, for as long as that rumor is listed" {
  set_time_limit(720s)
  tab = after_saffron_has_gone()
  draw(tab)
  expect has_signpost(tab, at(21, 14)) and brightness(lone_pennant(tab)) < 50

  go_on_for(tab, 2s)
  for (picked, is_lit) in [("Mint", false), ("Saffron", true)] {
    pick_out(tab, picked)
    draw(tab)
    expect is_dyed(lone_pennant(tab), :saffron) and (brightness(lone_pennant(tab)) > 130) == is_lit
  }

  go_on_for(tab, 23s)
  draw(tab)
  expect all_time(tab).turned_back > 300 and not tab.is_visible("Saffron")
  expect has_signpost(tab, at(21, 14)) and brightness(lone_pennant(tab)) < 50
}

test "a signpost and a stack in one cell can both be seen, in a crowd or at the shore" {
  set_time_limit(720s)
  tab = paused_at(10s)
  tap(tab, (0.5, 0.5))
  tab.click("Signs")
  for place in [(21.5, 14.5), (0.5, 0.5)] { tap(tab, place) }
  tab.click("Hay")
  draw(tab)
  expect has_signpost(tab, at(21, 14), shift: -1.03) and is_straw(color_at(tab, (21.55, 14.55)))
  expect has_signpost(tab, at(0, 0), shift: 1.03) and is_straw(color_at(tab, (0.35, 0.55)))
}

test "a slate turns to the west when hay is moved to its cell, and its answer stays" {
  set_time_limit(720s)
  tab = paused_at(5s)
  for tool in ["Signs", "Ask"] {
    tab.click(tool)
    tap(tab, (14.5, 3.5))
  }

  draw(tab)
  expect has_signpost(tab, at(14, 3))
  tab.click("Hay")
  drag(tab, (21.5, 14.5), (14.5, 3.5))
  point_at(tab, (40.5, 20.5))
  draw(tab)
  expect has_signpost(tab, at(14, 3), shift: -1.03) and not has_signpost(tab, at(14, 3))
  expect tab.is_visible("It's blank.") and row_of(tab, "Lime") == "Lime 215 suppers left 0"
  expect tab.texts(css(".outdated")) == ["Saffron last seen just now 337"]
}

// ## Asking

test "a signpost that's asked gives its notice and its age, and a minotaur his warning" {
  set_time_limit(720s)
  tab = after_saffron_has_gone()
  go_on_for(tab, 2s)
  tab.click("Ask")
  tap(tab, (21.5, 14.5))
  expect tab.texts(css(".notices li")) == ["No hay at Saffron, 1 s ago"]

  go_on_for(tab, 4s)
  world = world_without_saffron(6s)
  for has_story in [true, false] {
    who = everyone().first_where(who => {
      mind = world.labyrinth.minds[who]
      (mind.story is not none) == has_story
        and mind.warning is not none
        and mind.at.distance_to(at(21, 14)) > 2
    }) else panic("nobody has been warned")

    ask(tab, world, who)
    age = (220 - (world.labyrinth.minds[who].warning?.at else 0)) / 20
    expect age >= 1 and tab.count(css(".notices")) == 0
    expect tab.texts(css(".warning-held")) == ["His warning: No hay at Saffron, {age} s ago"]
    tab.click("Let him be")
  }

  unwarned = believers_in(world, at(7, 6)).filter(who => world.labyrinth.minds[who].warning is none)
  ask(tab, world, unwarned[0])
  expect tab.count(css(".answer")) == 1 and tab.count(css(".warning-held")) == 0
}

test "a new signpost is blank and tells nobody, but is asked about, and then fills up" {
  set_time_limit(720s)
  tab = paused_at(170s)
  believers = tab.texts(css(".rumor .count"))
  tab.click("Signs")
  tap(tab, (25.5, 4.5))
  tab.click("Ask")
  tap(tab, (25.5, 4.5))
  expect tab.is_visible("It's blank.") and tab.texts(css(".rumor .count")) == believers
  tab.click("New labyrinth")
  tab.click("Keep this one")

  // It's hurried, so this is 20 s of the world's time.
  go_on_for(tab, 5s)
  expect tab.texts(css(".notices li")) == [
    "No hay at Poppy II, 18 s ago",
    "No hay at Rose, 66 s ago",
    "No hay at Lime, 67 s ago",
    "No hay at Lapis, 2 min ago",
  ]

  tab.click("Signs")
  tap(tab, (25.5, 4.5))
  expect tab.count(css(".answer")) == 0
}

// ## Marks

test "crosses in the rumor's color spread out from a signpost, and are shaded with their rumor" {
  set_time_limit(720s)
  tab = after_saffron_has_gone()
  go_on_for(tab, 2s)
  crosses = marks.of_herd(world_without_saffron(2s), 0).filter(mark => mark.shape == :cross)

  // The signpost and the other crosses would hide some.
  clear = crosses.filter(
    cross => (cross.at - middle_of(at(21, 14))).length() > 2
      and crosses.count(other => (other.at - cross.at).length() < 0.5) == 1
  )
  expect crosses.size > 100 and clear.size >= 5
  for (picked, is_lit) in [("Mint", false), ("Saffron", true)] {
    pick_out(tab, picked)
    draw(tab)
    for cross in clear[..5] {
      middle = color_at(tab, as_place(cross.at))
      expect is_dyed(middle, :saffron) and (brightness(middle) > 130) == is_lit
    }
  }
}

// ## Slates

test "a tap on a slate beside hay is one on its signpost, but E goes by the cell" {
  set_time_limit(720s)
  tab = paused_at(10s)
  slate = (20.47, 14.25)
  tab.click("Signs")
  tap(tab, (21.5, 14.5))
  tab.click("Ask")
  tap(tab, slate)
  expect tab.is_visible("It's blank.")

  tab.click("Signs")
  tap(tab, slate)
  draw(tab)
  expect tab.count(css(".answer")) == 0
  expect not has_signpost(tab, at(21, 14), shift: -1.03) and not has_signpost(tab, at(20, 14))

  tap(tab, (21.5, 14.5))
  point_at(tab, slate)
  tab.press("e")
  for x in [3.5, 6.5] {
    expect tab.count(css(".toast")) == 0
    tap(tab, (x, 2.5))
  }

  draw(tab)
  expect has_signpost(tab, at(20, 14)) and tab.has_text(css(".toast"), "only room for 3")
}

// With all of the labyrinth showing, a cell takes 8.97 pixels, and a slate is 31 by 26 of them.
test "in a narrow window, a tap just inside any corner of a slate is one on its signpost" {
  set_time_limit(720s)
  tab = paused_at(10s)
  tab.resize(390, 780)
  wait(500ms)
  tab.click("Signs")
  tap(tab, (21.5, 14.5))
  draw(tab)
  (x, y, pixel) = (19.51, 14.25, 1.0 / 8.97)
  for side in [-1.0, 1.0] {
    expect is_chalk(color_at(tab, (x + side * 14.6 * pixel, y)))
    expect is_chalk(color_at(tab, (x, y + side * 12.0 * pixel)))
  }

  for (dx, dy) in [(-1.0, -1.0), (1.0, -1.0), (-1.0, 1.0), (1.0, 1.0)] {
    corner = (x + dx * 14.5 * pixel, y + dy * 12.0 * pixel)
    tab.click("Ask")
    tap(tab, corner)
    expect tab.is_visible("It's blank.")
    tab.click("Signs")
    tap(tab, corner)
    expect tab.count(css(".answer")) == 0
    tap(tab, (21.5, 14.5))
  }
}

// ## Slates that overlap

test "a blank slate beside hay neither hides its neighbor nor shows its pennant" {
  set_time_limit(720s)
  tab = paused_at(5s)
  tab.click("Hurry")
  tab.click("Signs")
  tap(tab, (20.5, 14.5))
  tab.click("Hay")
  drag(tab, (21.5, 14.5), (0.5, 0.5))
  go_on_for(tab, 2s)
  drag(tab, (0.5, 0.5), (21.5, 14.5))
  tab.click("Signs")
  tap(tab, (21.5, 14.5))
  for _ in 0..3 { tab.click(role(:button, "Zoom in")) }
  tab.click("Ask")
  draw(tab)

  // These taps are a tenth of a cell apart, and north of the cells, so only slates answer them.
  var chalked = 0, blank = 0, pennant = 0
  for step in 0..36 {
    x = 19.75 + F64(step) / 10.0
    color = color_at(tab, zoomed((x, 14.15), 8.0))
    tap(tab, zoomed((x, 13.85), 8.0))
    if tab.is_visible("It's blank.") {
      blank += 1
      expect not is_dyed(color, :saffron)
    } else if tab.texts(css(".notices li")) == ["No hay at Saffron, 1 s ago"] {
      chalked += 1
      if is_dyed(color, :saffron) { pennant += 1 }
    }
  }

  expect chalked >= 5 and blank >= 5 and pennant > 0
}

fn narrow_after_saffron_has_gone() -> BrowserTab {
  tab = after_saffron_has_gone()
  go_on_for(tab, 2s)
  tab.resize(390, 780)
  wait(500ms)
  tab.click("Signs")
  tab
}

fn press_e_on(tab: BrowserTab, cell: Cell) {
  point_at(tab, cell_middle(cell))
  tab.press("e")
}

// How many of 49 spots are Saffron, all over a slate in the narrow window and into its corners.
fn saffron_on_slate(tab: BrowserTab, cell: Cell) -> Int {
  List.filled_by(49, k => k).count(k => {
    (dx, dy) = (F64(k % 7 - 3) * 0.56, F64(k / 7 - 3) * 0.46)
    is_dyed(color_at(tab, within(cell, 0.5 + dx, 0.25 + dy)), :saffron)
  })
}

test "in a narrow window, a blank slate hides what it covers of a pennant, until it's pulled up" {
  set_time_limit(720s)
  tab = narrow_after_saffron_has_gone()
  draw(tab)
  whole = saffron_on_slate(tab, at(21, 14))
  press_e_on(tab, at(22, 14))
  draw(tab)
  expect saffron_on_slate(tab, at(22, 14)) == 0

  press_e_on(tab, at(22, 14))
  draw(tab)
  expect whole > 5 and saffron_on_slate(tab, at(21, 14)) == whole
  go_on_for(tab, 23s)
  expect all_time(tab) == Totals { suppers: 902, wasted_trips: 16, turned_back: 451 }
}

test "from whichever side a blank slate covers another, no pennant shows where it takes a tap" {
  set_time_limit(720s)
  tab = narrow_after_saffron_has_gone()
  for (x, y) in [
    (19, 13), (20, 13), (21, 13), (23, 13), (20, 14), (19, 15), (21, 15), (22, 15), (23, 15),
  ] {
    press_e_on(tab, at(x, y))
    draw(tab)
    expect (x, y, saffron_on_slate(tab, at(x, y))) == (x, y, 0)
    press_e_on(tab, at(x, y))
  }
}
