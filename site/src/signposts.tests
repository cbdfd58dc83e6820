// Plants signposts on the page, and looks at what comes of it.
import test_tabs { BrowserTab, css, in_row, wait }
import ./looking {
  brightness, color_at, drag, draw, has_signpost, is_dyed, is_straw, open_page, paused_at, tap,
}
import ./rules/samples { at }

with test_tabs

fn turned_back(tab: BrowserTab) -> Int {
  tab.texts(css(".total"))[2].to_int() else panic("no count")
}

test "three signposts can be planted, by pointer or by keys, and a new labyrinth has none" {
  set_time_limit(720s)
  tab = open_page()
  wait(500ms)
  for key in ["4", "d", "e"] { tab.press(key) }
  for x in [3.5, 6.5] { tap(tab, (x, 2.5)) }
  expect tab.count(css(".toast")) == 0
  tap(tab, (9.5, 2.5))
  expect tab.has_text(css(".toast"), "only room for 3 signposts")
  draw(tab)
  places = [at(22, 14), at(3, 2), at(6, 2), at(9, 2)]
  expect places.map(place => has_signpost(tab, place)) == [true, true, true, false]

  for x in [3.5, 9.5] { tap(tab, (x, 2.5)) }
  draw(tab)
  expect places.map(place => has_signpost(tab, place)) == [true, false, true, true]

  tab.click("Hay")
  drag(tab, (21.5, 14.5), (0.5, 0.5))
  wait(2s)
  expect turned_back(tab) > 0
  tab.click("New labyrinth")
  tab.click("Start a new one")
  draw(tab)
  expect not places.any(place => has_signpost(tab, place))
  expect turned_back(tab) == 0 and tab.texts(css(".recent"))[2] == "0 last min"
}

// The cloth of a signpost's only pennant, when that's in the middle of the labyrinth.
fn lone_pennant(tab: BrowserTab) -> test_tabs.TestColor { color_at(tab, 21.25, 14.15) }

// At 5 s, a signpost is planted in the Saffron stack's cell, and that's taken away.
fn after_saffron_has_gone() -> BrowserTab {
  tab = paused_at(5s)
  tab.click("Hurry")
  tab.click("Signs")
  tap(tab, (21.5, 14.5))
  tab.click("Hay")
  drag(tab, (21.5, 14.5), (0.5, 0.5))
  tab
}

fn go_on_for(tab: BrowserTab, time: Duration) {
  tab.click("Pause")
  wait(time)
  tab.click("Pause")
}

test "a signpost shows a pennant in its notice's color, for as long as that rumor is listed" {
  set_time_limit(720s)
  tab = after_saffron_has_gone()
  draw(tab)
  expect has_signpost(tab, at(21, 14)) and brightness(lone_pennant(tab)) < 50

  go_on_for(tab, 2s)
  for (picked, is_lit) in [("Mint", false), ("Saffron", true)] {
    tab.click(in_row(picked, css("button")))
    draw(tab)
    expect is_dyed(lone_pennant(tab), :saffron) and (brightness(lone_pennant(tab)) > 130) == is_lit
  }

  go_on_for(tab, 23s)
  draw(tab)
  expect turned_back(tab) > 300 and not tab.is_visible("Saffron")
  expect has_signpost(tab, at(21, 14)) and brightness(lone_pennant(tab)) < 50
}

test "a signpost and a stack in one cell can both be seen, in a crowd or at the shore" {
  set_time_limit(720s)
  tab = paused_at(10s)
  tap(tab, (0.5, 0.5))
  tab.click("Signs")
  for place in [(21.5, 14.5), (0.5, 0.5)] { tap(tab, place) }
  tab.click("Hay")
  draw(tab)
  expect has_signpost(tab, at(21, 14), shift: -1.03) and is_straw(color_at(tab, 21.55, 14.55))
  expect has_signpost(tab, at(0, 0), shift: 1.03) and is_straw(color_at(tab, 0.35, 0.55))
}
