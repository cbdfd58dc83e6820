// Zooms, pans and follows.
import test_tabs { css, role, wait }
import ./testing/driving { ask, drag, open_page, paused_at }
import ./testing/looking { color_at, draw, is_dyed, is_straw }
import ./testing/twin { loners, named, world_after }

with test_tabs

test "zooming in enlarges the middle of the labyrinth, and a drag moves it" {
  set_time_limit(480s)
  tab = open_page()
  wait(250ms)
  tab.click("Zoom in")
  drag(tab, (30.0, 20.0), (34.0, 18.0))
  draw(tab)

  // The middle stack stands at (21.5, 14.5), and its pennant is a cell above that.
  expect is_straw(color_at(tab, (25.8, 13.1)))
  expect is_dyed(color_at(tab, (26.4, 11.04)), :saffron)
}

test "a minotaur with no story says so, and is followed until the view is moved" {
  set_time_limit(480s)
  tab = open_page()
  wait(500ms)
  tab.click("Pause")
  world = world_after(500ms)
  ask(
    tab,
    world,
    loners(world).first_where(who => world.labyrinth.minds[who].story is none)
      else panic("all know"),
  )
  expect tab.has_text(css("blockquote"), "I've no idea")

  tab.click("Follow him")
  wait(500ms)
  expect tab.attribute("Follow him", "aria-pressed") == "true" and not tab.is_disabled("Zoom out")
  drag(tab, (10.0, 10.0), (15.0, 10.0))
  expect tab.attribute("Follow him", "aria-pressed") == "false"
}

test "he's still followed after zooming, but not once the keys have moved the pointer" {
  set_time_limit(480s)
  tab = paused_at(5s)
  ask(tab, world_after(5s), named("Basias the Earnest"))
  follow = role(:button, "Follow him")
  tab.click(follow)
  for key in ["+", "-"] {
    tab.press(key)
    expect tab.attribute(follow, "aria-pressed") == "true"
  }

  tab.press("w")
  expect tab.attribute(follow, "aria-pressed") == "false"
  expect tab.texts(css(".answer h2")) == ["Basias the Earnest"]
}
