import test_tabs { css, wait }
import ./testing/driving { ask, drag, open_page, point_at }
import ./testing/looking { brightness, color_at, draw }
import ./testing/places { thread_in }
import ./testing/twin { loners, world_after }

with test_tabs

test "a minotaur who's asked gives his directions, and they're drawn to the hay" {
  set_time_limit(720s)
  tab = open_page()
  wait(5s)
  tab.click("Pause")
  world = world_after(5s)
  who = loners(world).first_where(
    who => world.labyrinth.minds[who].story is some(story)
      and story.sighting.dye == :saffron
      and story.route.size > 10
  ) else panic("nobody far off has heard")
  ask(tab, world, who)

  answer = interview.ask(world, who)
  directions = answer.directions else panic("he has a story")
  expect tab.texts(css(".answer h2")) == [answer.name]
  expect tab.has_text(
    css("blockquote"),
    "Saffron pennant. It's come through {directions.retellings} of us",
  )
  seen_at = world.labyrinth.minds[who].story?.sighting.seen_at else panic("he has a story")
  expect seen_at <= 80 and tab.has_text(css("blockquote"), "was seen {(100 - seen_at) / 20} s ago")
  expect tab.texts(css(".legs li")) == directions.legs.map(leg => "{arrow(leg.heading)}{leg.steps}")
  expect tab.is_visible("He's right, for now.")

  draw(tab)
  var cell = world.labyrinth.minds[who].at
  for heading in (world.labyrinth.minds[who].story?.route else []).reversed()[..9] {
    cell = cell.neighbor(heading) else panic("the route leaves the labyrinth")

    // The ring round him is drawn over the start of the line.
    if cell.distance_to(world.labyrinth.minds[who].at) == 1 { continue }
    line = color_at(tab, thread_in(cell))
    expect brightness(line) > 220 and line.b > 170
  }

  tab.click("Hay")
  drag(tab, (21.5, 14.5), (41.5, 0.5))
  expect tab.is_visible("He doesn't know that it's gone.")
  tab.click("Let him be")
  expect tab.count(css(".answer")) == 0
}

test "he's no longer called right once a wall is across his way, even in the middle of a drag" {
  set_time_limit(480s)
  tab = open_page()
  wait(5s)
  tab.click("Pause")
  world = world_after(5s)
  who = loners(world).first_where(who => world.labyrinth.minds[who].story?.sighting.dye == :saffron)
    else panic("nobody has heard")
  ask(tab, world, who)
  expect tab.is_visible("He's right, for now.")

  // This goes round the saffron stack.
  tab.click("Walls")
  point_at(tab, (21.2, 14.05))
  tab.pointer_down()
  for corner in [(22.0, 14.0), (22.0, 15.0), (21.0, 15.0), (21.0, 14.0)] { point_at(tab, corner) }
  expect tab.is_visible("He doesn't know about the new wall.")
}

test "each arrow points its way on the screen" {
  expect [Heading.north, :east, :south, :west].map(heading => arrow(heading)).join("") == "↑→↓←"
}
