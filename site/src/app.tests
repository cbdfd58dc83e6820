// Watches the world run, and looks at what's drawn.
import test_tabs { css, wait }
import ./life/rumors
import ./rules/carving
import ./rules/dye { Dye }
import ./rules/grid { Cell, Heading }
import ./rules/samples { at }
import ./scene/figures
import ./scene/lens { middle_of }
import ./scene/marks
import ./testing/driving { drag, go_on_for, open_page, paused_at }
import ./testing/looking { brightness, color_at, draw, has_outline, is_dyed, is_stone, is_straw }
import ./testing/places { as_place, thread_in, tunic_of, within }
import ./testing/reading { all_time, row_of, stacks }
import ./testing/twin { is_in_view, loners, world_after }

with test_tabs

test "walls are drawn where the maze has them, with the sea outside" {
  set_time_limit(480s)
  tab = open_page()
  draw(tab)
  world = world_after(500ms)
  for x in 0..42 {
    for side in [Heading.north, :east] {
      edge = within(at(x, 1), 0.5 + F64(side.dx) / 2.0, 0.5 + F64(side.dy) / 2.0)
      if is_in_view(world, edge) {
        is_walled = world.labyrinth.maze.step(at(x, 1), side) is none
        expect is_stone(color_at(tab, edge)) == is_walled
      }
    }
  }

  sea = color_at(tab, (-0.6, 10.0))
  expect sea.b > sea.r + 10 and sea.b < 90
}

test "each haystack is drawn in its cell, under a pennant of its color" {
  set_time_limit(480s)
  tab = open_page()

  // Once the gossip starts, a spark may fly in front of a stack.
  tab.click("Pause")
  draw(tab)
  for stack in world_after(0s).labyrinth.hay.stacks {
    expect is_straw(color_at(tab, within(stack.place, 0.4, 0.55)))
    expect is_dyed(color_at(tab, within(stack.place, 0.7, -0.48)), stack.dye)
  }
}

test "each minotaur is drawn in his cell, wearing the color of his story" {
  set_time_limit(480s)
  tab = open_page()
  wait(8s)
  draw(tab)
  world = world_after(8500ms)
  var dyes = Set<Dye?>()
  for who in loners(world)[..60] {
    (feet, mind) = (figures.place_of(world, who, 0), world.labyrinth.minds[who])
    expect (feet - middle_of(mind.at)).max_abs_component() < 1.5
    tunic = color_at(tab, tunic_of(world, who))
    match mind.story {
      some(story) => expect is_dyed(tunic, story.sighting.dye) and brightness(tunic) > 180
      none => expect 90 < brightness(tunic) < 150
    }

    dyes.add(mind.story?.sighting.dye)
  }

  expect dyes.size == 6
}

test "a rumor's thread runs the way that its believers would go, and other floors are dark" {
  set_time_limit(480s)
  tab = open_page()
  wait(3s)
  draw(tab)
  world = world_after(3500ms)
  var lit = 0, dark = 0
  for cell in grid.all_cells() {
    [who] = world.herd.crowd.in_cell(cell) else continue
    story = world.labyrinth.minds[who].story
    heading = story?.next_step()
    if not is_in_view(world, thread_in(cell, heading)) { continue }
    floor = color_at(tab, thread_in(cell, heading))
    if story is some(known)
        and heading is not none
        and world.labyrinth.now - world.herd.bodies[who].started > 5 {
      expect is_dyed(floor, known.sighting.dye) and brightness(floor) > 80
      lit += 1
    } else if carving.courtyards.all(stack => stack.distance_to(cell) > 14) {
      expect brightness(floor) < 60
      dark += 1
    }
  }

  expect lit >= 5 and dark >= 1
}

test "sparks fly where news is being passed on" {
  set_time_limit(480s)
  tab = open_page()
  wait(1s)
  draw(tab)
  world = world_after(1500ms)
  sparks = marks.of_herd(world, 0).filter(mark => mark.radius > 0.25 and mark.shape == :spark)
  expect sparks.size > 20
  for spark in sparks[..20] { expect brightness(color_at(tab, as_place(spark.at))) > 235 }
}

test "hay that has run out leaves an outline, where minotaurs stand under question marks" {
  set_time_limit(720s)
  tab = open_page()
  wait(44s)
  draw(tab)
  world = world_after(44500ms)
  gone = rumors.tally(world.labyrinth).filter(rumor => rumor.is_outdated() and rumor.believers > 60)
  expect gone.size >= 2
  for rumor in gone {
    expect has_outline(tab, rumor.topic.place, rumor.topic.dye, brighter_than: 190)
    expect not is_straw(color_at(tab, within(rumor.topic.place, 0.5, 0.63)))
  }

  // Marks overlap in a crowd, and the last one is drawn on top.
  question = marks.of_herd(world, 0)
      .last_where(mark => mark.shape == :question and mark.radius > 0.23)
    else panic("nobody has been let down")
  expect brightness(color_at(tab, as_place(question.at))) > 200
}

test "a haystack shrinks as it's eaten, and its pennant sinks with it" {
  set_time_limit(720s)
  tab = open_page()
  wait(30s)
  draw(tab)
  stack =
    world_after(30500ms).labyrinth.hay.stacks.min_by(stack => stack.portions) else panic("no hay")
  expect stack.portions < 50
  expect is_straw(color_at(tab, within(stack.place, 0.4, 0.65)))
  pennant = color_at(tab, within(stack.place, 0.65, -0.23))
  expect is_dyed(pennant, stack.dye) and brightness(pennant) > 200
}

test "a crowd shows its believers' color at every zoom" {
  set_time_limit(720s)
  expect world_after(170s).herd.crowd.in_cell(Cell { x: 38, y: 7 }).size == 71
  tab = paused_at(170s)
  tab.click("Ask")
  for zoom in [1.0, 2.0, 4.0, 8.0] {
    draw(tab)
    colors = List.filled_by(
      25,
      k => color_at(tab, (38.5 + F64(k % 5 - 2) * 0.15 * zoom, 7.3 + F64(k / 5 - 2) * 0.12 * zoom)),
    )

    // From close up, some of these points fall on the dark lines between figures.
    lit = colors.filter(color => brightness(color) > 110)
    expect lit.size > 12 and lit.count(color => is_dyed(color, :orchid)) * 4 >= lit.size * 3
    if zoom == 8.0 { break }

    // The drag brings the crowd back to where it was on the canvas.
    tab.click("Zoom in")
    drag(tab, (38.5, 7.3), (21.0, 14.0))
  }

  expect tab.is_disabled("Zoom in")
}

// A reader's count may be off, and he may set the stack down anywhere.
test "README.md's first thing to try works as it says" {
  set_time_limit(720s)
  (count, to) = each((3s, (14.5, 3.5)), (5s, (0.5, 0.5)), (10s, (38.5, 14.5)))
  tab = open_page()
  wait(count)
  tab.click("Pause")
  expect stacks(tab) == 5
  drag(tab, (21.5, 14.5), to)
  expect tab.texts(css(".outdated .name")) == ["Saffron"] and row_of(tab, "Lime").ends_with(" 0")

  go_on_for(tab, 10s)
  draw(tab)
  expect has_outline(tab, at(21, 14), :saffron) and all_time(tab).wasted_trips > 10
  expect not row_of(tab, "Lime").ends_with(" 0")
}
