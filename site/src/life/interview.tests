import ../rules/hay { Sighting }
import ../rules/maze
import ../rules/samples { at, open_field }

// From (5, 5), it goes two east, one south and one east.
const winding = Story {
  sighting: Sighting { place: Cell { x: 8, y: 6 }, dye: :mint, seen_at: 0 },
  route: [:east, :south, :east, :east],
}

test "a route is told as straight runs, in the order that they're walked" {
  expect legs_of(winding).map(leg => (leg.heading, leg.steps))
    == [(Heading.east, 2), (Heading.south, 1), (Heading.east, 1)]
  expect legs_of(Story { ..winding, route: [] }) == []
}

test "a story is judged by the hay and the walls as they are now" {
  var labyrinth = Labyrinth.new(open_field(), [])
  expect judge(winding, at(5, 5), labyrinth) == :hay_gone
  expect labyrinth.deliver_stack(at(8, 6), :mint)
  expect judge(winding, at(5, 5), labyrinth) == :sound
  labyrinth.set_open(maze.Edge { cell: at(7, 6), is_north: true }, false)
  expect judge(winding, at(5, 5), labyrinth) == :walled_off
}

fn steps_of(legs: [Leg]) -> List<Heading> {
  legs.flat_map(leg => List.filled(leg.steps, leg.heading))
}

test "each minotaur who's asked gives his own directions, and the sighting's true age" {
  var world = World.new(1, population: 600)
  for _ in 0..300 { world.step() }
  var old_stories = 0
  for who, mind in world.labyrinth.minds {
    story = mind.story else continue
    directions = ask(world, who).directions else panic("he has a story")
    expect steps_of(directions.legs) == story.route.reversed()
    expect directions.seen_at == story.sighting.seen_at and directions.verdict == :sound
    if directions.seen_at < 200 { old_stories += 1 }
  }

  expect old_stories > 10
}
