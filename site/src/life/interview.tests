import ../rules/hay { Sighting }
import ../rules/maze
import ../rules/samples { at, open_field }

// From (5, 5), it goes two east, one south and one east.
const winding = Story {
  sighting: Sighting { place: Cell { x: 8, y: 6 }, dye: :mint, seen_at: 0 },
  route: [:east, :south, :east, :east],
}

test "a route is told as straight runs, in the order that they're walked" {
  expect legs_of(winding).map(leg => (leg.heading, leg.steps))
    == [(Heading.east, 2), (Heading.south, 1), (Heading.east, 1)]
  expect legs_of(Story { ..winding, route: [] }) == []
}

test "a story is judged by the hay and the walls as they are now" {
  var labyrinth = Labyrinth.new(open_field(), [])
  expect judge(winding, at(5, 5), labyrinth) == :hay_gone
  expect labyrinth.deliver_stack(at(8, 6), :mint)
  expect judge(winding, at(5, 5), labyrinth) == :sound
  labyrinth.set_open(maze.Edge { cell: at(7, 6), is_north: true }, false)
  expect judge(winding, at(5, 5), labyrinth) == :walled_off
}
