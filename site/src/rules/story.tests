import ./samples { at, open_field, set_wall }

// The steps are given in the order that they're walked.
fn story_of(place: Cell, steps: [Heading], seen_at: Int = 100) -> Story {
  Story { sighting: Sighting { place, dye: :mint, seen_at }, route: steps.reversed() }
}

test "the fresher story is better however long its route, and a tie goes to the shorter" {
  near = story_of(at(1, 0), [:east])
  far = story_of(at(3, 0), [:east, :east, :east])
  fresh_and_far = story_of(at(3, 0), [:east, :east, :east], seen_at: 101)
  expect fresh_and_far.is_better_than(near) and not near.is_better_than(fresh_and_far)
  expect near.is_better_than(far) and not far.is_better_than(near)
  expect not near.is_better_than(near)
}

test "a story gains a step behind the teller, and loses one ahead of him" {
  (field, story) = (open_field(), story_of(at(7, 6), [:east, :east, :south]))
  expect story.adapted(at(5, 5), at(5, 5), field) == story
  expect story.adapted(at(5, 5), at(6, 5), field) == story_of(at(7, 6), [:east, :south])
  expect story.adapted(at(5, 5), at(5, 4), field)
    == story_of(at(7, 6), [:south, :east, :east, :south])
}

test "a route that comes round to the listener is cut short" {
  story = story_of(at(4, 6), [:east, :south, :west, :west])
  expect story.adapted(at(5, 5), at(5, 6), open_field()) == story_of(at(4, 6), [:west])
}

test "a story doesn't pass through a wall, or across a gap" {
  var maze = open_field()
  set_wall(edit maze, at(5, 5), :north, false)
  story = story_of(at(6, 5), [:east])
  expect story.adapted(at(5, 5), each(at(5, 4), at(3, 5), at(4, 4)), maze) is none
}

test "a route crosses the edge of each of its steps, and no other" {
  route = story_of(at(6, 6), [:east, :east, :south, :west]).route
  edges = grid.all_cells().flat_map(cell => [true, false].map(is_north => Edge { cell, is_north }))
  expect edges
      .filter(edge => crosses(route, at(5, 5), edge))
      .map(edge => (edge.cell, edge.is_north))
    == [(at(6, 5), false), (at(7, 5), false), (at(7, 6), true), (at(7, 6), false)]
}

test "a route of 26 steps can be remembered, and one of 27 can't" {
  field = open_field()
  story = story_of(at(30, 0), List.filled(25, Heading.east))
  longest = story.adapted(at(5, 0), at(4, 0), field) else panic("it should fit")
  expect longest.route.size == 26
  expect longest.adapted(at(4, 0), at(3, 0), field) is none
  expect longest.adapted(at(4, 0), at(5, 0), field) == story
}
