import ./samples { at, open_field, set_wall }

// Minotaur 0 has seen the hay at (10, 5) at tick 1, and has walked west to (7, 5). Minotaur 1
// stands behind him. It's now tick 50.
fn after_one_sighting(others: [Cell] = []) -> Labyrinth {
  var labyrinth = Labyrinth.new(open_field(), [at(9, 5), at(6, 5)] + others)
  expect labyrinth.deliver_stack(at(10, 5), :mint)
  labyrinth.tick()
  expect labyrinth.look_for_hay(0) == at(10, 5)
  for _ in 0..2 { expect labyrinth.walk(0, :west) }
  while labyrinth.now < 50 { labyrinth.tick() }
  labyrinth
}

fn Labyrinth.story_of(self, who: Size) -> story.Story {
  @minds[who].story else panic("he has no story")
}

test "a story is passed on at its own age, with the way from the listener's cell" {
  var labyrinth = after_one_sighting()
  expect not labyrinth.tell(1, 0)
  expect labyrinth.tell(0, 1)
  heard = labyrinth.story_of(1)
  expect heard.sighting.seen_at == 1 and heard.retellings == 1
  expect heard.route == List.filled(4, Heading.east)
}

test "fresher news of far hay replaces older news of near hay" {
  var labyrinth = after_one_sighting([at(7, 11)])
  expect labyrinth.deliver_stack(at(7, 12), :poppy)
  expect labyrinth.look_for_hay(2) == at(7, 12)
  for _ in 0..6 { expect labyrinth.walk(2, :north) }
  expect not labyrinth.tell(0, 2)
  expect labyrinth.tell(2, 0)
  expect labyrinth.story_of(0).sighting.dye == :poppy and labyrinth.story_of(0).route.size == 7
}

test "of two ways to the same sighting, both minotaurs end up with the shorter" {
  var labyrinth = after_one_sighting()
  expect labyrinth.tell(0, 1)
  for heading in [Heading.north, :north, :east, :south] { expect labyrinth.walk(1, heading) }
  expect labyrinth.story_of(1).route.size == 8
  expect not labyrinth.tell(1, 0) and labyrinth.tell(0, 1)
  expect labyrinth.story_of(1).route.size == 4
}

test "a story is kept until he sees the empty place, and isn't taken up again" {
  var labyrinth = after_one_sighting()
  expect labyrinth.tell(0, 1)
  expect labyrinth.move_stack(at(10, 5), at(30, 20), :poppy)
  for _ in 0..2 {
    expect labyrinth.check_story(0) is none
    expect labyrinth.walk(0, :east) and labyrinth.walk(1, :east)
  }

  expect labyrinth.check_story(0) == :hay_gone
  expect not labyrinth.tell(1, 0) and labyrinth.minds[0].story is none
}

test "he doesn't send anyone to a place that he can see is empty" {
  var labyrinth = after_one_sighting([at(8, 5)])
  expect labyrinth.move_stack(at(10, 5), at(30, 20), :poppy)
  for _ in 0..2 { expect labyrinth.walk(0, :east) }
  expect not labyrinth.tell(0, 2)
}

test "he doesn't send anyone into a wall that he's facing" {
  var labyrinth = after_one_sighting()
  labyrinth.set_open(Edge { cell: at(8, 5), is_north: false }, false)
  expect not labyrinth.tell(0, 1)
}

test "he doesn't give up a true story for fresher news of a place that he can see is empty" {
  var labyrinth = after_one_sighting([at(7, 5)])
  expect labyrinth.deliver_stack(at(7, 6), :poppy) and labyrinth.look_for_hay(2) == at(7, 6)
  expect labyrinth.walk(2, :north) and labyrinth.move_stack(at(7, 6), at(30, 20), :sky)
  expect not labyrinth.tell(2, 0) and labyrinth.story_of(0).sighting.dye == :mint
}

test "newer news of a place that let him down is welcome" {
  var labyrinth = after_one_sighting([at(9, 5)])
  labyrinth.set_open(Edge { cell: at(8, 5), is_north: false }, false)
  expect not labyrinth.walk(0, :east)
  expect labyrinth.check_story(0) == :wall_in_the_way

  labyrinth.tick()
  expect labyrinth.look_for_hay(2) == at(10, 5)
  for heading in [Heading.north, :west, :west] { expect labyrinth.walk(2, heading) }
  expect labyrinth.tell(2, 0)
  expect labyrinth.story_of(0).route.reversed() == [Heading.north, :east, :east, :south, :east]
}

test "once a wall has stopped him, he takes a way round it, but not another way through it" {
  var labyrinth = after_one_sighting([at(9, 5)])
  expect labyrinth.tell(0, 1) and labyrinth.look_for_hay(2) == at(10, 5)
  for heading in [Heading.north, :west, :west, :west] { expect labyrinth.walk(2, heading) }
  labyrinth.set_open(Edge { cell: at(8, 5), is_north: false }, false)
  expect labyrinth.check_story(0) == :wall_in_the_way

  // He steps back, out of sight of the wall.
  expect labyrinth.walk(0, :west)
  expect not labyrinth.tell(1, 0)
  expect labyrinth.tell(2, 0)
}

test "hay behind a wall can be neither seen nor eaten" {
  var maze = open_field()
  set_wall(edit maze, at(9, 5), :east, false)
  var labyrinth = Labyrinth.new(maze, [at(9, 5), at(11, 5)])
  expect labyrinth.deliver_stack(at(10, 5), :mint)
  expect labyrinth.look_for_hay(0) is none and not labyrinth.eat(0, at(10, 5))
  expect labyrinth.look_for_hay(1) == at(10, 5) and labyrinth.eat(1, at(10, 5))
}

test "of two stacks in sight, he prefers the one in his own cell, whichever came first" {
  var labyrinth = Labyrinth.new(open_field(), [at(9, 5)])
  (first, second) = each((at(9, 5), at(10, 5)), (at(10, 5), at(9, 5)))
  expect labyrinth.deliver_stack(first, :mint) and labyrinth.deliver_stack(second, :poppy)
  expect labyrinth.look_for_hay(0) == at(9, 5) and labyrinth.story_of(0).route == []
}

// ## Carrying

test "one who's set down on his route keeps the rest of it, even beyond a new wall" {
  var labyrinth = after_one_sighting()
  labyrinth.set_open(Edge { cell: at(8, 5), is_north: false }, false)
  (x, before) = (each(8, 9, 10), labyrinth.story_of(0))
  labyrinth.carry(0, at(x, 5))
  expect labyrinth.story_of(0) == Story { ..before, route: List.filled(10 - x, Heading.east) }
}

test "one who's set down a step away knows the way back, unless that's through a wall" {
  var labyrinth = after_one_sighting()
  is_open = each(true, false)
  labyrinth.set_open(Edge { cell: at(7, 5), is_north: true }, is_open)
  labyrinth.carry(0, at(7, 4))
  expect labyrinth.minds[0].story?.route
    == (if is_open { [Heading.east, :east, :east, :south] } else { none })
}

test "anywhere else he forgets his story, but isn't let down, and will hear it again" {
  var labyrinth = after_one_sighting()
  expect labyrinth.tell(0, 1)
  other = copy labyrinth.minds[1]
  labyrinth.carry(0, at(5, 5))
  expect labyrinth.minds == [Mind.new(at(5, 5)), other]
  expect labyrinth.tell(1, 0) and labyrinth.story_of(0).route.size == 5
}

test "a rumor of hay that has gone ends if its last believer is carried off his route" {
  var labyrinth = after_one_sighting([at(9, 5)])
  expect labyrinth.look_for_hay(2) == at(10, 5) and labyrinth.plant(at(9, 5))
  expect labyrinth.move_stack(at(10, 5), at(30, 20), :poppy)
  labyrinth.tick()
  expect labyrinth.check_story(2) == :hay_gone
  labyrinth.chalk(2, 0)
  expect labyrinth.read_signpost(2, 0) is none and labyrinth.warning_of(2) is not none

  labyrinth.carry(0, at(20, 20))
  expect not labyrinth.has_rumor_at(at(10, 5)) and labyrinth.warning_of(2) is none
  expect labyrinth.as_shown(labyrinth.signposts[0]).notices == []
}
