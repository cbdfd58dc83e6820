import shading { vec2 }
import ./hints
import ./rules/samples { at }

fn holding(tool: Tool) -> Hand { Hand { tool } }

fn Hand.sweep(edit self, from: Vec2, to: Vec2, edit world: World) {
  @press(from, world)
  @drag(to, Viewport.new(), edit world)
  @release(to, edit world)
}

fn places(world: World) -> List<Cell> { world.labyrinth.hay.stacks.map(stack => stack.place) }

// A small world whose inner walls are all open, or all closed.
fn plain_world(is_open: Bool) -> World {
  var world = World.new(1, population: 1)
  for cell in grid.all_cells() {
    for side in Heading.all {
      if edge_of(cell, side) is some(edge) { world.set_open(edge, is_open) }
    }
  }

  world
}

// The inner edges that are open, or closed, as the cell and the side of it.
fn edges(world: World, are_open: Bool) -> List<(Cell, Heading)> {
  grid.all_cells()
    .flat_map(cell => [(cell, Heading.north), (cell, Heading.west)])
    .filter(
      ((cell, side)) => edge_of(cell, side) is some(edge)
        and world.labyrinth.maze.is_open(edge) == are_open
    )
}

test "a stack is dragged to the cell where it's let go" {
  var world = plain_world(true), hand = holding(:hay)
  hand.sweep(vec2(21.9, 14.1), vec2(3.2, 9.9), edit world)
  expect places(world).has(at(3, 9)) and not places(world).has(at(21, 14))
}

test "whichever stack is grabbed is the one that moves" {
  var world = plain_world(true), hand = holding(:hay), expected = places(world)
  grabbed = each(0..5)
  hand.sweep(middle_of(expected[grabbed]), vec2(3.2, 9.9), edit world)
  expected[grabbed] = at(3, 9)
  expect places(world) == expected
}

test "of two stacks side by side, the nearer is grabbed" {
  var world = plain_world(true)
  expect world.add_stack(at(22, 14))
  expect stack_near(vec2(21.9, 14.5), world) == at(21, 14)
  expect stack_near(vec2(22.1, 14.5), world) == at(22, 14)
}

test "a stack stays put if it's dropped in the sea or on another, or the drag is called off" {
  var world = plain_world(true), hand = holding(:hay)
  before = copy world.labyrinth.hay.stacks
  hand.sweep(vec2(21.5, 14.5), each(vec2(-0.2, 9), vec2(7.5, 6.5), vec2(21.6, 14.6)), edit world)
  hand.press(vec2(21.5, 14.5), world)
  hand.let_go()
  hand.release(vec2(3, 3), edit world)
  expect world.labyrinth.hay.stacks == before
}

test "a tap on the floor adds a stack, until there are eight" {
  var world = plain_world(true), hand = holding(:hay)
  for x in 1..=3 { hand.tap(vec2(F32(x * 3), 1.5), edit world) }
  expect hand.tap(vec2(12, 1.5), edit world) fails Refusal.too_many_stacks
  expect places(world)[5..] == [at(3, 1), at(6, 1), at(9, 1)]
}

test "a tap opens the nearest wall, and another closes it" {
  var world = plain_world(false), hand = holding(:walls)
  hand.tap(vec2(4.9, 2.7), edit world)
  expect edges(world, true) == [(at(5, 2), Heading.west)]
  hand.tap(vec2(5.2, 2.4), edit world)
  expect edges(world, true) == []
}

test "a drag from a wall leaves a tunnel that can be walked" (x: grid.Column, y: grid.Row) {
  var world = plain_world(false), hand = holding(:walls)
  hand.sweep(vec2(10.9, 10.5), middle_of(at(x, y)), edit world)
  steps = steps_along(vec2(10.9, 10.5), middle_of(at(x, y)))

  // The wall that was pressed is to the east, so a tunnel that sets off west opens it as well.
  behind = if steps.first()?.1 == :west { 1 } else { 0 }
  expect edges(world, true).size == at(10, 10).distance_to(at(x, y)) + behind

  var cell = at(10, 10)
  for (_, heading) in steps {
    cell = world.labyrinth.maze.step(cell, heading) else panic("the tunnel is blocked")
  }

  expect cell == at(x, y)
}

test "a drag from a gap builds along the way, in either direction and out to the shore" {
  (a, b) = (vec2(39.1, 5.1), vec2(41.9, 5.1))
  var world = plain_world(true), hand = holding(:walls)
  (from, to) = each((a, b), (b - vec2(0.1, 0), a))
  hand.sweep(from, to, edit world)
  expect edges(world, false) == [39, 40, 41].map(x => (at(x, 5), Heading.north))
}

test "a drag from a gap builds north and south too" {
  (a, b) = (vec2(10.1, 5.2), vec2(10.1, 7.8))
  var world = plain_world(true), hand = holding(:walls)
  (from, to) = each((a, b), (b, a))
  hand.sweep(from, to, edit world)
  expect edges(world, false) == [5, 6, 7].map(y => (at(10, y), Heading.west))
}

// The edges that are changed by a drag through some places with the Walls tool.
fn changed_by(path: [Vec2], start: World) -> List<(Cell, Heading)> {
  var world = copy start, hand = holding(:walls)
  hand.press(path[0], world)
  for place in path[1..] { hand.drag(place, Viewport.new(), edit world) }
  hand.release(path[path.size - 1], edit world)
  (before, after) = (Set.of(edges(start, true)), Set.of(edges(world, true)))
  (
    edges(world, true).filter(edge => not before.has(edge))
      + edges(start, true).filter(edge => not after.has(edge))
  )
}

test "a tunnel opens the wall that it starts on, from either side of its middle" {
  expect changed_by([vec2(each(2.95, 3.05), 1.5), vec2(6.5, 1.5)], World.new(1, population: 1))
    == [(at(3, 1), Heading.west), (at(6, 1), Heading.west)]
}

test "a tunnel that sets off along a wall leaves it standing" {
  expect changed_by([vec2(3.05, 1.5), vec2(3.05, 3.5)], World.new(1, population: 1))
    == [(at(3, 3), Heading.north)]
}

test "a new wall closes the gap that it starts on, even from past its middle" {
  expect changed_by([vec2(8.55, 1.02), vec2(10, 1.02)], World.new(1, population: 1))
    == [(at(8, 1), Heading.north), (at(9, 1), Heading.north)]
}

type Count = Int where 1 <= it <= 8

// The press is inside one side of a cell, to the left or the right of its middle. The pointer then
// goes straight for some cells, in some number of moves.
test "a straight drag changes what it passes, and what was pressed if that's in line with it" (
  cell: Cell,
  side: Heading,
  is_left: Bool,
  heading: Heading,
  cells: Count,
  moves: Count,
  is_building: Bool,
) {
  set_time_limit(120s)
  (out, way) = (direction_of(side), direction_of(heading))
  from = middle_of(cell) + out * 0.45 + vec2(out.y, -out.x) * (if is_left { 0.05 } else { -0.05 })
  path = List.filled_by(moves + 1, k => from + way * F32(cells) * F32(k) / F32(moves))
  start = if is_building { (from + 0.5).map(floor) } else { middle_of(cell) }
  passed = List.filled_by(cells, k => start + way * (F32(k) + 0.5)).filter_map(edge_near)
  is_across = heading == side or heading == side.opposite()
  expected = match edge_of(cell, side) {
    some(pressed) => if is_across != is_building { passed + [pressed] } else { passed }
    none => []
  }

  changed = changed_by(path, plain_world(is_building)).filter_map(((c, s)) => edge_of(c, s))
  expect changed.all(edge => expected.has(edge)) and expected.all(edge => changed.has(edge))
}

test "a drag that sets off another way leaves what was pressed, even if it comes back in line" {
  tunnel = [vec2(3.05, 1.5), vec2(3.5, 2.5), vec2(3.5, 1.5), vec2(4.5, 1.5)]
  expect changed_by(tunnel, plain_world(false))
    == [(at(4, 1), Heading.west), (at(3, 2), Heading.north)]
  wall = [vec2(8.55, 1.02), vec2(9, 2), vec2(9, 1), vec2(10, 1)]
  expect changed_by(wall, plain_world(true))
    == [(at(9, 1), Heading.north), (at(9, 1), Heading.west)]
}

// Holds keys down until the pointer is in the northwest corner, and then counts off from there.
fn Hand.count_off(edit self, east: Int, south: Int) -> Vec2 {
  var place = vec2(12.3, 4.9)
  for (heading, times) in [
    (Heading.west, 30),
    (Heading.north, 30),
    (Heading.east, east),
    (Heading.south, south),
  ] {
    for _ in 0..times {
      @nudge(place, heading)
      place = @at else panic("the pointer is lost")
    }
  }

  place
}

test "the keyboard reaches every cell and every wall" (x: grid.Column, y: grid.Row) {
  var hand = holding(each(Tool.hay, Tool.signs))
  expect cell_under(hand.count_off(x, y)) == at(x, y)
  hand.tool = :walls
  expect edge_near(hand.count_off(2 * x, 2 * y - 1)) == edge_of(at(x, y), :north)
  if x > 0 {
    expect edge_near(hand.count_off(2 * x - 1, 2 * y)) == edge_of(at(x, y), :west)
  }

  expect hand.count_off(100, 100) == vec2(41.5, 27.5)
}

test "a tap on a minotaur asks him, even in a crowd, and one at sea asks nobody" {
  var world = World.new(1), hand = holding(:ask)
  for who in 0..200 {
    hand.tap(figures.chest_of(world, who, 0), edit world)
    expect hand.asked == :minotaur(who)
  }

  hand.tap(vec2(-3, 5), edit world)
  expect hand.asked == :nobody
}

test "a tap with Signs plants in its cell or pulls up what's there, and a drag does neither" {
  var world = World.new(1, population: 1), hand = holding(:signs)
  hand.sweep(vec2(3.5, 3.5), vec2(5.5, 3.5), edit world)
  hand.tap(vec2(-0.2, 3.5), edit world)
  expect not world.has_changes()
  for x in [20.9, 21.1, 22.5] { hand.tap(vec2(F32(x), 14.5), edit world) }
  expect hand.tap(vec2(23.1, 14.5), edit world) fails Refusal.too_many_signposts
  hand.tap(vec2(20.1, 14.9), edit world)
  expect world.labyrinth.signposts.map(post => post.place) == [at(21, 14), at(22, 14)]
  expect world.has_changes() and places(world) == places(World.new(1, population: 1))
}

test "a signpost answers for its whole cell, until it's pulled up" {
  var world = World.new(1), hand = holding(:ask)
  cell = world.labyrinth.minds[0].at
  expect world.plant(cell) and world.plant(at(0, 0))
  hand.tap(figures.chest_of(world, 0, 0), edit world)
  expect hand.asked == :signpost(cell)
  hand.tool = :signs
  hand.tap(vec2(0.5, 0.5), edit world)
  expect hand.asked == :signpost(cell)
  for _ in 0..2 {
    hand.tap(middle_of(cell), edit world)
    expect hand.asked == :nobody
  }
}

// ## Carrying

fn about_to_carry(who: Size) -> Hand {
  var hand = Hand { tool: :walls, asked: :minotaur(who) }
  hand.prepare_to_carry()
  expect hand.tool == :ask and hand.is_about_to_carry()
  hand
}

test "a tap or E sets him down in any cell, even one with hay or a signpost" {
  var world = World.new(1), hand = about_to_carry(7)
  expect world.plant(at(41, 27))
  cell = each(at(21, 14), at(41, 27), world.labyrinth.minds[8].at)
  place = middle_of(cell) + 0.45
  if each(true, false) { hand.tap(place, edit world) } else { hand.use_tool(place, edit world) }

  expect world.labyrinth.minds[7].at == cell and hand.asked == :minotaur(7)
}

test "neither a drag, nor a pinch, nor choosing Ask again calls it off" {
  var world = World.new(1, population: 1), hand = about_to_carry(0)
  hand.sweep(vec2(21.5, 14.5), vec2(3.5, 3.5), edit world)
  hand.let_go()
  hand.choose(:ask)
  hand.prepare_to_carry()
  expect hand.asked == :to_carry(0) and not world.has_changes()
  hand.choose(each(Tool.hay, Tool.walls, Tool.signs))
  expect hand.asked == :minotaur(0)
}

test "in the middle of a step, a tap on him or on the cell that he's bound for calls it off" {
  var world = World.new(1, population: 200)
  for _ in 0..30 { world.step() }
  for who in 0..200 {
    for place in [
      figures.place_of(world, who, 0),
      figures.chest_of(world, who, 0),
      middle_of(world.labyrinth.minds[who].at),
      vec2(-0.2, 9),
    ] {
      var hand = about_to_carry(who)
      hand.tap(place, edit world)
      expect hand.asked == :minotaur(who)
    }
  }

  expect not world.has_changes()
}

test "once he's drawn clear of the cell that he's leaving, he can be carried back to it" {
  var world = World.new(1, population: 1), hand = about_to_carry(0)
  for _ in 0..20 { world.step() }
  while world.herd.bodies[0].ends > world.labyrinth.now + 1 { world.step() }
  left = world.herd.bodies[0].came_from
  hand.tap(middle_of(left), edit world)
  expect world.labyrinth.minds[0].at == left and world.has_changes()
}

test "the keyboard goes by whole cells while one is being chosen" {
  var hand = about_to_carry(0)
  expect hand.count_off(3, 2) == vec2(3.5, 2.5)
}

test "a signpost can't be carried, and nor can nobody" {
  asked = each(Asked.nobody, Asked.signpost(at(3, 3)))
  var hand = Hand { asked }
  hand.prepare_to_carry()
  expect hand == Hand { asked }
}

// ## Slates

// When a cell takes 22 pixels, a slate is 1.42 cells by 1.18. The one by the Saffron stack has its
// middle at (20.54, 14.25).
test "a slate takes a tap just as far as its frame, and farther when it's enlarged" {
  var world = World.new(1, population: 1)
  expect world.plant(at(21, 14))
  hand = holding(each(Tool.ask, Tool.signs))
  (pixels, middle, half) = each(
    (F32(22), vec2(20.54, 14.25), vec2(0.71, 0.59)),
    (F32(88), vec2(20.54, 14.25), vec2(0.71, 0.59)),
    (F32(11), vec2(19.83, 14.25), vec2(1.42, 1.18)),
  )

  for corner in [vec2(-1, -1), vec2(1, -1), vec2(-1, 1), vec2(1, 1)] {
    expect hand.aim(middle + (half - 0.01) * corner, world, pixels) == vec2(21.5, 14.5)
    for slip in [vec2(0.01, -0.01), vec2(-0.01, 0.01)] {
      outside = middle + (half + slip) * corner
      expect hand.aim(outside, world, pixels) == outside
    }
  }
}

test "of slates that overlap, the last to be planted takes the tap, even in the other's cell" {
  var world = World.new(1, population: 1)
  (first, last, x) = each((at(19, 14), at(20, 14), F32(19.9)), (at(20, 14), at(19, 14), F32(20.1)))
  expect world.plant(first) and world.plant(last)
  expect holding(:ask).aim(vec2(x, 14.3), world, 22) == middle_of(last)
}

test "a slate takes a tap where it hangs over the sea" {
  var world = World.new(1, population: 1)
  expect world.plant(at(5, 0))
  expect holding(:signs).aim(vec2(5.5, -0.2), world, 22) == middle_of(at(5, 0))
}

test "hay, walls and setting someone down take no notice of a slate" {
  var world = World.new(1, population: 1)
  expect world.plant(at(21, 14))
  for hand in [holding(:hay), holding(:walls), about_to_carry(0)] {
    expect hand.aim(vec2(20.5, 14.3), world, 22) == vec2(20.5, 14.3)
  }
}

test "on a slate, the mouse rings its signpost, and the keyboard rings the cell" {
  var world = World.new(1, population: 1), hand = holding(:signs)
  expect world.plant(at(21, 14))
  hand.nudge(vec2(21.5, 14.5), :west)
  expect hints.strokes(hand, world, 0, 22).map(ring => cell_under(ring.from)) == [at(20, 14)]
  hand.hover(vec2(20.5, 14.5))
  expect hints.strokes(hand, world, 0, 22).map(ring => cell_under(ring.from)) == [at(21, 14)]
}
