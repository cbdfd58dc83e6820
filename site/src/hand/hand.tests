import shading { vec2 }
import ../rules/grid { Heading }
import ../rules/samples { at }
import ../scene/figures
import ./keyboard
import ./setup { about_to_carry, edges, holding, plain_world, sweep }

fn places(world: World) -> List<Cell> { world.labyrinth.hay.stacks.map(stack => stack.place) }

test "a stack is dragged to the cell where it's let go" {
  var world = plain_world(true), hand = holding(:hay)
  sweep(edit hand, vec2(21.9, 14.1), vec2(3.2, 9.9), edit world)
  expect places(world).has(at(3, 9)) and not places(world).has(at(21, 14))
}

test "whichever stack is grabbed is the one that moves" {
  var world = plain_world(true), hand = holding(:hay), expected = places(world)
  grabbed = each(0..5)
  sweep(edit hand, middle_of(expected[grabbed]), vec2(3.2, 9.9), edit world)
  expected[grabbed] = at(3, 9)
  expect places(world) == expected
}

test "a stack stays put if it's dropped in the sea or on another, or the drag is called off" {
  var world = plain_world(true), hand = holding(:hay)
  before = copy world.labyrinth.hay.stacks
  sweep(
    edit hand,
    vec2(21.5, 14.5),
    each(vec2(-0.2, 9), vec2(7.5, 6.5), vec2(21.6, 14.6)),
    edit world,
  )
  hand.press(vec2(21.5, 14.5), world)
  hand.let_go()
  hand.release(vec2(3, 3), edit world)
  expect world.labyrinth.hay.stacks == before
}

test "a tap on the floor adds a stack, until there are eight" {
  var world = plain_world(true), hand = holding(:hay)
  for x in 1..=3 { hand.tap(vec2(F32(x * 3), 1.5), edit world) }
  expect hand.tap(vec2(12, 1.5), edit world) fails Refusal.too_many_stacks
  expect places(world)[5..] == [at(3, 1), at(6, 1), at(9, 1)]
}

test "a tap opens the nearest wall, and another closes it" {
  var world = plain_world(false), hand = holding(:walls)
  hand.tap(vec2(4.9, 2.7), edit world)
  expect edges(world, true) == [(at(5, 2), Heading.west)]
  hand.tap(vec2(5.2, 2.4), edit world)
  expect edges(world, true) == []
}

test "a tap on a minotaur asks him, even in a crowd, and one at sea asks nobody" {
  var world = World.new(1), hand = holding(:ask)
  for who in 0..200 {
    hand.tap(figures.chest_of(world, who, 0), edit world)
    expect hand.asked == :minotaur(who)
  }

  hand.tap(vec2(-3, 5), edit world)
  expect hand.asked == :nobody
}

test "a tap with Signs plants in its cell or pulls up what's there, and a drag does neither" {
  var world = World.new(1, population: 1), hand = holding(:signs)
  sweep(edit hand, vec2(3.5, 3.5), vec2(5.5, 3.5), edit world)
  hand.tap(vec2(-0.2, 3.5), edit world)
  expect not world.has_changes()
  for x in [20.9, 21.1, 22.5] { hand.tap(vec2(F32(x), 14.5), edit world) }
  expect hand.tap(vec2(23.1, 14.5), edit world) fails Refusal.too_many_signposts
  hand.tap(vec2(20.1, 14.9), edit world)
  expect world.labyrinth.signposts.map(post => post.place) == [at(21, 14), at(22, 14)]
  expect world.has_changes() and places(world) == places(World.new(1, population: 1))
}

test "a signpost answers for its whole cell, until it's pulled up" {
  var world = World.new(1), hand = holding(:ask)
  cell = world.labyrinth.minds[0].at
  expect world.plant(cell) and world.plant(at(0, 0))
  hand.tap(figures.chest_of(world, 0, 0), edit world)
  expect hand.asked == :signpost(cell)
  hand.tool = :signs
  hand.tap(vec2(0.5, 0.5), edit world)
  expect hand.asked == :signpost(cell)
  for _ in 0..2 {
    hand.tap(middle_of(cell), edit world)
    expect hand.asked == :nobody
  }
}

// ## Carrying

test "a tap or E sets him down in any cell, even one with hay or a signpost" {
  var world = World.new(1), hand = about_to_carry(7)
  expect world.plant(at(41, 27))
  cell = each(at(21, 14), at(41, 27), world.labyrinth.minds[8].at)
  place = middle_of(cell) + 0.45
  if each(true, false) {
    hand.tap(place, edit world)
  } else {
    keyboard.use_tool(edit hand, place, edit world)
  }

  expect world.labyrinth.minds[7].at == cell and hand.asked == :minotaur(7)
}

test "neither a drag, nor a pinch, nor choosing Ask again calls it off" {
  var world = World.new(1, population: 1), hand = about_to_carry(0)
  sweep(edit hand, vec2(21.5, 14.5), vec2(3.5, 3.5), edit world)
  hand.let_go()
  hand.choose(:ask)
  hand.prepare_to_carry()
  expect hand.asked == :to_carry(0) and not world.has_changes()
  hand.choose(each(Tool.hay, Tool.walls, Tool.signs))
  expect hand.asked == :minotaur(0)
}

test "in the middle of a step, a tap on him or on the cell that he's bound for calls it off" {
  var world = World.new(1, population: 200)
  for _ in 0..30 { world.step() }
  for who in 0..200 {
    for place in [
      figures.place_of(world, who, 0),
      figures.chest_of(world, who, 0),
      middle_of(world.labyrinth.minds[who].at),
      vec2(-0.2, 9),
    ] {
      var hand = about_to_carry(who)
      hand.tap(place, edit world)
      expect hand.asked == :minotaur(who)
    }
  }

  expect not world.has_changes()
}

test "once he's drawn clear of the cell that he's leaving, he can be carried back to it" {
  var world = World.new(1, population: 1), hand = about_to_carry(0)
  for _ in 0..20 { world.step() }
  while world.herd.bodies[0].ends > world.labyrinth.now + 1 { world.step() }
  left = world.herd.bodies[0].came_from
  hand.tap(middle_of(left), edit world)
  expect world.labyrinth.minds[0].at == left and world.has_changes()
}

test "a signpost can't be carried, and nor can nobody" {
  asked = each(Asked.nobody, Asked.signpost(at(3, 3)))
  var hand = Hand { asked }
  hand.prepare_to_carry()
  expect hand == Hand { asked }
}

// ## Slates

// When a cell takes 22 pixels, a slate is 1.42 cells by 1.18. The one by the Saffron stack has its
// middle at (20.54, 14.25).
test "a slate takes a tap just as far as its frame, and farther when it's enlarged" {
  var world = World.new(1, population: 1)
  expect world.plant(at(21, 14))
  hand = holding(each(Tool.ask, Tool.signs))
  (pixels, middle, half) = each(
    (F32(22), vec2(20.54, 14.25), vec2(0.71, 0.59)),
    (F32(88), vec2(20.54, 14.25), vec2(0.71, 0.59)),
    (F32(11), vec2(19.83, 14.25), vec2(1.42, 1.18)),
  )

  for corner in [vec2(-1, -1), vec2(1, -1), vec2(-1, 1), vec2(1, 1)] {
    expect hand.aim(middle + (half - 0.01) * corner, world, pixels) == vec2(21.5, 14.5)
    for slip in [vec2(0.01, -0.01), vec2(-0.01, 0.01)] {
      outside = middle + (half + slip) * corner
      expect hand.aim(outside, world, pixels) == outside
    }
  }
}

test "of slates that overlap, the last to be planted takes the tap, even in the other's cell" {
  var world = World.new(1, population: 1)
  (first, last, x) = each((at(19, 14), at(20, 14), F32(19.9)), (at(20, 14), at(19, 14), F32(20.1)))
  expect world.plant(first) and world.plant(last)
  expect holding(:ask).aim(vec2(x, 14.3), world, 22) == middle_of(last)
}

test "a slate takes a tap where it hangs over the sea" {
  var world = World.new(1, population: 1)
  expect world.plant(at(5, 0))
  expect holding(:signs).aim(vec2(5.5, -0.2), world, 22) == middle_of(at(5, 0))
}

test "hay, walls and setting someone down take no notice of a slate" {
  var world = World.new(1, population: 1)
  expect world.plant(at(21, 14))
  for hand in [holding(:hay), holding(:walls), about_to_carry(0)] {
    expect hand.aim(vec2(20.5, 14.3), world, 22) == vec2(20.5, 14.3)
  }
}
