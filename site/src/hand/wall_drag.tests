import shading { vec2 }
import ../life/world { World }
import ../rules/grid { Cell }
import ../rules/samples { at }
import ../viewport { Viewport }
import ./pointing { edge_near }
import ./setup { edges, holding, plain_world, sweep }

test "a drag from a wall leaves a tunnel that can be walked" (x: grid.Column, y: grid.Row) {
  var world = plain_world(false), hand = holding(:walls)
  sweep(edit hand, vec2(10.9, 10.5), middle_of(at(x, y)), edit world)
  steps = steps_along(vec2(10.9, 10.5), middle_of(at(x, y)))

  // The wall that was pressed is to the east, so a tunnel that sets off west opens it as well.
  behind = if steps.first()?.1 == :west { 1 } else { 0 }
  expect edges(world, true).size == at(10, 10).distance_to(at(x, y)) + behind

  var cell = at(10, 10)
  for (_, heading) in steps {
    cell = world.labyrinth.maze.step(cell, heading) else panic("the tunnel is blocked")
  }

  expect cell == at(x, y)
}

test "a drag from a gap builds along the way, in either direction and out to the shore" {
  (a, b) = (vec2(39.1, 5.1), vec2(41.9, 5.1))
  var world = plain_world(true), hand = holding(:walls)
  (from, to) = each((a, b), (b - vec2(0.1, 0), a))
  sweep(edit hand, from, to, edit world)
  expect edges(world, false) == [39, 40, 41].map(x => (at(x, 5), Heading.north))
}

test "a drag from a gap builds north and south too" {
  (a, b) = (vec2(10.1, 5.2), vec2(10.1, 7.8))
  var world = plain_world(true), hand = holding(:walls)
  (from, to) = each((a, b), (b, a))
  sweep(edit hand, from, to, edit world)
  expect edges(world, false) == [5, 6, 7].map(y => (at(10, y), Heading.west))
}

// The edges that are changed by a drag through some places with the Walls tool.
fn changed_by(path: [Vec2], start: World) -> List<(Cell, Heading)> {
  var world = copy start, hand = holding(:walls)
  hand.press(path[0], world)
  for place in path[1..] { hand.drag(place, Viewport.new(), edit world) }
  hand.release(path[path.size - 1], edit world)
  (before, after) = (Set.of(edges(start, true)), Set.of(edges(world, true)))
  (
    edges(world, true).filter(edge => not before.has(edge))
      + edges(start, true).filter(edge => not after.has(edge))
  )
}

test "a tunnel opens the wall that it starts on, from either side of its middle" {
  expect changed_by([vec2(each(2.95, 3.05), 1.5), vec2(6.5, 1.5)], World.new(1, population: 1))
    == [(at(3, 1), Heading.west), (at(6, 1), Heading.west)]
}

test "a tunnel that sets off along a wall leaves it standing" {
  expect changed_by([vec2(3.05, 1.5), vec2(3.05, 3.5)], World.new(1, population: 1))
    == [(at(3, 3), Heading.north)]
}

test "a new wall closes the gap that it starts on, even from past its middle" {
  expect changed_by([vec2(8.55, 1.02), vec2(10, 1.02)], World.new(1, population: 1))
    == [(at(8, 1), Heading.north), (at(9, 1), Heading.north)]
}

type Count = Int where 1 <= it <= 8

// The press is inside one side of a cell, to the left or the right of its middle. The pointer then
// goes straight for some cells, in some number of moves.
test "a straight drag changes what it passes, and what was pressed if that's in line with it" (
  cell: Cell,
  side: Heading,
  is_left: Bool,
  heading: Heading,
  cells: Count,
  moves: Count,
  is_building: Bool,
) {
  set_time_limit(120s)
  (out, way) = (direction_of(side), direction_of(heading))
  from = middle_of(cell) + out * 0.45 + vec2(out.y, -out.x) * (if is_left { 0.05 } else { -0.05 })
  path = List.filled_by(moves + 1, k => from + way * F32(cells) * F32(k) / F32(moves))
  start = if is_building { (from + 0.5).map(floor) } else { middle_of(cell) }
  passed = List.filled_by(cells, k => start + way * (F32(k) + 0.5)).filter_map(edge_near)
  is_across = heading == side or heading == side.opposite()
  expected = match edge_of(cell, side) {
    some(pressed) => if is_across != is_building { passed + [pressed] } else { passed }
    none => []
  }

  changed = changed_by(path, plain_world(is_building)).filter_map(((c, s)) => edge_of(c, s))
  expect changed.all(edge => expected.has(edge)) and expected.all(edge => changed.has(edge))
}

test "a drag that sets off another way leaves what was pressed, even if it comes back in line" {
  tunnel = [vec2(3.05, 1.5), vec2(3.5, 2.5), vec2(3.5, 1.5), vec2(4.5, 1.5)]
  expect changed_by(tunnel, plain_world(false))
    == [(at(4, 1), Heading.west), (at(3, 2), Heading.north)]
  wall = [vec2(8.55, 1.02), vec2(9, 2), vec2(9, 1), vec2(10, 1)]
  expect changed_by(wall, plain_world(true))
    == [(at(9, 1), Heading.north), (at(9, 1), Heading.west)]
}
