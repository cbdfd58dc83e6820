import ../rules/samples { at }
import ./keyboard
import ./setup { holding }

test "on a slate, the mouse rings its signpost, and the keyboard rings the cell" {
  var world = World.new(1, population: 1), hand = holding(:signs)
  expect world.plant(at(21, 14))
  keyboard.nudge(edit hand, vec2(21.5, 14.5), :west)
  expect strokes(hand, world, 0, 22).map(ring => cell_under(ring.from)) == [at(20, 14)]
  hand.hover(vec2(20.5, 14.5))
  expect strokes(hand, world, 0, 22).map(ring => cell_under(ring.from)) == [at(21, 14)]
}
