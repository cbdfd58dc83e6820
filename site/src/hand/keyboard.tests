// Holds keys down until the pointer is in the northwest corner, and then counts off from there.
import ../rules/maze { edge_of }
import ../rules/samples { at }
import ./hand { Tool }
import ./pointing { cell_under, edge_near }
import ./setup { about_to_carry, holding }

fn count_off(edit hand: Hand, east: Int, south: Int) -> Vec2 {
  var place = vec2(12.3, 4.9)
  for (heading, times) in [
    (Heading.west, 30),
    (Heading.north, 30),
    (Heading.east, east),
    (Heading.south, south),
  ] {
    for _ in 0..times {
      nudge(edit hand, place, heading)
      place = hand.at else panic("the pointer is lost")
    }
  }

  place
}

test "the keyboard reaches every cell and every wall" (x: grid.Column, y: grid.Row) {
  var hand = holding(each(Tool.hay, Tool.signs))
  expect cell_under(count_off(edit hand, x, y)) == at(x, y)
  hand.tool = :walls
  expect edge_near(count_off(edit hand, 2 * x, 2 * y - 1)) == edge_of(at(x, y), :north)
  if x > 0 {
    expect edge_near(count_off(edit hand, 2 * x - 1, 2 * y)) == edge_of(at(x, y), :west)
  }

  expect count_off(edit hand, 100, 100) == vec2(41.5, 27.5)
}

test "the keyboard goes by whole cells while one is being chosen" {
  var hand = about_to_carry(0)
  expect count_off(edit hand, 3, 2) == vec2(3.5, 2.5)
}
