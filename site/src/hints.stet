// Shows what the hand is holding, and what a tap would do.
import shading { Vec2, rgb, vec2 }
import ./hand { Hand, cell_under, edge_near, stack_near }
import ./life/world { World }
import ./rules/maze { Edge }
import ./scene/haystack { Haystack }
import ./scene/lens { middle_of }
import ./scene/stroke { Stroke, ring }

const straw = rgb(1, 0.8, 0.35)

// A stack stays in the world until it's dropped, so it's drawn faintly there, and again in the hand.
pub fn haystacks(hand: Hand, world: World) -> List<Haystack> {
  var standing = List<Haystack>(), carried = List<Haystack>()
  for stack in world.labyrinth.hay.stacks {
    if hand.grip == :stack(stack.place) and hand.at is some(at) {
      standing.push(Haystack { ..Haystack.of(stack), opacity: 0.3 })
      carried.push(Haystack { ..Haystack.of(stack), base: at + vec2(0, 0.1) })
    } else {
      standing.push(Haystack.of(stack))
    }
  }

  standing + carried
}

pub fn under_pointer(hand: Hand, world: World) -> Stroke? {
  at = try hand.at
  match hand.tool {
    :hay if hand.grip is :nothing and stack_near(at, world) is some(cell) => ring(middle_of(cell) - vec2(0, 0.1), 0.85)
    :hay => ring(middle_of(try cell_under(at)), 0.42, straw)
    :walls => around_wall(try edge_near(at))
  }
}

fn around_wall(edge: Edge) -> Stroke {
  corner = middle_of(edge.cell) - 0.5
  Stroke { from: corner, to: corner + (if edge.is_north { vec2(1, 0) } else { vec2(0, 1) }), radius: 0.17 }
}
