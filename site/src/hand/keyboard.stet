// Works the hand with the keys, which can neither glide nor drag.
import shading { Vec2, floor, vec2 }
import ../life/world { World }
import ../rules/grid { Heading }
import ../scene/lens { direction_of, maze_size }
import ./hand { Hand }

// Moves the pointer from a place to the middle of the next cell. Walls and minotaurs are found
// between those too, so their tools go by half cells.
pub fn nudge(edit hand: Hand, from: Vec2, heading: Heading) {
  to = if hand.tool is :hay | :signs or hand.is_about_to_carry() {
    from.map(floor) + 0.5 + direction_of(heading)
  } else {
    ((from * 2 + 0.5).map(floor) + direction_of(heading)) / 2
  }

  hand.steer_to(to.max(vec2(0.5, 0.5)).min(maze_size - 0.5))
}

// One stroke picks a stack up and the next sets it down. Any other is a tap.
pub fn use_tool(edit hand: Hand, at: Vec2, edit world: World) {
  if hand.grip is :stack(_) { return hand.release(at, edit world) }
  hand.press(at, world)
  if hand.grip is not :stack(_) { hand.tap(at, edit world) }
}
