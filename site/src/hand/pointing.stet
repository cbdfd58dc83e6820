// Finds what's under the pointer. Places here are in cells, not pixels.
import shading { Vec2, floor, fract }
import ../life/world { World }
import ../rules/grid { Cell, Heading, cell_at }
import ../rules/maze { Edge, edge_of }
import ../scene/figures
import ../scene/lens { middle_of }

// A stack or a minotaur can be picked from this far away, so that a finger needn't be exact.
const grab_radius: F32 = 0.9

pub fn cell_under(at: Vec2) -> Cell? {
  cell_at(floor(at.x).to_int_clamped(), floor(at.y).to_int_clamped())
}

pub fn stack_near(at: Vec2, world: World) -> Cell? {
  places = world.labyrinth.hay.stacks.map(stack => stack.place)
  nearest = try places.min_by(place => (middle_of(place) - at).length())
  if (middle_of(nearest) - at).length() < grab_radius { nearest } else { none }
}

pub fn signpost_under(at: Vec2, world: World) -> Cell? {
  cell = try cell_under(at)
  if world.labyrinth.has_signpost_at(cell) { cell } else { none }
}

pub fn minotaur_near(at: Vec2, world: World) -> Size? {
  var nearest: Size? = none, least = grab_radius
  cell = try cell_under(at)
  for who, mind in world.labyrinth.minds {
    // This runs at every frame, so it skips those who are plainly too far off.
    if mind.at.distance_to(cell) > 3 { continue }
    distance = (figures.chest_of(world, who, 0) - at).length()
    if distance < least { (nearest, least) = (who, distance) }
  }

  nearest
}

// Where a minotaur would be set down. This is none at sea, and in his own cell. He counts as in
// that from when he sets out for it, but the player can only go by where he's drawn, so that's his
// too.
pub fn destination(who: Size, at: Vec2, world: World) -> Cell? {
  cell = try cell_under(at)
  is_his_own = cell == world.labyrinth.minds[who].at
    or cell == cell_under(figures.place_of(world, who, 0))
    or cell == cell_under(figures.chest_of(world, who, 0))
  if is_his_own { none } else { cell }
}

// The nearest side of the cell under the pointer, unless that's the outer wall.
pub fn edge_near(at: Vec2) -> Edge? { edge_of(try cell_under(at), heading_of(at.map(fract) - 0.5)) }

// The heading that an offset is nearest to.
pub fn heading_of(offset: Vec2) -> Heading {
  if offset.x.abs() > offset.y.abs() {
    return if offset.x > 0 { :east } else { :west }
  }

  if offset.y > 0 { :south } else { :north }
}
