// Shows what the hand is holding, whom it has asked, and what a tap would do.
import shading { Rgb, Vec2, rgb, vec2, white }
import ../life/world { World }
import ../rules/grid { Cell }
import ../rules/maze { Edge }
import ../scene/figures
import ../scene/glow { thread_middle }
import ../scene/haystack { Haystack }
import ../scene/lens { color_of, middle_of }
import ../scene/spotlight { Spotlight }
import ../scene/stroke { Stroke, ring }
import ./hand { Hand, asked_at }
import ./pointing { cell_under, destination, edge_near, signpost_under, stack_near }
import ./wall_drag { ends_of }

const straw = rgb(1, 0.8, 0.35)

// The size of the ring round whoever is asked.
pub const asked_radius: F32 = 0.4

// A stack stays in the world until it's dropped, so it's drawn faintly there, and again in the
// hand.
pub fn haystacks(hand: Hand, world: World, spotlight: Spotlight) -> List<Haystack> {
  var standing = List<Haystack>(), held = List<Haystack>()
  for stack in world.labyrinth.hay.stacks {
    drawn = Haystack.of(stack, spotlight)
    if hand.grip == :stack(stack.place) and hand.at is some(at) {
      standing.push(Haystack { ..drawn, opacity: 0.3 })
      held.push(Haystack { ..drawn, base: at + vec2(0, 0.1) })
    } else {
      standing.push(drawn)
    }
  }

  standing + held
}

pub fn strokes(hand: Hand, world: World, part_tick: F32, cell_pixels: F32) -> List<Stroke> {
  var found: List<Stroke> = match hand.asked {
    :nobody => []
    :minotaur(who) | :to_carry(who) => directions_of(who, world, part_tick)
    :signpost(cell) => [around_signpost(cell, white)]
  }

  if under_pointer(hand, world, part_tick, cell_pixels) is some(stroke) {
    found.push(stroke)
  } else if hand.at is some(at) {
    // The keyboard's pointer has no arrow, and would be lost without this.
    found.push(ring(at, 0.1, straw))
  }

  found
}

// A line along the route that he has in mind, and a ring round him.
fn directions_of(who: Size, world: World, part_tick: F32) -> List<Stroke> {
  mind = world.labyrinth.minds[who]
  var found = List<Stroke>()
  if mind.story is some(story) {
    color = color_of(story.sighting.dye).mix(white, 0.7)
    var cells: List<Cell> = [mind.at]
    for heading in story.route.reversed() {
      cells.push(cells[cells.size - 1].neighbor(heading) else panic("a route stays inside"))
    }

    // While he walks away from the hay, the line would run ahead of him and double back.
    if cells.get(1) == world.herd.bodies[who].came_from { _ = cells.remove(0) }
    var from = figures.place_of(world, who, part_tick)
    for cell in cells {
      to = middle_of(cell) - 0.5 + thread_middle
      found.push(Stroke { from, to, color })
      from = to
    }
  }

  found + [ring(figures.chest_of(world, who, part_tick), asked_radius)]
}

fn under_pointer(hand: Hand, world: World, part_tick: F32, cell_pixels: F32) -> Stroke? {
  pointer = try hand.at
  at = if hand.is_steered { pointer } else { hand.aim(pointer, world, cell_pixels) }
  match hand.tool {
    :hay if hand.grip is :nothing and stack_near(at, world) is some(cell) =>
      ring(middle_of(cell) - vec2(0, 0.1), 0.85)
    :signs if signpost_under(at, world) is some(cell) => around_signpost(cell, straw)
    :hay | :signs => ring(middle_of(try cell_under(at)), 0.42, straw)
    :walls => around_wall(try edge_near(at))
    :ask if hand.asked is :to_carry(who) =>
      ring(middle_of(try destination(who, at, world)), 0.42, straw)
    :ask => match asked_at(at, world) {
      asked if asked == hand.asked => none
      :nobody | :to_carry(_) => none
      :minotaur(who) => ring(figures.chest_of(world, who, part_tick), 0.34, straw)
      :signpost(cell) => around_signpost(cell, straw)
    }
  }
}

fn around_signpost(cell: Cell, color: Rgb) -> Stroke {
  ring(middle_of(cell) - vec2(0, 0.15), 1.4, color)
}

fn around_wall(edge: Edge) -> Stroke {
  [from, to] = ends_of(edge)
  Stroke { from, to, radius: 0.17 }
}
