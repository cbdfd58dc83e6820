// Hands and small worlds for the tests of the tools.
import shading { Vec2 }
import ../life/world { World }
import ../rules/grid { Cell, Heading }
import ../rules/maze { edge_of }
import ../viewport { Viewport }
import ./hand { Hand, Tool }

pub fn holding(tool: Tool) -> Hand {
  var hand = Hand.new()
  hand.choose(tool)
  hand
}

pub fn sweep(edit hand: Hand, from: Vec2, to: Vec2, edit world: World) {
  hand.press(from, world)
  hand.drag(to, Viewport.new(), edit world)
  hand.release(to, edit world)
}

// A small world whose inner walls are all open, or all closed.
pub fn plain_world(is_open: Bool) -> World {
  var world = World.new(1, population: 1)
  for cell in grid.all_cells() {
    for side in Heading.all {
      if edge_of(cell, side) is some(edge) { world.set_open(edge, is_open) }
    }
  }

  world
}

// The inner edges that are open, or closed, as the cell and the side of it.
pub fn edges(world: World, are_open: Bool) -> List<(Cell, Heading)> {
  grid.all_cells()
    .flat_map(cell => [(cell, Heading.north), (cell, Heading.west)])
    .filter(
      ((cell, side)) => edge_of(cell, side) is some(edge)
        and world.labyrinth.maze.is_open(edge) == are_open
    )
}

pub fn about_to_carry(who: Size) -> Hand {
  var hand = holding(:walls)
  hand.asked = :minotaur(who)
  hand.prepare_to_carry()
  expect hand.tool == :ask and hand.is_about_to_carry()
  hand
}
