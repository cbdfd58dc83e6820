// Which edges a drag with the Walls tool passes. Places here are in cells, not pixels.
import shading { Vec2, floor }
import ../rules/grid { Heading }
import ../rules/maze { Edge, edge_of }
import ../scene/lens { direction_of, middle_of }
import ./pointing { cell_under, heading_of }

// One length of a drag. `edge` is the one that it passes, and `behind` the one that a step straight
// back would have passed. Neither is ever the outer wall.
pub data Step { edge: Edge?, behind: Edge? }

// A tunnel goes from cell to cell, and crosses edges.
pub fn tunnel(from: Vec2, to: Vec2) -> List<Step> { passing(steps_along(from, to), edge_crossed) }

// A new wall goes from pillar to pillar, and follows edges. Moved by half a cell, each pillar is
// the middle of the square whose corner it stands at, so the same steps serve.
pub fn new_wall(from: Vec2, to: Vec2) -> List<Step> {
  passing(steps_along(from + 0.5, to + 0.5), edge_followed)
}

fn passing(steps: [(Vec2, Heading)], edge_at: fn(Vec2, Heading) -> Edge?) -> List<Step> {
  steps.map(((square, heading)) => Step {
    edge: edge_at(square, heading),
    behind: edge_at(square, heading.opposite()),
  })
}

// Each step from square to square that a straight line takes, however far the pointer has jumped.
// A square is named by its northwest corner, and may be out at sea.
fn steps_along(from: Vec2, to: Vec2) -> List<(Vec2, Heading)> {
  var steps = List<(Vec2, Heading)>(), square = from.map(floor)
  samples = ((to - from).length() * 10).to_int_clamped(0, 2000) + 1
  for k in 1..=samples {
    goal = from.mix(to, F32(k) / F32(samples)).map(floor)
    while square != goal {
      heading = heading_of(goal - square)
      steps.push((square, heading))
      square += direction_of(heading)
    }
  }

  steps
}

fn edge_crossed(square: Vec2, heading: Heading) -> Edge? {
  edge_of(try cell_under(square), heading)
}

fn edge_followed(pillar: Vec2, heading: Heading) -> Edge? {
  side = if heading is :east | :west { Heading.north } else { Heading.west }
  edge_crossed(pillar.min(pillar + direction_of(heading)), side)
}

pub fn ends_of(edge: Edge) -> [Vec2; 2] {
  corner = middle_of(edge.cell) - 0.5
  [corner, corner + direction_of(if edge.is_north { :east } else { :south })]
}
