// What the player's taps, drags and keys do to the world. Places here are in cells, not pixels.
import shading { Vec2, floor, fract }
import ./life/world { World }
import ./rules/grid { Cell, Heading, cell_at }
import ./rules/maze { Edge, edge_of }
import ./scene/figures
import ./scene/lens { direction_of, maze_size, middle_of }
import ./scene/placard
import ./viewport { Viewport }

// A stack or a minotaur can be picked from this far away, so that a finger needn't be exact.
const grab_radius: F32 = 0.9

pub type Tool = hay | walls | ask | signs

pub type Refusal = too_many_stacks | too_many_signposts

// A drag that starts on a wall tunnels through every wall that it crosses. One that starts on a gap
// builds along the way.
pub type Grip = nothing | stack(from: Cell) | tunneling | building

// A minotaur `to_carry` hasn't moved yet. His answer is put aside while a cell is chosen for him.
pub type Asked = nobody | minotaur(Size) | to_carry(Size) | signpost(Cell)

// `at` is where the pointer is, if it's over the canvas, and `is_steered` is whether the keyboard
// put it there. `asked` is whoever's answer is being shown. `pressed` is the wall or the gap that a
// drag began on, until its first step.
pub type Hand {
  pub tool: Tool = :hay,
  pub readonly grip: Grip = :nothing,
  pub readonly at: Vec2? = none,
  pub readonly is_steered: Bool = false,
  pub asked: Asked = :nobody,
  pressed: Edge? = none,
}

pub fn Hand.new() -> Hand { Hand {} }

pub fn Hand.asked_minotaur(self) -> Size? {
  if @asked is :minotaur(who) | :to_carry(who) { who } else { none }
}

pub fn Hand.is_about_to_carry(self) -> Bool { @asked is :to_carry(_) }

pub fn Hand.choose(edit self, tool: Tool) {
  @let_go()
  if tool != @tool { @call_off() }
  @tool = tool
}

// Nothing changes yet, since a press may turn out to be the start of a pinch.
pub fn Hand.press(edit self, at: Vec2, world: World) {
  (@at, @pressed) = (at, edge_near(at))
  @grip = match @tool {
    :hay => stack_near(at, world).map(cell => Grip.stack(cell)) else :nothing
    :walls => match @pressed {
      some(edge) => if world.labyrinth.maze.is_open(edge) { :building } else { :tunneling }
      none => :nothing
    }
    :ask | :signs => :nothing
  }
}

pub fn Hand.hover(edit self, at: Vec2?) { (@at, @is_steered) = (at, false) }

// A drag may run off the picture, but changes no wall out there.
pub fn Hand.drag(edit self, to: Vec2, view: Viewport, edit world: World) {
  from = replace(edit @at, to) else to
  match @grip {
    :tunneling => @change_along(steps_along(from, to), edge_crossed, true, view, edit world)
    :building =>
      @change_along(steps_along(from + 0.5, to + 0.5), edge_followed, false, view, edit world)
    :nothing | :stack(_) => {}
  }
}

// Ends a drag. A stack that's dropped in the sea or on another stays where it was.
pub fn Hand.release(edit self, at: Vec2, edit world: World) {
  if @grip is :stack(from) and cell_under(at) is some(to) { _ = world.move_stack(from, to) }
  @let_go()
}

pub fn Hand.let_go(edit self) { @grip = :nothing }

// Where a tap by a mouse or a finger counts as being. To ask or to pull up, one that's on a slate
// counts as on its signpost.
pub fn Hand.aim(self, at: Vec2, world: World, cell_pixels: F32) -> Vec2 {
  if @tool is :hay | :walls or @is_about_to_carry() { return at }
  placard.slate_at(at, world.labyrinth, cell_pixels).map(cell => middle_of(cell)) else at
}

// Fails with a Refusal if there's no room for the stack or the signpost that it would add.
pub fn Hand.tap(edit self, at: Vec2, edit world: World) {
  @let_go()
  match @tool {
    :hay => if stack_near(at, world) is none and cell_under(at) is some(cell) {
      if not world.add_stack(cell) { fail Refusal.too_many_stacks }
    }
    :walls => if edge_near(at) is some(edge) {
      world.set_open(edge, not world.labyrinth.maze.is_open(edge))
    }
    :ask if @asked is :to_carry(who) => @set_down(who, at, edit world)
    :ask => @asked = asked_at(at, world)
    :signs => if signpost_under(at, world) is some(cell) {
      world.pull_up(cell)
      if @asked == :signpost(cell) { @asked = :nobody }
    } else if cell_under(at) is some(cell) {
      if not world.plant(cell) { fail Refusal.too_many_signposts }
    }
  }
}

// ## Carrying

// Nothing happens to him until he's set down.
pub fn Hand.prepare_to_carry(edit self) {
  who = @asked_minotaur() else return
  @choose(:ask)
  @asked = :to_carry(who)
}

pub fn Hand.call_off(edit self) {
  if @asked is :to_carry(who) { @asked = :minotaur(who) }
}

fn Hand.set_down(edit self, who: Size, at: Vec2, edit world: World) {
  if destination(who, at, world) is some(cell) { world.carry(who, cell) }
  @asked = :minotaur(who)
}

// This is none at sea, and in his own cell. He counts as in that from when he sets out for it, but
// the player can only go by where he's drawn, so that's his own too.
pub fn destination(who: Size, at: Vec2, world: World) -> Cell? {
  cell = try cell_under(at)
  is_his_own = cell == world.labyrinth.minds[who].at
    or cell == cell_under(figures.place_of(world, who, 0))
    or cell == cell_under(figures.chest_of(world, who, 0))
  if is_his_own { none } else { cell }
}

// ## The keyboard

pub fn Hand.steer_to(edit self, at: Vec2) { (@at, @is_steered) = (at, true) }

// Moves the pointer from a place to the middle of the next cell. Walls and minotaurs are found
// between those too, so their tools go by half cells.
pub fn Hand.nudge(edit self, from: Vec2, heading: Heading) {
  to = if @tool is :hay | :signs or @is_about_to_carry() {
    from.map(floor) + 0.5 + direction_of(heading)
  } else {
    ((from * 2 + 0.5).map(floor) + direction_of(heading)) / 2
  }

  @steer_to(to.max(shading.vec2(0.5, 0.5)).min(maze_size - 0.5))
}

// A key can't drag, so one stroke picks a stack up and the next sets it down. Any other is a tap.
pub fn Hand.use_tool(edit self, at: Vec2, edit world: World) {
  if @grip is :stack(_) { return @release(at, edit world) }
  @press(at, world)
  if @grip is not :stack(_) { @tap(at, edit world) }
}

// ## What's under the pointer

pub fn cell_under(at: Vec2) -> Cell? {
  cell_at(floor(at.x).to_int_clamped(), floor(at.y).to_int_clamped())
}

pub fn stack_near(at: Vec2, world: World) -> Cell? {
  places = world.labyrinth.hay.stacks.map(stack => stack.place)
  nearest = try places.min_by(place => (middle_of(place) - at).length())
  if (middle_of(nearest) - at).length() < grab_radius { nearest } else { none }
}

pub fn signpost_under(at: Vec2, world: World) -> Cell? {
  cell = try cell_under(at)
  if world.labyrinth.has_signpost_at(cell) { cell } else { none }
}

// A signpost answers for its whole cell, however crowded that is.
pub fn asked_at(at: Vec2, world: World) -> Asked {
  if signpost_under(at, world) is some(cell) { return :signpost(cell) }
  minotaur_near(at, world).map(who => Asked.minotaur(who)) else :nobody
}

fn minotaur_near(at: Vec2, world: World) -> Size? {
  var nearest: Size? = none, least = grab_radius
  cell = try cell_under(at)
  for who, mind in world.labyrinth.minds {
    // This runs at every frame, so it skips those who are plainly too far off.
    if mind.at.distance_to(cell) > 3 { continue }
    distance = (figures.chest_of(world, who, 0) - at).length()
    if distance < least { (nearest, least) = (who, distance) }
  }

  nearest
}

// The nearest side of the cell under the pointer, unless that's the outer wall.
pub fn edge_near(at: Vec2) -> Edge? { edge_of(try cell_under(at), heading_of(at.map(fract) - 0.5)) }

fn heading_of(offset: Vec2) -> Heading {
  if offset.x.abs() > offset.y.abs() {
    return if offset.x > 0 { :east } else { :west }
  }

  if offset.y > 0 { :south } else { :north }
}

// ## Dragging through walls

// Each step from square to square that a straight line takes, however far the pointer has jumped.
// A square is named by its northwest corner, and may be out at sea.
fn steps_along(from: Vec2, to: Vec2) -> List<(Vec2, Heading)> {
  var steps = List<(Vec2, Heading)>(), square = from.map(floor)
  samples = ((to - from).length() * 10).to_int_clamped(0, 2000) + 1
  for k in 1..=samples {
    goal = from.mix(to, F32(k) / F32(samples)).map(floor)
    while square != goal {
      heading = heading_of(goal - square)
      steps.push((square, heading))
      square += direction_of(heading)
    }
  }

  steps
}

// Opens or closes the edge that `edge_at` gives for each step. A press may be just past its wall,
// so that one counts too if it's straight behind the first step.
fn Hand.change_along(
  edit self,
  steps: [(Vec2, Heading)],
  edge_at: fn(Vec2, Heading) -> Edge?,
  is_open: Bool,
  view: Viewport,
  edit world: World,
) {
  for (square, heading) in steps {
    if @pressed.take() is some(edge) and edge_at(square, heading.opposite()) == edge {
      world.set_open(edge, is_open)
    }

    if edge_at(square, heading) is some(edge) and ends_of(edge).any(end => view.shows(end)) {
      world.set_open(edge, is_open)
    }
  }
}

pub fn ends_of(edge: Edge) -> [Vec2; 2] {
  corner = middle_of(edge.cell) - 0.5
  [corner, corner + direction_of(if edge.is_north { :east } else { :south })]
}

fn edge_crossed(square: Vec2, heading: Heading) -> Edge? {
  edge_of(try cell_under(square), heading)
}

// A new wall runs from pillar to pillar. Moved by half a cell, each pillar is the middle of the
// square whose corner it stands at, so the same steps serve.
fn edge_followed(pillar: Vec2, heading: Heading) -> Edge? {
  side = if heading is :east | :west { Heading.north } else { Heading.west }
  edge_crossed(pillar.min(pillar + direction_of(heading)), side)
}
