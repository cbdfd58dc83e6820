// What a tap or a drag does to the world, with each tool. Places here are in cells, not pixels.
import shading { Vec2 }
import ../life/world { World }
import ../rules/grid { Cell }
import ../rules/maze { Edge }
import ../scene/lens { middle_of }
import ../scene/slate
import ../viewport { Viewport }
import ./pointing { cell_under, destination, edge_near, minotaur_near, signpost_under, stack_near }
import ./wall_drag { Step }

pub type Tool = hay | walls | ask | signs

pub type Refusal = too_many_stacks | too_many_signposts

// A drag that starts on a wall tunnels through every wall that it crosses. One that starts on a gap
// builds along the way.
pub type Grip = nothing | stack(from: Cell) | tunneling | building

// A minotaur `to_carry` hasn't moved yet. His answer is put aside while a cell is chosen for him.
pub type Asked = nobody | minotaur(Size) | to_carry(Size) | signpost(Cell)

// `at` is where the pointer is, if it's over the canvas, and `is_steered` is whether the keyboard
// put it there. `asked` is whoever's answer is being shown. `pressed` is the wall or the gap that a
// drag began on, until its first step.
pub type Hand {
  pub tool: Tool = :hay,
  pub readonly grip: Grip = :nothing,
  pub readonly at: Vec2? = none,
  pub readonly is_steered: Bool = false,
  pub asked: Asked = :nobody,
  pressed: Edge? = none,
}

pub fn Hand.new() -> Hand { Hand {} }

pub fn Hand.asked_minotaur(self) -> Size? {
  if @asked is :minotaur(who) | :to_carry(who) { who } else { none }
}

pub fn Hand.is_about_to_carry(self) -> Bool { @asked is :to_carry(_) }

pub fn Hand.choose(edit self, tool: Tool) {
  @let_go()
  if tool != @tool { @call_off() }
  @tool = tool
}

pub fn Hand.hover(edit self, at: Vec2?) { (@at, @is_steered) = (at, false) }

pub fn Hand.steer_to(edit self, at: Vec2) { (@at, @is_steered) = (at, true) }

// ## Dragging

// Nothing changes yet, since a press may turn out to be the start of a pinch.
pub fn Hand.press(edit self, at: Vec2, world: World) {
  (@at, @pressed) = (at, edge_near(at))
  @grip = match @tool {
    :hay => stack_near(at, world).map(cell => Grip.stack(cell)) else :nothing
    :walls => match @pressed {
      some(edge) => if world.labyrinth.maze.is_open(edge) { :building } else { :tunneling }
      none => :nothing
    }
    :ask | :signs => :nothing
  }
}

// A drag may run off the picture, but changes no wall out there.
pub fn Hand.drag(edit self, to: Vec2, view: Viewport, edit world: World) {
  from = replace(edit @at, to) else to
  match @grip {
    :tunneling => @change_walls(wall_drag.tunnel(from, to), true, view, edit world)
    :building => @change_walls(wall_drag.new_wall(from, to), false, view, edit world)
    :nothing | :stack(_) => {}
  }
}

// A press may be just past its wall, so that one counts too if it's straight behind the first step.
fn Hand.change_walls(edit self, steps: [Step], is_open: Bool, view: Viewport, edit world: World) {
  for step in steps {
    if @pressed.take() is some(edge) and step.behind == edge { world.set_open(edge, is_open) }
    if step.edge is some(edge) and wall_drag.ends_of(edge).any(end => view.shows(end)) {
      world.set_open(edge, is_open)
    }
  }
}

// Ends a drag. A stack that's dropped in the sea or on another stays where it was.
pub fn Hand.release(edit self, at: Vec2, edit world: World) {
  if @grip is :stack(from) and cell_under(at) is some(to) { _ = world.move_stack(from, to) }
  @let_go()
}

pub fn Hand.let_go(edit self) { @grip = :nothing }

// ## Tapping

// Where a tap by a mouse or a finger counts as being. To ask or to pull up, one that's on a slate
// counts as on its signpost.
pub fn Hand.aim(self, at: Vec2, world: World, cell_pixels: F32) -> Vec2 {
  if @tool is :hay | :walls or @is_about_to_carry() { return at }
  slate.under(at, world.labyrinth, cell_pixels).map(hit => middle_of(hit.post.place)) else at
}

// Fails with a Refusal if there's no room for the stack or the signpost that it would add.
pub fn Hand.tap(edit self, at: Vec2, edit world: World) {
  @let_go()
  match @tool {
    :hay => if stack_near(at, world) is none and cell_under(at) is some(cell) {
      if not world.add_stack(cell) { fail Refusal.too_many_stacks }
    }
    :walls => if edge_near(at) is some(edge) {
      world.set_open(edge, not world.labyrinth.maze.is_open(edge))
    }
    :ask if @asked is :to_carry(who) => @set_down(who, at, edit world)
    :ask => @asked = asked_at(at, world)
    :signs => if signpost_under(at, world) is some(cell) {
      world.pull_up(cell)
      if @asked == :signpost(cell) { @asked = :nobody }
    } else if cell_under(at) is some(cell) {
      if not world.plant(cell) { fail Refusal.too_many_signposts }
    }
  }
}

// A signpost answers for its whole cell, however crowded that is.
pub fn asked_at(at: Vec2, world: World) -> Asked {
  if signpost_under(at, world) is some(cell) { return :signpost(cell) }
  minotaur_near(at, world).map(who => Asked.minotaur(who)) else :nobody
}

// ## Carrying

// Nothing happens to him until he's set down.
pub fn Hand.prepare_to_carry(edit self) {
  who = @asked_minotaur() else return
  @choose(:ask)
  @asked = :to_carry(who)
}

pub fn Hand.call_off(edit self) {
  if @asked is :to_carry(who) { @asked = :minotaur(who) }
}

fn Hand.set_down(edit self, who: Size, at: Vec2, edit world: World) {
  if destination(who, at, world) is some(cell) { world.carry(who, cell) }
  @asked = :minotaur(who)
}
