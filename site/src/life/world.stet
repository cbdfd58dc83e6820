// The whole living labyrinth, with a farmer who keeps it stocked, and what the player can do to it.
import random { Rng }
import ../rules/carving
import ../rules/clock { Tick, ticks_per_second }
import ../rules/dye { Dye }
import ../rules/grid { Cell }
import ../rules/labyrinth { Labyrinth }
import ../rules/maze { Edge }
import ./herd { Herd }
import ./rumors
import ./totals { Logbook, Totals }

pub const herd_size = 2400

// The farmer comes by every few seconds, and brings a stack if there are fewer than this.
const usual_stacks = 4
const delivery_ticks = 5 * ticks_per_second

pub type World {
  pub readonly labyrinth: Labyrinth,
  pub readonly herd: Herd,
  rng: Rng,
  is_changed: Bool = false,
  logbook: Logbook = Logbook.new(),
}
  claim @herd.matches(@labyrinth)
  claim every method except [step] { @labyrinth.now == old @labyrinth.now }
  // Nothing that the player does moves a minotaur or changes his mind, short of carrying him.
  claim every method except [step, carry] { identical(@labyrinth.minds, old @labyrinth.minds) }
  // However time passes, nobody gets past a wall unless the player carries him.
  claim every method except [carry] {
    every who in 0..min(@labyrinth.minds.size, old @labyrinth.minds.size) {
      (old @labyrinth.maze).are_in_reach((old @labyrinth.minds)[who].at, @labyrinth.minds[who].at)
    }
  }
  // Changing the hay leaves the walls alone, and changing a wall leaves the hay alone.
  claim every method except [set_open] { identical(@labyrinth.maze, old @labyrinth.maze) }
  claim every method except [step, add_stack, move_stack] {
    @labyrinth.hay.stacks == old @labyrinth.hay.stacks
  }
  claim every method except [step, plant, pull_up] {
    identical(@labyrinth.signposts, old @labyrinth.signposts)
  }
  // It counts as changed from when the player first changes a wall, the hay or a signpost, or
  // carries someone, and not before.
  claim every method except [step] {
    @has_changes()
      == (old @has_changes()
        or @labyrinth.hay.stacks != old @labyrinth.hay.stacks
        or @labyrinth.signposts.size != old @labyrinth.signposts.size
        or @labyrinth.minds != old @labyrinth.minds
        or any edge: Edge {
          @labyrinth.maze.is_open(edge) != (old @labyrinth.maze).is_open(edge)
        })
  }
  // Until there's a signpost, nobody has a warning, so there's nothing to turn anyone back.
  claim every method except [plant] {
    if (old @labyrinth).has_no_bad_news() { @labyrinth.has_no_bad_news() }
  }
  // A minotaur's next turn is never more than eight seconds off.
  claim every body in @herd.bodies { body.ends <= @labyrinth.now + 8 * ticks_per_second }

// The first stacks stand in the courtyards.
pub fn World.new(seed: Int, population: Size = herd_size) -> World {
  claim not result.has_changes() and result.labyrinth.has_no_bad_news()

  var rng = random.stream(seed, 0)
  maze = carving.carve(edit rng)
  labyrinth = Labyrinth.new(maze, List.filled_by(population, _ => grid.random_cell(edit rng)))
  var world = World { labyrinth, herd: Herd.new(labyrinth, random.stream(seed, 1)), rng }
  for place in carving.courtyards { _ = world.labyrinth.deliver_stack(place, world.fresh_dye()) }
  world
}

// Whether the player has changed a wall, moved or added a stack, planted a signpost or carried
// someone.
pub fn World.has_changes(self) -> Bool { @is_changed }

pub fn World.totals(self) -> Totals {
  Totals {
    suppers: @labyrinth.hay.eaten,
    wasted_trips: @herd.wasted_trips,
    turned_back: @herd.turned_back,
  }
}

pub fn World.last_minute(self) -> Totals {
  @totals().minus(@logbook.a_minute_before(@labyrinth.now))
}

// Moves the world on by one tick.
pub fn World.step(edit self) {
  claim @labyrinth.now == old @labyrinth.now + 1
  claim every body in @herd.bodies { body.ends > @labyrinth.now }
  claim @has_changes() == old @has_changes()

  // Nobody eats outside his turn, and only the player moves hay or signposts, or carries anyone.
  claim never uses Labyrinth.eat except [Herd.take_turn]
  claim never uses Labyrinth.move_stack
  claim never uses Labyrinth.plant
  claim never uses Labyrinth.pull_up
  claim never uses Labyrinth.carry

  // Every five seconds, the farmer tries to set down one stack if there are fewer than four.
  claim Labyrinth.deliver_stack.calls.size <= 1
  claim before Labyrinth.deliver_stack(state, _, _) {
    state.now % 100 == 0 and state.hay.stacks.size < 4
  }

  claim @labyrinth.now % 100 != 0
    or @labyrinth.hay.stacks.size >= 4
    or Labyrinth.deliver_stack called

  @logbook.record(@labyrinth.now, @totals())
  @labyrinth.tick()
  @herd.step(edit @labyrinth)
  if @labyrinth.now % delivery_ticks == 0 and @labyrinth.hay.stacks.size < usual_stacks {
    place = @lonely_spot()
    _ = @labyrinth.deliver_stack(place, @fresh_dye())
  }
}

// Of a few cells that are picked at random, the one that's farthest from any stack.
fn World.lonely_spot(edit self) -> Cell {
  spots = List.filled_by(4, _ => grid.random_cell(edit @rng))
  spots.max_by(
    spot => @labyrinth.hay.stacks.map(stack => stack.place.distance_to(spot)).min() else 0
  ) else panic("there are four")
}

fn World.fresh_dye(self) -> Dye { rumors.quietest_dye(rumors.tally(@labyrinth)) }

// Returns false if the cell has a stack already, or there are as many as there can be.
pub fn World.add_stack(edit self, place: Cell) -> Bool {
  claim result == old @labyrinth.hay.has_room_at(place)
  claim if result {
    any dye: Dye {
      @labyrinth.hay.is_after_delivery(place, dye, old @labyrinth.hay)
    }
  } else {
    identical(self, old self)
  }

  if not @labyrinth.deliver_stack(place, @fresh_dye()) { return false }
  @is_changed = true
  true
}

// Unless it takes over a rumor, the stack gets a new color, so that news of it can be told apart
// from news of where it was.
pub fn World.move_stack(edit self, from: Cell, to: Cell) -> Bool {
  claim result == old (@labyrinth.hay.has_stack_at(from) and not @labyrinth.hay.has_stack_at(to))
  claim if result {
    any dye: Dye {
      @labyrinth.hay.is_after_move(from, to, dye, old @labyrinth.hay)
    }
  } else {
    identical(self, old self)
  }

  if not @labyrinth.move_stack(from, to, @fresh_dye()) { return false }
  @is_changed = true
  true
}

// Returns false if the cell has a signpost already, or there are as many as there can be.
pub fn World.plant(edit self, place: Cell) -> Bool {
  claim result == old (@labyrinth.signposts.size < 3 and not @labyrinth.has_signpost_at(place))
  claim if result {
    @labyrinth.is_after_planting(place, old @labyrinth)
  } else {
    identical(self, old self)
  }

  if not @labyrinth.plant(place) { return false }
  @is_changed = true
  true
}

pub fn World.pull_up(edit self, place: Cell) {
  claim @labyrinth.signposts == (old @labyrinth.signposts).filter(post => post.place != place)

  if not @labyrinth.has_signpost_at(place) { return }
  @labyrinth.pull_up(place)
  @is_changed = true
}

// Nothing comes of carrying a minotaur to the cell that he's in.
pub fn World.carry(edit self, who: Size, to: Cell) {
  require who < @labyrinth.minds.size

  claim if (old @labyrinth.minds)[who].at == to {
    identical(self, old self)
  } else {
    @labyrinth.is_after_carrying(who, to, old @labyrinth)
      and @herd.is_after_carrying(who, to, @labyrinth.now, old @herd)
  }

  claim @totals() == old @totals()

  if @labyrinth.minds[who].at == to { return }
  @herd.carry(edit @labyrinth, who, to)
  @is_changed = true
}

pub fn World.set_open(edit self, edge: Edge, is_open: Bool) {
  claim every other: Edge {
    @labyrinth.maze.is_open(other)
      == (if other == edge { is_open } else { (old @labyrinth.maze).is_open(other) })
  }

  if @labyrinth.maze.is_open(edge) != is_open { @is_changed = true }
  @labyrinth.set_open(edge, is_open)
}
