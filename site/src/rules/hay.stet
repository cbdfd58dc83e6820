// The haystacks, and the only place that a sighting of one can come from.
import ./clock { Tick }
import ./dye { Dye }
import ./grid { Cell }

pub const most_stacks = 8
pub const full_stack = 240

pub type Portions = Int where 1 <= it <= full_stack

pub data Stack { place: Cell, dye: Dye, portions: Portions }

pub data Sighting { place: Cell, dye: Dye, seen_at: Tick }

// `seen` lists every sighting that has really been made. Only the proofs keep it.
pub type Hay {
  pub readonly stacks: List<Stack> = [],
  pub readonly delivered: Int = 0,
  pub readonly eaten: Int = 0,
  seen: ProofOnly<List<Sighting>> = proof_only([]),
}
  // Every portion that was ever delivered is still in a stack, or has been eaten.
  claim @delivered == @eaten + @stacks.sum(stack => stack.portions)
  // No two stacks share a cell.
  claim every later in 0..@stacks.size {
    every earlier in 0..later { @stacks[earlier].place != @stacks[later].place }
  }
  claim @stacks.size <= 8
  claim every method except [witness] { @has_same_sightings(old self) }

pub fn Hay.new() -> Hay {
  claim result.stacks.is_empty() and result.delivered == 0 and result.eaten == 0
  claim every sighting: Sighting { not result.was_seen(sighting) }

  Hay {}
}

pub spec fn Hay.was_seen(self, sighting: Sighting) -> Bool { @seen.has(sighting) }

pub spec fn Hay.has_same_sightings(self, other: Hay) -> Bool { @seen == other.seen }

pub spec fn Hay.stack_at(self, place: Cell) -> Stack? {
  @stacks.first_where(stack => stack.place == place)
}

pub fn Hay.has_stack_at(self, place: Cell) -> Bool {
  claim result == (@stack_at(place) is not none)

  @stacks.any(stack => stack.place == place)
}

// Looks at a cell. This is the only way for a sighting to count as really made, so each one has the
// place of a stack that was there, and the time that it was looked at.
pub fn Hay.witness(edit self, place: Cell, now: Tick) -> Sighting? {
  claim result == @stack_at(place).map(stack => Sighting { place, dye: stack.dye, seen_at: now })
  claim every sighting: Sighting {
    @was_seen(sighting) == ((old self).was_seen(sighting) or result == sighting)
  }

  claim @stacks == old @stacks and @eaten == old @eaten

  stack = try @stacks.first_where(stack => stack.place == place)
  sighting = Sighting { place, dye: stack.dye, seen_at: now }
  @seen = proof_only(@seen + [sighting])
  sighting
}

// Sets down a full stack, unless the cell has one already or there are too many.
pub fn Hay.deliver(edit self, place: Cell, dye: Dye) -> Bool {
  claim result == old @has_room_at(place)
  claim if result { @is_after_delivery(place, dye, old self) } else { identical(self, old self) }

  if @stacks.size >= most_stacks or @has_stack_at(place) { return false }
  @stacks.push(Stack { place, dye, portions: full_stack })
  @delivered += full_stack
  true
}

// Moves a stack to a cell that has none, and gives it a new pennant.
pub fn Hay.move(edit self, from: Cell, to: Cell, dye: Dye) -> Bool {
  claim result == old (@has_stack_at(from) and not @has_stack_at(to))
  claim if result { @is_after_move(from, to, dye, old self) } else { identical(self, old self) }

  index = @stacks.find_where(stack => stack.place == from) else return false
  if @has_stack_at(to) { return false }
  @stacks[index] = Stack { ..@stacks[index], place: to, dye }
  true
}

// Takes one portion, if there's a stack in the cell. A stack goes with its last portion.
pub fn Hay.serve(edit self, place: Cell) -> Bool {
  claim result == (old self).has_stack_at(place)
  claim if result { @is_after_serving(place, old self) } else { identical(self, old self) }

  index = @stacks.find_where(stack => stack.place == place) else return false
  if @stacks[index].portions == 1 {
    _ = @stacks.remove(index)
  } else {
    @stacks[index].portions -= 1
  }

  @eaten += 1
  true
}

// ## What each change has to do
// These have README.md's numbers and not the constants above, so that a slip in those is caught.

pub spec fn Hay.has_room_at(self, place: Cell) -> Bool {
  @stacks.size < 8 and not @has_stack_at(place)
}

pub spec fn Hay.is_after_delivery(self, place: Cell, dye: Dye, before: Hay) -> Bool {
  @stacks == before.stacks + [Stack { place, dye, portions: 240 }] and @eaten == before.eaten
}

pub spec fn Hay.is_after_move(self, from: Cell, to: Cell, dye: Dye, before: Hay) -> Bool {
  moved = before.stack_at(from) else return false
  @stack_at(from) is none
    and @stack_at(to) == Stack { place: to, dye, portions: moved.portions }
    and (every cell: Cell {
      cell == from or cell == to or @stack_at(cell) == before.stack_at(cell)
    })
    and @delivered == before.delivered
    and @eaten == before.eaten
}

pub spec fn Hay.is_after_serving(self, place: Cell, before: Hay) -> Bool {
  stack = before.stack_at(place) else return false
  left = if stack.portions > 1 {
    some(Stack { ..stack, portions: stack.portions - 1 })
  } else {
    none
  }

  @stack_at(place) == left
    and (every cell: Cell { cell == place or @stack_at(cell) == before.stack_at(cell) })
    and @delivered == before.delivered
    and @eaten == before.eaten + 1
}
