// The walls, the hay and every minotaur's mind. Other modules can only change them through the
// methods here, so the rules on Labyrinth hold however the minotaurs behave and whatever the player
// does.
import ./clock { Tick }
import ./dye { Dye }
import ./grid { Cell, Heading }
import ./hay { Hay, Sighting }
import ./maze { Edge, Maze }
import ./mind { Fault, Mind }
import ./story

pub type Labyrinth {
  pub readonly maze: Maze,
  pub readonly hay: Hay,
  pub readonly minds: List<Mind>,
  pub readonly now: Tick,
}
  claim every mind in @minds { is_honest(mind, @maze, @hay, @now) }
  // No minotaur is ever lost, or gets to the other side of a wall.
  claim every method {
    @minds.size == old @minds.size
      and every who in 0..@minds.size { @maze.are_in_reach((old @minds)[who].at, @minds[who].at) }
  }
  // Only finding a story false makes anyone doubt anything.
  claim every method except [check_story] {
    every who in 0..min(@minds.size, old @minds.size) {
      every sighting: Sighting {
        @minds[who].doubts(sighting) == (old @minds)[who].doubts(sighting)
      }
    }
  }

// A story may be out of date, but it's never made up. Somebody really saw that hay at that very
// time, and the route goes there from where the minotaur stands, by steps that have each been open
// since.
spec fn is_honest(mind: Mind, maze: Maze, hay: Hay, now: Tick) -> Bool {
  own = mind.story else return true
  hay.was_seen(own.sighting) and own.sighting.seen_at <= now and own.leads_from(mind.at, maze)
}

// There's a minotaur at each of `places`, and none of them knows anything yet.
pub fn Labyrinth.new(take maze: Maze, places: [Cell]) -> Labyrinth {
  Labyrinth { maze, hay: Hay.new(), minds: places.map(place => Mind.new(place)), now: 0 }
}

pub fn Labyrinth.tick(edit self) { @now += 1 }

// ## What a minotaur can do

// The listener takes up the teller's story if he prefers it to his own. Returns whether he did.
pub fn Labyrinth.tell(edit self, teller: Size, listener: Size) -> Bool {
  require teller < @minds.size and listener < @minds.size
  spec was = old @minds[listener]
  spec offer = old @minds[teller].directions_for(was.at, @maze)

  claim result == (offer is some(told) and was.prefers(told))
  claim @minds[listener].story == (if result { offer } else { was.story })
  claim every other in 0..@minds.size { other == listener or @minds[other] == (old @minds)[other] }

  // Retelling never makes a sighting newer, and never leaves the listener with older news.
  claim if result {
    @minds[listener].story?.sighting == (old @minds)[teller].story?.sighting
      and @maze.are_in_reach((old @minds)[teller].at, was.at)
  }

  claim if was.story is some(before) {
    @minds[listener].story is some(after) and after.sighting.seen_at >= before.sighting.seen_at
  }

  @minds[listener].hear(@minds[teller].directions_for(@minds[listener].at, @maze) else return false)
}

// Drops his story if he can see that it's false, and says why.
pub fn Labyrinth.check_story(edit self, who: Size) -> Fault? {
  require who < @minds.size
  spec was = old @minds[who]
  spec sees_no_hay = was.story?.sighting.place is some(place)
    and (old @maze).are_in_reach(was.at, place)
    and not (old @hay).has_stack_at(place)
  spec faces_a_wall =
    was.story?.next_step() is some(heading) and (old @maze).step(was.at, heading) is none

  claim (result is not none) == (sees_no_hay or faces_a_wall)
  claim @minds[who].story == (if result is none { was.story } else { none })
  claim if result is not none and was.story is some(dropped) {
    @minds[who].doubts(dropped.sighting)
  }

  claim every sighting: Sighting {
    if @minds[who].doubts(sighting) and not was.doubts(sighting) {
      result is not none
        and sighting.place == was.story?.sighting.place
        and sighting.seen_at <= @now
    }
  }

  fault = try @minds[who].fault_in_sight(@maze, @hay)
  @minds[who].give_up(@now)
  fault
}

// If there's a stack within his reach, it becomes his story, and this returns where it is.
pub fn Labyrinth.look_for_hay(edit self, who: Size) -> Cell? {
  require who < @minds.size
  spec at = old @minds[who].at

  claim (result is not none) == (old @hay).stacks.any(stack => @maze.are_in_reach(stack.place, at))
  claim if result is some(place) {
    @minds[who].story is some(own) and own.sighting.place == place and own.sighting.seen_at == @now
  }

  here = @minds[who].at
  place = (try @hay.stacks.first_where(stack => @maze.are_in_reach(stack.place, here))).place
  @minds[who].see(try @hay.witness(place, @now), @maze)
  place
}

// Returns false if a wall is in the way.
pub fn Labyrinth.walk(edit self, who: Size, heading: Heading) -> Bool {
  require who < @minds.size
  spec was = old @minds[who]

  claim result == (@maze.step(was.at, heading) is not none)
  claim @minds[who].at == (@maze.step(was.at, heading) else was.at)
  claim @minds[who].story
    == (if result { was.story?.adapted(was.at, @minds[who].at, @maze) } else { was.story })
  claim if @minds[who].story is some(own) { was.story?.sighting == own.sighting }

  @minds[who].walk(heading, @maze)
}

// Returns false unless there's a stack at `place`, and it's within his reach.
pub fn Labyrinth.eat(edit self, who: Size, place: Cell) -> Bool {
  require who < @minds.size

  claim result == (@maze.are_in_reach(@minds[who].at, place) and (old @hay).has_stack_at(place))
  claim @hay.eaten == old @hay.eaten + (if result { 1 } else { 0 })
  claim identical(@minds, old @minds)

  @maze.are_in_reach(@minds[who].at, place) and @hay.serve(place)
}

// ## What can be done to them
// Nobody is told of these changes. Each minotaur has to find out for himself.

pub fn Labyrinth.deliver_stack(edit self, place: Cell, dye: Dye) -> Bool {
  claim identical(@minds, old @minds)

  @hay.deliver(place, dye)
}

pub fn Labyrinth.move_stack(edit self, from: Cell, to: Cell, dye: Dye) -> Bool {
  claim identical(@minds, old @minds)

  @hay.move(from, to, dye)
}

pub fn Labyrinth.set_open(edit self, edge: Edge, is_open: Bool) {
  claim identical(@minds, old @minds) and @maze.is_open(edge) == is_open
  claim every later: Tick {
    if later > @now and (old @maze).is_open(edge) { @maze.was_open(edge, later) == is_open }
  }

  @maze.set_open(edge, is_open, @now)
  prove every mind in @minds { is_honest(mind, @maze, @hay, @now) } by {
    if mind.story is some(own) {
      story.still_leads(own.route, mind.at, own.sighting, old @maze, @maze)
    }
  }
}
