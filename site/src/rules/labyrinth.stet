// The walls, the hay, the signposts and every minotaur's mind. Other modules can only change them
// through the methods here, so the rules on Labyrinth hold however the minotaurs behave and
// whatever the player does.
//
// This file has those rules, with the brief's first, and then how a story is told, checked and
// followed. listing.stet has the list of rumors, bad_news.stet has signposts and warnings, and
// changes.stet has what the player and the farmer can do.
import ./clock { Tick }
import ./dye { Dye }
import ./grid { Cell, Heading }
import ./hay { Hay, Sighting }
import ./maze { Edge, Maze, edge_of }
import ./mind { Fault, Letdown, Mind }
import ./signpost { Notice, Signpost, most_signposts }
import ./story { Story, walked }
import ./topic { Topic }

part listing, bad_news, changes

// Nothing watches for a rumor's end, so the topics, signposts and minds may still have what's left
// of one. `listed_topics`, `as_shown` and `warning_of` leave that out. `seen_empty` has each place
// and time at which a minotaur really found that his hay had gone. Only the proofs keep it.
pub type Labyrinth {
  pub readonly maze: Maze,
  pub readonly hay: Hay,
  pub readonly minds: List<Mind>,
  pub readonly now: Tick,
  pub readonly signposts: List<Signpost> = [],
  topics: List<Topic> = [],
  seen_empty: ProofOnly<List<(Cell, Tick)>> = proof_only([]),
}
  // ## The brief's rules
  // Every story was really seen, and its route was walkable when its parts were learned.
  claim every mind in @minds { is_honest(mind, @maze, @hay, @now) }
  // However much they gossip, nobody has a sighting that someone didn't have already.
  claim every method except [look_for_hay] {
    every mind in @minds {
      mind.story is none
        or any source in old @minds { source.story?.sighting == mind.story?.sighting }
    }
  }
  // Nobody takes up a story that he can see is false, though he may come into sight of its fault.
  claim every method except [walk, carry] {
    every who in 0..min(@minds.size, old @minds.size) {
      @minds[who].story == (old @minds)[who].story
        or not is_plainly_false(@minds[who].story, @minds[who].at, @maze, @hay)
    }
  }
  // Only finding a story false makes anyone doubt anything.
  claim every method except [check_story] {
    every who in 0..min(@minds.size, old @minds.size) {
      @minds[who].has_same_letdowns((old @minds)[who])
    }
  }
  // No minotaur is ever lost, or gets to the other side of a wall unless he's carried.
  claim every method { @minds.size == old @minds.size }
  claim every method except [carry] {
    every who in 0..min(@minds.size, old @minds.size) {
      @maze.are_in_reach((old @minds)[who].at, @minds[who].at)
    }
  }
  // ## What may change what
  // So nobody can open a wall on his way through it, or come by a sighting without looking.
  claim every method except [tick] { @now == old @now }
  claim every method except [set_open] { identical(@maze, old @maze) }
  claim every method except [look_for_hay] { @hay.has_same_sightings(old @hay) }
  claim every method except [eat, deliver_stack, move_stack] {
    @hay.stacks == old @hay.stacks and @hay.eaten == old @hay.eaten
  }
  claim every method except [walk, carry] {
    every who in 0..min(@minds.size, old @minds.size) { @minds[who].at == (old @minds)[who].at }
  }
  claim every method except [tell, check_story, look_for_hay, walk, read_signpost, warn, carry] {
    identical(@minds, old @minds)
  }
  claim every method except [plant, pull_up, chalk] { identical(@signposts, old @signposts) }
  claim every method except [check_story] { @seen_empty == old @seen_empty }
  // ## The list of rumors
  // A place has one topic at most. The stack that's there and all the stories of it have its color.
  claim @topics.all_distinct(topic => topic.place)
  claim every topic in @topics { topic.since <= @now }
  claim every stack in @hay.stacks {
    any topic in @topics { topic.place == stack.place and topic.dye == stack.dye }
  }
  claim every mind in @minds {
    if mind.story is some(own) {
      any topic in @topics { topic.covers(own.sighting) }
    }
  }
  // No two rumors share a name, and each keeps its own for as long as it lasts.
  claim @topics.all_distinct(topic => topic.rank())
  claim every method {
    every topic in (old self).listed_topics() { @topics.has(topic) }
  }
  // A rumor that's old enough to have a notice never comes back once it has left the list.
  claim every method {
    every topic: Topic {
      if topic.since < old @now and @is_listed(topic) { (old self).is_listed(topic) }
    }
  }
  // ## Bad news
  // There are three signposts at most, in different cells, and no bad news until there's one.
  claim @signposts.size <= 3 and @signposts.all_distinct(post => post.place)
  claim every method except [plant] {
    if (old self).has_no_bad_news() { @has_no_bad_news() }
  }
  // It's never made up, or made newer. Somebody saw that place empty at that very time.
  claim every mind in @minds {
    every letdown in mind.letdowns {
      letdown.wall is not none or @was_seen_empty(letdown.place, letdown.at)
    }
  }
  claim every post in @signposts {
    every notice in post.notices { @was_seen_empty(notice.topic.place, notice.at) }
  }
  claim every mind in @minds {
    if mind.warning is some(held) { @was_seen_empty(held.topic.place, held.at) }
  }
  claim every record in @seen_empty { record.1 <= @now }
  // Only setting hay down can make this tick's bad news false.
  claim every method except [deliver_stack, move_stack] {
    if (old self).is_fresh_bad_news_true() { @is_fresh_bad_news_true() }
  }
  // Nobody comes by a warning except by reading it, or by being turned back with it. He keeps it
  // until he has a story about its place.
  claim every method except [read_signpost, warn] {
    every who in 0..min(@minds.size, old @minds.size) {
      @minds[who].warning == (old @minds)[who].warning_beside(@minds[who].story)
    }
  }

// There's a minotaur at each of `places`, and none of them knows anything yet.
pub fn Labyrinth.new(take maze: Maze, places: [Cell]) -> Labyrinth {
  claim identical(result.maze, old maze) and result.hay.stacks.is_empty() and result.now == 0
  claim result.minds.size == places.size and every who in 0..places.size {
    result.minds[who].at == places[who]
      and result.minds[who].story is none
      and result.minds[who].has_no_letdowns()
      and result.minds[who].warning is none
  }

  claim every sighting: Sighting { not result.hay.was_seen(sighting) }
  claim result.signposts.is_empty() and result.seen_empty.is_empty()

  Labyrinth { maze, hay: Hay.new(), minds: places.map(place => Mind.new(place)), now: 0 }
}

pub fn Labyrinth.tick(edit self) {
  claim @now == old @now + 1 and @is_fresh_bad_news_true()

  @now += 1
}

// ## What a minotaur can do

// The listener takes up the teller's story if he prefers it to his own, and neither of them can
// see that it's false. Returns whether he did.
pub fn Labyrinth.tell(edit self, teller: Size, listener: Size) -> Bool {
  require teller < @minds.size and listener < @minds.size
  spec was = old @minds[listener]
  spec source = old @minds[teller]
  spec offer = source.directions_for(was.at, old @maze)

  claim result
    == (offer is some(told)
      and was.prefers(told)
      and not is_plainly_false(source.story, source.at, @maze, @hay)
      and not is_plainly_false(offer, was.at, @maze, @hay))
  claim @minds[listener].story == (if result { offer } else { was.story })
  claim only_changes(listener, old @minds, @minds)

  // Retelling never makes a sighting newer, and never leaves the listener with older news.
  claim if result {
    @minds[listener].story?.sighting == (old @minds)[teller].story?.sighting
      and @maze.are_in_reach((old @minds)[teller].at, was.at)
  }

  claim if was.story is some(before) {
    @minds[listener].story is some(after) and after.sighting.seen_at >= before.sighting.seen_at
  }

  own = @minds[teller].story else return false
  directions = @minds[teller].directions_for(@minds[listener].at, @maze) else return false
  @minds[teller].fault_in(own, @maze, @hay) is none
    and @minds[listener].fault_in(directions, @maze, @hay) is none
    and @minds[listener].hear(directions)
}

// Drops his story if he can see that it's false, and says why.
pub fn Labyrinth.check_story(edit self, who: Size) -> Fault? {
  require who < @minds.size
  spec was = old @minds[who]
  spec sees_no_hay = was.story?.sighting.place is some(place)
    and (old @maze).are_in_reach(was.at, place)
    and not (old @hay).has_stack_at(place)
  spec faces_a_wall =
    was.story?.next_step() is some(heading) and (old @maze).step(was.at, heading) is none
  spec wall_to_blame = if not sees_no_hay and was.story?.next_step() is some(heading) {
    edge_of(was.at, heading)
  } else {
    none
  }

  claim (result is not none) == (sees_no_hay or faces_a_wall)
  claim (result == :hay_gone) == sees_no_hay
  claim if result is none { @minds[who] == was } else { @minds[who].story is none }
  claim only_changes(who, old @minds, @minds)
  claim if result is not none and was.story is some(dropped) {
    @minds[who].doubts(dropped)
      and @minds[who].is_after_letdown(dropped.sighting.place, wall_to_blame, @now, was)
  }

  claim every offer: Story {
    if @minds[who].doubts(offer) and not was.doubts(offer) {
      result is not none
        and offer.sighting.place == was.story?.sighting.place
        and offer.sighting.seen_at <= @now
    }
  }

  // A letdown never makes him refuse directions that would get him to hay.
  claim every offer: Story {
    if was.prefers(offer) and is_true(offer, was.at, @maze, @hay) { @minds[who].prefers(offer) }
  }

  // This is the only way for a place to count as seen empty.
  claim every place: Cell, at: Tick {
    @was_seen_empty(place, at)
      == ((old self).was_seen_empty(place, at)
        or (sees_no_hay and place == was.story?.sighting.place and at == @now))
  }

  here = @minds[who].at
  own = try @minds[who].story
  fault = try @minds[who].fault_in(own, @maze, @hay)
  wall = if fault == :wall_in_the_way and own.next_step() is some(way) {
    edge_of(here, way)
  } else {
    none
  }

  prove every offer: Story {
    if wall is some(edge) and is_true(offer, here, @maze, @hay) {
      not story.crosses(offer.route, here, edge)
    }
  } by {
    if wall is some(edge) { story.avoids_wall(offer.route, here, edge, @maze) }
  }

  if fault == :hay_gone {
    @seen_empty = proof_only(@seen_empty + [(own.sighting.place, @now)])
  }

  @minds[who].give_up(@now, wall: wall)
  fault
}

// If there's a stack within his reach, it becomes his story, and this returns where it is. All that
// he sees is equally fresh, so a stack in his own cell wins by its shorter route.
pub fn Labyrinth.look_for_hay(edit self, who: Size) -> Cell? {
  require who < @minds.size
  spec at = old @minds[who].at

  claim (result is not none) == (old @hay).stacks.any(stack => @maze.are_in_reach(stack.place, at))
  claim if result is some(place) {
    @maze.are_in_reach(place, at)
      and (old @hay).stack_at(place) is some(stack)
      and @minds[who].story is some(own)
      and own.sighting == Sighting { place, dye: stack.dye, seen_at: @now }
      and own.route.size == at.distance_to(place)
      and own.retellings == 0
  } else {
    identical(@minds, old @minds)
  }

  claim if (old @hay).has_stack_at(at) { result == at }
  claim only_changes(who, old @minds, @minds)

  // Looking never costs him a better story, unless that one's hay has gone.
  claim if (old @minds)[who].story is some(before) and @hay.has_stack_at(before.sighting.place) {
    @minds[who].story is some(after) and not before.is_better_than(after)
  }

  // The only sighting that this makes is his own.
  claim every sighting: Sighting {
    @hay.was_seen(sighting)
      == ((old @hay).was_seen(sighting)
        or (result is not none and @minds[who].story?.sighting == sighting))
  }

  here = @minds[who].at
  in_reach = try @hay.stacks.first_where(stack => @maze.are_in_reach(stack.place, here))
  place = if @hay.has_stack_at(here) { here } else { in_reach.place }
  @minds[who].see(try @hay.witness(place, @now), @maze)
  place
}

// Returns false if a wall is in the way.
pub fn Labyrinth.walk(edit self, who: Size, heading: Heading) -> Bool {
  require who < @minds.size
  spec was = old @minds[who]

  claim result == (@maze.step(was.at, heading) is not none)
  claim @minds[who].at == (@maze.step(was.at, heading) else was.at)
  claim @minds[who].story
    == (if result { was.story?.adapted(was.at, @minds[who].at, @maze) } else { was.story })
  claim if @minds[who].story is some(own) { was.story?.sighting == own.sighting }
  claim only_changes(who, old @minds, @minds)

  @minds[who].walk(heading, @maze)
}

// Returns false unless there's a stack at `place`, and it's within his reach.
pub fn Labyrinth.eat(edit self, who: Size, place: Cell) -> Bool {
  require who < @minds.size

  claim result == (@maze.are_in_reach(@minds[who].at, place) and (old @hay).has_stack_at(place))
  claim if result { @hay.is_after_serving(place, old @hay) } else { identical(self, old self) }

  @maze.are_in_reach(@minds[who].at, place) and @hay.serve(place)
}

// ## What the claims ask

// A story may be out of date, but it's never made up. Somebody really saw that hay at that very
// time, and the route goes there from where the minotaur stands, by steps that have each been open
// since.
spec fn is_honest(mind: Mind, maze: Maze, hay: Hay, now: Tick) -> Bool {
  own = mind.story else return true
  hay.was_seen(own.sighting) and own.sighting.seen_at <= now and own.leads_from(mind.at, maze)
}

// Whether someone in a cell can see that a story's place is empty, or that its next step is walled.
pub spec fn is_plainly_false(story: Story?, from: Cell, maze: Maze, hay: Hay) -> Bool {
  told = story else return false
  (maze.are_in_reach(from, told.sighting.place) and hay.stack_at(told.sighting.place) is none)
    or (told.route.last() is some(heading) and maze.step(from, heading) is none)
}

// Whether a story's route can be walked now, and its hay is still there.
spec fn is_true(told: Story, from: Cell, maze: Maze, hay: Hay) -> Bool {
  walked(told.route, from, maze) is not none and hay.has_stack_at(told.sighting.place)
}

// Whether every minotaur but one stands where he did, with the same story, letdowns and warning.
spec fn only_changes(who: Size, before: [Mind], after: [Mind]) -> Bool {
  after.size == before.size
    and every other in 0..after.size { other == who or after[other] == before[other] }
}
