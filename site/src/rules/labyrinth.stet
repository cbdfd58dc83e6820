// The walls, the hay, the signposts and every minotaur's mind. Other modules can only change them
// through the methods here, so the rules on Labyrinth hold however the minotaurs behave and
// whatever the player does.
import ./clock { Tick }
import ./dye { Dye }
import ./grid { Cell, Heading }
import ./hay { Hay, Sighting }
import ./maze { Edge, Maze, edge_of }
import ./mind { Fault, Letdown, Mind }
import ./signpost { Notice, Signpost, most_signposts }
import ./story { Story, walked }
import ./topic { Topic }

// Nothing watches for a rumor's end, so the topics, signposts and minds may still have what's left
// of one. `listed_topics`, `as_shown` and `warning_of` leave that out. `seen_empty` has each place
// and time at which a minotaur really found that his hay had gone. Only the proofs keep it.
pub type Labyrinth {
  pub readonly maze: Maze,
  pub readonly hay: Hay,
  pub readonly minds: List<Mind>,
  pub readonly now: Tick,
  pub readonly signposts: List<Signpost> = [],
  topics: List<Topic> = [],
  seen_empty: ProofOnly<List<(Cell, Tick)>> = proof_only([]),
}
  claim every mind in @minds { is_honest(mind, @maze, @hay, @now) }
  // Bad news is never made up, or made newer. Somebody saw that place empty at that very time.
  claim every mind in @minds {
    every letdown in mind.letdowns {
      letdown.wall is not none or @was_seen_empty(letdown.place, letdown.at)
    }
  }
  claim every post in @signposts {
    every notice in post.notices { @was_seen_empty(notice.topic.place, notice.at) }
  }
  claim every mind in @minds {
    if mind.warning is some(held) { @was_seen_empty(held.topic.place, held.at) }
  }
  claim every record in @seen_empty { record.1 <= @now }
  claim every method except [check_story] { @seen_empty == old @seen_empty }
  claim every method except [deliver_stack, move_stack] {
    if (old self).is_fresh_bad_news_true() { @is_fresh_bad_news_true() }
  }
  // There are three signposts at most, in different cells, and only chalking changes what they say.
  claim @signposts.size <= 3 and @signposts.all_distinct(post => post.place)
  claim every method except [plant, pull_up, chalk] { identical(@signposts, old @signposts) }
  // A place has one topic at most. The stack that's there and all the stories of it have its color.
  claim @topics.all_distinct(topic => topic.place)
  claim every topic in @topics { topic.since <= @now }
  claim every stack in @hay.stacks {
    any topic in @topics { topic.place == stack.place and topic.dye == stack.dye }
  }
  claim every mind in @minds {
    if mind.story is some(own) {
      any topic in @topics { topic.covers(own.sighting) }
    }
  }
  // No two rumors share a name, and each keeps its own for as long as it lasts.
  claim @topics.all_distinct(topic => topic.rank())
  claim every method {
    every topic in (old self).listed_topics() { @topics.has(topic) }
  }
  // A rumor that's old enough to have a notice never comes back once it has left the list.
  claim every method {
    every topic: Topic {
      if topic.since < old @now and @is_listed(topic) { (old self).is_listed(topic) }
    }
  }
  // No minotaur is ever lost, or gets to the other side of a wall unless he's carried.
  claim every method { @minds.size == old @minds.size }
  claim every method except [carry] {
    @minds.size == old @minds.size
      and every who in 0..@minds.size { @maze.are_in_reach((old @minds)[who].at, @minds[who].at) }
  }
  // Each of these changes in one way only. So nobody can open a wall on his way through it, or
  // come by a sighting without looking.
  claim every method except [tick] { @now == old @now }
  claim every method except [set_open] { identical(@maze, old @maze) }
  claim every method except [look_for_hay] { @hay.has_same_sightings(old @hay) }
  claim every method except [eat, deliver_stack, move_stack] {
    @hay.stacks == old @hay.stacks and @hay.eaten == old @hay.eaten
  }
  claim every method except [walk, carry] {
    every who in 0..min(@minds.size, old @minds.size) { @minds[who].at == (old @minds)[who].at }
  }
  claim every method except [tell, check_story, look_for_hay, walk, read_signpost, warn, carry] {
    identical(@minds, old @minds)
  }
  // However much they gossip, nobody has a sighting that someone didn't have already.
  claim every method except [look_for_hay] {
    every mind in @minds {
      mind.story is none
        or any source in old @minds { source.story?.sighting == mind.story?.sighting }
    }
  }
  // Nobody takes up a story that he can see is false, though he may come into sight of its fault.
  claim every method except [walk, carry] {
    every who in 0..min(@minds.size, old @minds.size) {
      @minds[who].story == (old @minds)[who].story
        or not is_plainly_false(@minds[who].story, @minds[who].at, @maze, @hay)
    }
  }
  // Nobody comes by a warning except by reading it, or by being turned back with it. He keeps it
  // until he has a story about its place.
  claim every method except [read_signpost, warn] {
    every who in 0..min(@minds.size, old @minds.size) {
      @minds[who].warning == (old @minds)[who].warning_beside(@minds[who].story)
    }
  }
  claim every method except [plant] {
    if (old self).has_no_bad_news() { @has_no_bad_news() }
  }
  // Only finding a story false makes anyone doubt anything.
  claim every method except [check_story] {
    every who in 0..min(@minds.size, old @minds.size) {
      @minds[who].has_same_letdowns((old @minds)[who])
    }
  }

// A story may be out of date, but it's never made up. Somebody really saw that hay at that very
// time, and the route goes there from where the minotaur stands, by steps that have each been open
// since.
spec fn is_honest(mind: Mind, maze: Maze, hay: Hay, now: Tick) -> Bool {
  own = mind.story else return true
  hay.was_seen(own.sighting) and own.sighting.seen_at <= now and own.leads_from(mind.at, maze)
}

pub spec fn Labyrinth.was_seen_empty(self, place: Cell, at: Tick) -> Bool {
  @seen_empty.has((place, at))
}

// Whether each place that has been seen empty at this tick is empty still. While it is, no notice
// can beat what a minotaur has before his eyes.
pub spec fn Labyrinth.is_fresh_bad_news_true(self) -> Bool {
  every place: Cell {
    not (@was_seen_empty(place, @now) and @hay.has_stack_at(place))
  }
}

pub spec fn Labyrinth.has_no_bad_news(self) -> Bool {
  @signposts.is_empty() and every mind in @minds { mind.warning is none }
}

// Whether a sighting's place has been seen empty, at its time or since.
pub spec fn Labyrinth.is_outdone(self, sighting: Sighting?) -> Bool {
  seen = sighting else return false
  any at: Tick { at >= seen.seen_at and @was_seen_empty(seen.place, at) }
}

// Whether someone in a cell can see that a story's place is empty, or that its next step is walled.
pub spec fn is_plainly_false(story: Story?, from: Cell, maze: Maze, hay: Hay) -> Bool {
  told = story else return false
  (maze.are_in_reach(from, told.sighting.place) and hay.stack_at(told.sighting.place) is none)
    or (told.route.last() is some(heading) and maze.step(from, heading) is none)
}

// Whether a story's route can be walked now, and its hay is still there.
spec fn is_true(told: Story, from: Cell, maze: Maze, hay: Hay) -> Bool {
  walked(told.route, from, maze) is not none and hay.has_stack_at(told.sighting.place)
}

// Whether every minotaur but one stands where he did, with the same story, letdowns and warning.
spec fn only_changes(who: Size, before: [Mind], after: [Mind]) -> Bool {
  after.size == before.size
    and every other in 0..after.size { other == who or after[other] == before[other] }
}

// There's a minotaur at each of `places`, and none of them knows anything yet.
pub fn Labyrinth.new(take maze: Maze, places: [Cell]) -> Labyrinth {
  claim identical(result.maze, old maze) and result.hay.stacks.is_empty() and result.now == 0
  claim result.minds.size == places.size and every who in 0..places.size {
    result.minds[who].at == places[who]
      and result.minds[who].story is none
      and result.minds[who].has_no_letdowns()
      and result.minds[who].warning is none
  }

  claim every sighting: Sighting { not result.hay.was_seen(sighting) }
  claim result.signposts.is_empty() and result.seen_empty.is_empty()

  Labyrinth { maze, hay: Hay.new(), minds: places.map(place => Mind.new(place)), now: 0 }
}

pub fn Labyrinth.tick(edit self) {
  claim @now == old @now + 1 and @is_fresh_bad_news_true()

  @now += 1
}

// A rumor lasts for as long as it has a stack or a believer.
pub fn Labyrinth.has_rumor_at(self, place: Cell) -> Bool {
  @hay.has_stack_at(place) or @minds.any(mind => mind.story?.sighting.place == place)
}

// The order is that of the names, so that it stays the same as believers come and go.
pub fn Labyrinth.listed_topics(self) -> List<Topic> {
  claim every topic in result { @topics.has(topic) }
  claim result.all_distinct(topic => topic.place) and result.all_distinct(topic => topic.rank())
  claim every place: Cell {
    result.any(topic => topic.place == place) == @has_rumor_at(place)
  }

  @topics.filter(topic => @has_rumor_at(topic.place)).sorted_by(topic => topic.rank())
}

pub fn Labyrinth.topic_of(self, who: Size) -> Topic? {
  place = try @minds[who].story?.sighting.place
  @topics.first_where(topic => topic.place == place)
}

fn Labyrinth.is_listed(self, topic: Topic) -> Bool {
  claim result == @listed_topics().has(topic)

  @topics.has(topic) and @has_rumor_at(topic.place)
}

// A signpost as anyone would find it, with no notices about rumors that have left the list.
pub fn Labyrinth.as_shown(self, post: Signpost) -> Signpost {
  claim result.place == post.place
  claim result.notices == post.notices.filter(notice => @is_listed(notice.topic))

  post.keeping(notice => @is_listed(notice.topic))
}

pub fn Labyrinth.warning_of(self, who: Size) -> Notice? {
  held = try @minds[who].warning
  if @is_listed(held.topic) { held } else { none }
}

pub fn Labyrinth.has_signpost_at(self, place: Cell) -> Bool {
  @signposts.any(post => post.place == place)
}

// ## What a minotaur can do

// The listener takes up the teller's story if he prefers it to his own, and neither of them can
// see that it's false. Returns whether he did.
pub fn Labyrinth.tell(edit self, teller: Size, listener: Size) -> Bool {
  require teller < @minds.size and listener < @minds.size
  spec was = old @minds[listener]
  spec source = old @minds[teller]
  spec offer = source.directions_for(was.at, old @maze)

  claim result
    == (offer is some(told)
      and was.prefers(told)
      and not is_plainly_false(source.story, source.at, @maze, @hay)
      and not is_plainly_false(offer, was.at, @maze, @hay))
  claim @minds[listener].story == (if result { offer } else { was.story })
  claim only_changes(listener, old @minds, @minds)

  // Retelling never makes a sighting newer, and never leaves the listener with older news.
  claim if result {
    @minds[listener].story?.sighting == (old @minds)[teller].story?.sighting
      and @maze.are_in_reach((old @minds)[teller].at, was.at)
  }

  claim if was.story is some(before) {
    @minds[listener].story is some(after) and after.sighting.seen_at >= before.sighting.seen_at
  }

  own = @minds[teller].story else return false
  directions = @minds[teller].directions_for(@minds[listener].at, @maze) else return false
  @minds[teller].fault_in(own, @maze, @hay) is none
    and @minds[listener].fault_in(directions, @maze, @hay) is none
    and @minds[listener].hear(directions)
}

// Drops his story if he can see that it's false, and says why.
pub fn Labyrinth.check_story(edit self, who: Size) -> Fault? {
  require who < @minds.size
  spec was = old @minds[who]
  spec sees_no_hay = was.story?.sighting.place is some(place)
    and (old @maze).are_in_reach(was.at, place)
    and not (old @hay).has_stack_at(place)
  spec faces_a_wall =
    was.story?.next_step() is some(heading) and (old @maze).step(was.at, heading) is none
  spec wall_to_blame = if not sees_no_hay and was.story?.next_step() is some(heading) {
    edge_of(was.at, heading)
  } else {
    none
  }

  claim (result is not none) == (sees_no_hay or faces_a_wall)
  claim (result == :hay_gone) == sees_no_hay
  claim if result is none { @minds[who] == was } else { @minds[who].story is none }
  claim only_changes(who, old @minds, @minds)
  claim if result is not none and was.story is some(dropped) {
    @minds[who].doubts(dropped)
      and @minds[who].is_after_letdown(dropped.sighting.place, wall_to_blame, @now, was)
  }

  claim every offer: Story {
    if @minds[who].doubts(offer) and not was.doubts(offer) {
      result is not none
        and offer.sighting.place == was.story?.sighting.place
        and offer.sighting.seen_at <= @now
    }
  }

  // A letdown never makes him refuse directions that would get him to hay.
  claim every offer: Story {
    if was.prefers(offer) and is_true(offer, was.at, @maze, @hay) { @minds[who].prefers(offer) }
  }

  // This is the only way for a place to count as seen empty.
  claim every place: Cell, at: Tick {
    @was_seen_empty(place, at)
      == ((old self).was_seen_empty(place, at)
        or (sees_no_hay and place == was.story?.sighting.place and at == @now))
  }

  here = @minds[who].at
  own = try @minds[who].story
  fault = try @minds[who].fault_in(own, @maze, @hay)
  wall = if fault == :wall_in_the_way and own.next_step() is some(way) {
    edge_of(here, way)
  } else {
    none
  }

  prove every offer: Story {
    if wall is some(edge) and is_true(offer, here, @maze, @hay) {
      not story.crosses(offer.route, here, edge)
    }
  } by {
    if wall is some(edge) { story.avoids_wall(offer.route, here, edge, @maze) }
  }

  if fault == :hay_gone {
    @seen_empty = proof_only(@seen_empty + [(own.sighting.place, @now)])
  }

  @minds[who].give_up(@now, wall: wall)
  fault
}

// If there's a stack within his reach, it becomes his story, and this returns where it is. All that
// he sees is equally fresh, so a stack in his own cell wins by its shorter route.
pub fn Labyrinth.look_for_hay(edit self, who: Size) -> Cell? {
  require who < @minds.size
  spec at = old @minds[who].at

  claim (result is not none) == (old @hay).stacks.any(stack => @maze.are_in_reach(stack.place, at))
  claim if result is some(place) {
    @maze.are_in_reach(place, at)
      and (old @hay).stack_at(place) is some(stack)
      and @minds[who].story is some(own)
      and own.sighting == Sighting { place, dye: stack.dye, seen_at: @now }
      and own.route.size == at.distance_to(place)
      and own.retellings == 0
  } else {
    identical(@minds, old @minds)
  }

  claim if (old @hay).has_stack_at(at) { result == at }
  claim only_changes(who, old @minds, @minds)

  // Looking never costs him a better story, unless that one's hay has gone.
  claim if (old @minds)[who].story is some(before) and @hay.has_stack_at(before.sighting.place) {
    @minds[who].story is some(after) and not before.is_better_than(after)
  }

  // The only sighting that this makes is his own.
  claim every sighting: Sighting {
    @hay.was_seen(sighting)
      == ((old @hay).was_seen(sighting)
        or (result is not none and @minds[who].story?.sighting == sighting))
  }

  here = @minds[who].at
  in_reach = try @hay.stacks.first_where(stack => @maze.are_in_reach(stack.place, here))
  place = if @hay.has_stack_at(here) { here } else { in_reach.place }
  @minds[who].see(try @hay.witness(place, @now), @maze)
  place
}

// What he'd chalk about a letdown. That's nothing if a wall was to blame, or if its rumor has left
// the list, even if another has since begun at that place. Hay is set down after the turns of its
// tick, so a letdown from that very tick was about the rumor before.
fn Labyrinth.notice_of(self, letdown: Letdown) -> Notice? {
  claim every notice: Notice {
    (result == notice)
      == (letdown.wall is none
        and @is_listed(notice.topic)
        and notice.topic.place == letdown.place
        and notice.topic.since < letdown.at
        and notice.at == letdown.at)
  }

  if letdown.wall is not none { return none }
  topic = try @topics.first_where(topic => topic.place == letdown.place)
  if topic.since < letdown.at and @is_listed(topic) {
    Notice { topic, at: letdown.at }
  } else {
    none
  }
}

// He chalks his letdowns on a signpost, if it's within his reach.
pub fn Labyrinth.chalk(edit self, who: Size, post: Size) {
  require who < @minds.size and post < @signposts.size
  spec shown = (old self).as_shown(old @signposts[post])

  claim @signposts.size == old @signposts.size and every other in 0..@signposts.size {
    @signposts[other].place == (old @signposts)[other].place
      and (other == post or @signposts[other] == (old @signposts)[other])
  }

  // It's left with the newest of what it said and what he remembers, and with nothing else.
  claim if @maze.are_in_reach(@minds[who].at, shown.place) {
    (every notice in shown.notices { @signposts[post].has_no_need_of(notice) })
      and (every letdown in @minds[who].letdowns {
        if @notice_of(letdown) is some(notice) { @signposts[post].has_no_need_of(notice) }
      })
      and every notice in @signposts[post].notices {
        shown.notices.has(notice)
          or any letdown in @minds[who].letdowns { @notice_of(letdown) == notice }
      }
  } else {
    identical(self, old self)
  }

  if not @maze.are_in_reach(@minds[who].at, @signposts[post].place) { return }
  var chalked = @as_shown(@signposts[post])
  for letdown in @minds[who].letdowns {
    if @notice_of(letdown) is some(notice) { chalked.chalk(notice) }
  }

  @signposts[post] = chalked
}

// He reads a signpost, if it's within his reach. If that turns him back, this returns the sighting
// that he had believed.
pub fn Labyrinth.read_signpost(edit self, who: Size, post: Size) -> Sighting? {
  require who < @minds.size and post < @signposts.size
  spec was = old @minds[who]
  spec shown = (old self).as_shown(old @signposts[post]).notices
  spec is_in_reach = (old @maze).are_in_reach(was.at, (old @signposts)[post].place)

  claim only_changes(who, old @minds, @minds)
  claim result == (if @minds[who].story is none { was.story?.sighting } else { none })
  claim if not is_in_reach {
    identical(self, old self)
  } else if shown.any(notice => notice.beats(was.story?.sighting)) {
    @minds[who].story is none and any notice in shown {
      notice.beats(was.story?.sighting) and @minds[who].warning == notice
    }
  } else if shown.first() is some(newest)
      and newest.topic.place != was.story?.sighting.place
      and (if (old self).warning_of(who) is some(held) { newest.at > held.at }) {
    @minds[who].story == was.story and @minds[who].warning == newest
  } else {
    @minds[who] == was
  }

  // Reading only ever costs him a story whose place was really seen empty, no earlier than its hay.
  claim @minds[who].story == was.story or @is_outdone(was.story?.sighting)

  if not @maze.are_in_reach(@minds[who].at, @signposts[post].place) { return none }
  notices = @as_shown(@signposts[post]).notices
  believed = @minds[who].story?.sighting
  if notices.first_where(notice => notice.beats(believed)) is some(beating) {
    return @minds[who].heed(beating)
  }

  newest = try notices.first()
  if @warning_of(who) is some(held) and held.at >= newest.at { return none }
  @minds[who].note(newest)
  none
}

// Each of two minotaurs turns the other back, if his warning beats the other's story. Both speak
// before either listens. Returns the sighting that each has dropped.
pub fn Labyrinth.warn(edit self, one: Size, other: Size) -> (Sighting?, Sighting?) {
  require one < @minds.size and other < @minds.size
  spec before = old @minds

  claim if @maze.are_in_reach(before[one].at, before[other].at) {
    @minds[one].is_after_heeding(before[other].warning, before[one])
      and @minds[other].is_after_heeding(before[one].warning, before[other])
  } else {
    identical(self, old self)
  }

  claim @minds.size == before.size
    and every who in 0..@minds.size { who == one or who == other or @minds[who] == before[who] }

  claim result.0 == (if @minds[one].story is none { before[one].story?.sighting } else { none })
  claim result.1 == (if @minds[other].story is none { before[other].story?.sighting } else { none })

  // It only ever costs anyone a story whose place was really seen empty, no earlier than its hay.
  claim every who in 0..@minds.size {
    @minds[who].story == before[who].story or @is_outdone(before[who].story?.sighting)
  }

  if not @maze.are_in_reach(@minds[one].at, @minds[other].at) { return (none, none) }
  (said, answered) = (@minds[one].warning, @minds[other].warning)
  (@minds[one].heed(answered), @minds[other].heed(said))
}

// Returns false if a wall is in the way.
pub fn Labyrinth.walk(edit self, who: Size, heading: Heading) -> Bool {
  require who < @minds.size
  spec was = old @minds[who]

  claim result == (@maze.step(was.at, heading) is not none)
  claim @minds[who].at == (@maze.step(was.at, heading) else was.at)
  claim @minds[who].story
    == (if result { was.story?.adapted(was.at, @minds[who].at, @maze) } else { was.story })
  claim if @minds[who].story is some(own) { was.story?.sighting == own.sighting }
  claim only_changes(who, old @minds, @minds)

  @minds[who].walk(heading, @maze)
}

// Returns false unless there's a stack at `place`, and it's within his reach.
pub fn Labyrinth.eat(edit self, who: Size, place: Cell) -> Bool {
  require who < @minds.size

  claim result == (@maze.are_in_reach(@minds[who].at, place) and (old @hay).has_stack_at(place))
  claim if result { @hay.is_after_serving(place, old @hay) } else { identical(self, old self) }

  @maze.are_in_reach(@minds[who].at, place) and @hay.serve(place)
}

// ## What can be done to them
// Nobody is told of these changes. Each minotaur has to find out for himself.

// Puts a minotaur in any cell, whatever walls lie between.
pub fn Labyrinth.carry(edit self, who: Size, to: Cell) {
  require who < @minds.size

  claim @is_after_carrying(who, to, old self)

  // He learns nothing by it, and is never left with a route that starts somewhere else.
  claim if @minds[who].story is some(own) {
    own.sighting == (old @minds)[who].story?.sighting and own.leads_from(to, @maze)
  }

  @minds[who].be_carried(to, @maze)
}

// Whether one minotaur has been put in a cell, with all that he knew but a story whose way he has
// lost, and nothing else has changed.
pub spec fn Labyrinth.is_after_carrying(self, who: Size, to: Cell, before: Labyrinth) -> Bool {
  (some(mind), some(was)) = (@minds.get(who), before.minds.get(who)) else return false
  mind.at == to
    and mind.story == was.story?.carried(was.at, to, @maze)
    and mind.warning == was.warning
    and mind.has_same_letdowns(was)
    and only_changes(who, before.minds, @minds)
    and identical(@maze, before.maze)
    and identical(@hay, before.hay)
    and identical(@signposts, before.signposts)
    and @now == before.now
}

// Whether a color is the right one for a stack that's set down in an empty cell. That's the one
// that its believers wear, or else the new one.
pub spec fn Labyrinth.calls_for(self, dye: Dye, place: Cell, new_dye: Dye) -> Bool {
  if @has_rumor_at(place) {
    every mind in @minds {
      if mind.story is some(own) and own.sighting.place == place { own.sighting.dye == dye }
    }
  } else {
    dye == new_dye
  }
}

pub fn Labyrinth.deliver_stack(edit self, place: Cell, new_dye: Dye) -> Bool {
  claim result == old @hay.has_room_at(place)
  claim if result {
    any dye: Dye {
      (old self).calls_for(dye, place, new_dye) and @hay.is_after_delivery(place, dye, old @hay)
    }
  } else {
    identical(self, old self)
  }

  listed = @listed_topics()
  chosen = topic.of_stack(listed, place, new_dye, @now)
  if not @hay.deliver(place, chosen.dye) { return false }
  @topics = if listed.has(chosen) { listed } else { listed + [chosen] }
  true
}

pub fn Labyrinth.move_stack(edit self, from: Cell, to: Cell, new_dye: Dye) -> Bool {
  claim result == old (@hay.has_stack_at(from) and not @hay.has_stack_at(to))
  claim if result {
    any dye: Dye {
      (old self).calls_for(dye, to, new_dye) and @hay.is_after_move(from, to, dye, old @hay)
    }
  } else {
    identical(self, old self)
  }

  listed = @listed_topics()
  chosen = topic.of_stack(listed, to, new_dye, @now)
  if not @hay.move(from, to, chosen.dye) { return false }
  @topics = if listed.has(chosen) { listed } else { listed + [chosen] }
  true
}

// Returns false if the cell has a signpost already, or there are as many as there can be.
pub fn Labyrinth.plant(edit self, place: Cell) -> Bool {
  claim result == old (@signposts.size < 3 and not @has_signpost_at(place))
  claim if result { @is_after_planting(place, old self) } else { identical(self, old self) }

  if @signposts.size >= most_signposts or @has_signpost_at(place) { return false }
  @signposts.push(Signpost.new(place))
  true
}

pub spec fn Labyrinth.is_after_planting(self, place: Cell, before: Labyrinth) -> Bool {
  planted = @signposts.last() else return false
  @signposts == before.signposts + [planted] and planted.place == place and planted.notices == []
}

pub fn Labyrinth.pull_up(edit self, place: Cell) {
  claim @signposts == (old @signposts).filter(post => post.place != place)

  @signposts.retain(post => post.place != place)
}

pub fn Labyrinth.set_open(edit self, edge: Edge, is_open: Bool) {
  claim every other: Edge {
    @maze.is_open(other) == (if other == edge { is_open } else { (old @maze).is_open(other) })
  }

  claim every other: Edge, since: Tick {
    if since <= @now {
      @maze.was_open(other, since) == ((old @maze).was_open(other, since) or @maze.is_open(other))
    }
  }

  claim every later: Tick {
    if later > @now and (old @maze).is_open(edge) { @maze.was_open(edge, later) == is_open }
  }

  @maze.set_open(edge, is_open, @now)
  prove every mind in @minds { is_honest(mind, @maze, @hay, @now) } by {
    if mind.story is some(own) {
      story.still_leads(own.route, mind.at, own.sighting, old @maze, @maze)
    }
  }
}
