// How the minotaurs behave. Each takes a turn whenever he has finished what he was doing: he looks
// around, chalks on signposts and reads them, swaps warnings and stories with his neighbors, and
// then eats, sulks or takes a step.
import random { Rng }
import ../rules/clock { Tick, ticks_per_second }
import ../rules/grid { Cell, Heading }
import ../rules/hay { Sighting }
import ../rules/labyrinth { Labyrinth, is_plainly_false }
import ./body { Activity, Body, Tip, TurnedBack }
import ./crowd { Crowd }

const meal_ticks = 3 * ticks_per_second
const sulk_ticks = 4 * ticks_per_second

// A supper lasts him from one to two times this long.
const full_ticks = 50 * ticks_per_second

// What puts a wanderer off a way. The first is for each minotaur to a cell that he can hear there.
const dislike_of_noise = 30.0
const dislike_of_turning_back = 8.0
const dislike_of_hay_when_full = 1.0
const whim = 4.0

// There's a body for each of the labyrinth's minds, in the same order.
pub type Herd {
  pub readonly bodies: List<Body>,
  pub readonly crowd: Crowd,
  pub readonly wasted_trips: Int = 0,
  pub readonly turned_back: Int = 0,
  rng: Rng,
}

// Whether the herd's own records of the minotaurs agree with the labyrinth's.
pub spec fn Herd.matches(self, labyrinth: Labyrinth) -> Bool {
  @bodies.size == labyrinth.minds.size and @crowd.agrees_with(labyrinth.minds)
}

// About a third of them are hungry at first.
pub fn Herd.new(labyrinth: Labyrinth, take rng: Rng) -> Herd {
  claim result.matches(labyrinth)
  claim every body in result.bodies { body.ends < ticks_per_second }

  bodies = labyrinth.minds.map(mind => Body {
    came_from: mind.at,
    heading: Heading.all[rng.below(4)],
    pace: 9 + rng.below(6),
    hungry_at: rng.below(3 * full_ticks) - full_ticks,
    ends: rng.below(ticks_per_second),
  })

  Herd { bodies, crowd: Crowd.of(labyrinth.minds), rng }
}

pub fn Herd.step(edit self, edit labyrinth: Labyrinth) {
  proved require @matches(labyrinth) and labyrinth.is_fresh_bad_news_true()
  spec bodies_before = old @bodies
  spec before = old labyrinth

  // Everyone whose turn has come takes it, and nobody does anything outside a turn.
  claim never uses Body.begin except [Herd.take_turn]
  claim never uses Labyrinth.walk except [Herd.take_turn]
  claim identical(labyrinth.maze, before.maze) and labyrinth.now == before.now
  claim @matches(labyrinth) and @bodies.size == bodies_before.size
  claim if before.has_no_bad_news() { labyrinth.has_no_bad_news() }

  claim every who in 0..@bodies.size {
    if bodies_before[who].ends <= before.now {
      has_had_turn(who, @bodies, before, labyrinth)
    } else {
      has_waited(who, bodies_before, @bodies, before, labyrinth)
    }
  }

  @crowd.spread_noise(labyrinth.maze)
  for who in 0..@bodies.size {
    invariant every other in 0..@bodies.size {
      if other < who and bodies_before[other].ends <= before.now {
        has_had_turn(other, @bodies, before, labyrinth)
      } else {
        has_waited(other, bodies_before, @bodies, before, labyrinth)
      }
    }

    if @bodies[who].ends <= labyrinth.now { @take_turn(edit labyrinth, who) }
  }
}

// He has just begun something that will be over within eight seconds. It takes him from the cell
// where he stood to one that's open to it, and that's the line along which he's drawn.
spec fn has_had_turn(who: Size, bodies: [Body], before: Labyrinth, after: Labyrinth) -> Bool {
  body = bodies.get(who) else return false
  body.started == before.now
    and before.now < body.ends <= before.now + 8 * ticks_per_second
    and body.came_from == before.minds.get(who)?.at
    and after.minds.get(who) is some(mind)
    and before.maze.are_in_reach(body.came_from, mind.at)
}

// He may have been told something or turned back, but he's where he was, and is doing what he was.
spec fn has_waited(
  who: Size,
  bodies_before: [Body],
  bodies: [Body],
  before: Labyrinth,
  after: Labyrinth,
) -> Bool {
  body = bodies.get(who) else return false
  bodies_before.get(who) is some(was)
    and body == Body { ..was, tip: body.tip, turned_back: body.turned_back }
    and after.minds.get(who)?.at == before.minds.get(who)?.at
}

fn Herd.take_turn(edit self, edit labyrinth: Labyrinth, who: Size) {
  proved require @matches(labyrinth) and who < labyrinth.minds.size
  proved require labyrinth.is_fresh_bad_news_true()
  spec stood = old labyrinth.minds[who].at
  spec was_hungry = (old labyrinth).now >= old @bodies[who].hungry_at
  spec sees_hay =
    (old labyrinth.hay).stacks.any(stack => (old labyrinth.maze).are_in_reach(stack.place, stood))
  spec came_for_nothing = was_hungry
    and not sees_hay
    and is_plainly_false(
      (old labyrinth).minds[who].story,
      stood,
      old labyrinth.maze,
      old labyrinth.hay,
    )

  // Hungry or full, he checks his story and meets his neighbors before he goes anywhere.
  claim Herd.meet_neighbors(who: who) called
  claim Labyrinth.check_story(who: who) called and Labyrinth.look_for_hay(who: who) called
  claim before Labyrinth.walk {
    Labyrinth.check_story(who: who) called and Herd.meet_neighbors(who: who) called
  }

  // He goes to the signposts after checking and looking, and before meeting.
  claim before Herd.visit_signposts {
    Labyrinth.check_story(who: who) called and Labyrinth.look_for_hay(who: who) called
  }

  claim before Herd.meet_neighbors { Herd.visit_signposts(who: who) called }

  // The story that he brings to a meeting takes in all that he can see, whatever he has read.
  claim before Herd.meet_neighbors(labyrinth: state) {
    not is_plainly_false(state.minds[who].story, stood, state.maze, state.hay)
      and (if sees_hay { state.minds[who].story?.sighting.seen_at == state.now })
  }

  // He never leaves believing in hay that he could see wasn't there.
  claim if labyrinth.minds[who].story?.sighting.place is some(place)
      and labyrinth.maze.are_in_reach(stood, place) {
    labyrinth.hay.has_stack_at(place)
  }

  // If he's hungry, he eats what's in reach, and never strays from the directions that he has.
  claim labyrinth.hay.eaten - old labyrinth.hay.eaten
    == (if was_hungry and sees_hay { 1 } else { 0 })
  claim before Labyrinth.walk(state, walker, taken) {
    walker == who
      and (if was_hungry and state.minds[who].story?.next_step() is some(next) { taken == next })
  }

  claim if was_hungry and labyrinth.minds[who].story is not none {
    @bodies[who].activity is :eating(_) or came_for_nothing or labyrinth.minds[who].at != stood
  }

  // If he has come for nothing, that's shown and counted, whatever he hears at this turn.
  claim (@bodies[who].activity is :sulking(..)) == came_for_nothing
  claim @wasted_trips == old @wasted_trips + (if came_for_nothing { 1 } else { 0 })

  claim if (old labyrinth).has_no_bad_news() { labyrinth.has_no_bad_news() }

  // It's his turn and nobody else's.
  claim @matches(labyrinth) and labyrinth.is_fresh_bad_news_true()
  claim has_had_turn(who, @bodies, old labyrinth, labyrinth)
  claim every other in 0..min(@bodies.size, labyrinth.minds.size) {
    other == who or has_waited(other, old @bodies, @bodies, old labyrinth, labyrinth)
  }

  (here, now) = (labyrinth.minds[who].at, labyrinth.now)
  believed = labyrinth.minds[who].story?.sighting
  fault = labyrinth.check_story(who)
  hay_in_reach = labyrinth.look_for_hay(who)
  @visit_signposts(edit labyrinth, who)
  @meet_neighbors(edit labyrinth, who)
  is_hungry = @bodies[who].is_hungry(now)

  if is_hungry and hay_in_reach is some(place) and labyrinth.eat(who, place) {
    @bodies[who].begin(:eating(place), here, now, meal_ticks)
    @bodies[who].hungry_at = now + full_ticks + @rng.below(full_ticks)

    // That may have been the last of it.
    _ = labyrinth.check_story(who)
  } else if is_hungry and fault is some(why) and believed is some(sighting) {
    @bodies[who].begin(:sulking(sighting, why), here, now, sulk_ticks + @rng.below(sulk_ticks))
    @wasted_trips += 1
  } else if is_hungry and labyrinth.minds[who].story?.next_step() is some(heading) {
    @set_out(edit labyrinth, who, heading, :following)
  } else if @wander(labyrinth, who) is some(heading) {
    @set_out(edit labyrinth, who, heading, if is_hungry { :searching } else { :strolling })
  } else {
    // He's walled in, and waits to be let out.
    @bodies[who].begin(if is_hungry { :searching } else { :strolling }, here, now, ticks_per_second)
  }
}

// ## Talking

// Talk moves nobody and no hay, and leaves nobody with a new story that he can see is false.
spec fn has_only_talked(before: Labyrinth, after: Labyrinth) -> Bool {
  identical(after.maze, before.maze)
    and after.now == before.now
    and after.hay.stacks == before.hay.stacks
    and after.hay.eaten == before.hay.eaten
    and (if before.has_no_bad_news() { after.has_no_bad_news() })
    and (if before.is_fresh_bad_news_true() { after.is_fresh_bad_news_true() })
    and after.minds.size == before.minds.size
    and every who in 0..after.minds.size {
      after.minds[who].at == before.minds[who].at
        and (after.minds[who].story == before.minds[who].story
          or not is_plainly_false(
            after.minds[who].story,
            after.minds[who].at,
            after.maze,
            after.hay,
          ))
    }
}

// He chalks on each signpost, and then reads it. The rules see to it that it's within his reach.
fn Herd.visit_signposts(edit self, edit labyrinth: Labyrinth, who: Size) {
  proved require @matches(labyrinth) and who < labyrinth.minds.size
  spec believed = old labyrinth.minds[who].story

  claim every post in 0..old labyrinth.signposts.size {
    Labyrinth.read_signpost(who: who, post: post) called
  }

  claim before Labyrinth.read_signpost(_, _, post) { Labyrinth.chalk(who: who, post: post) called }
  claim labyrinth.minds[who].story == believed
    or (labyrinth.minds[who].story is none and (old labyrinth).is_outdone(believed?.sighting))
  claim @turned_back
    == old @turned_back + (if labyrinth.minds[who].story == believed { 0 } else { 1 })
  claim has_only_talked(old labyrinth, labyrinth)
  claim @bodies.size == old @bodies.size and every other in 0..@bodies.size {
    has_waited(other, old @bodies, @bodies, old labyrinth, labyrinth)
  }

  for post in 0..labyrinth.signposts.size {
    invariant (labyrinth.minds[who].story == believed and @turned_back == old @turned_back)
      or (believed is not none
        and labyrinth.minds[who].story is none
        and @turned_back == old @turned_back + 1)

    labyrinth.chalk(who, post)
    @note_turned_back(who, labyrinth.read_signpost(who, post), labyrinth.now)
  }
}

fn Herd.note_turned_back(edit self, who: Size, dropped: Sighting?, now: Tick) {
  about = dropped else return
  @bodies[who].turned_back = TurnedBack { about, at: now }
  @turned_back += 1
}

// He meets someone from his own cell, and someone from each cell that's open to it.
fn Herd.meet_neighbors(edit self, edit labyrinth: Labyrinth, who: Size) {
  proved require @matches(labyrinth)

  claim every cell: Cell {
    not (old labyrinth.maze).are_in_reach(old labyrinth.minds[who].at, cell)
      or Herd.meet_someone(who: who, cell: cell) called
  }

  claim has_only_talked(old labyrinth, labyrinth)
  claim @bodies.size == old @bodies.size and every other in 0..@bodies.size {
    has_waited(other, old @bodies, @bodies, old labyrinth, labyrinth)
  }

  here = labyrinth.minds[who].at
  @meet_someone(edit labyrinth, who, here)
  for heading in Heading.all {
    if labyrinth.maze.step(here, heading) is some(cell) { @meet_someone(edit labyrinth, who, cell) }
  }
}

fn Herd.meet_someone(edit self, edit labyrinth: Labyrinth, who: Size, cell: Cell) {
  proved require @matches(labyrinth)
  spec minds = old labyrinth.minds

  // If there's anyone else in the cell, he and one of them each warn and then tell the other.
  claim (every other in 0..minds.size { other == who or minds[other].at != cell })
    or any other in 0..minds.size {
      other != who
        and minds[other].at == cell
        and Labyrinth.warn(one: who, other: other) called
        and Labyrinth.tell(teller: other, listener: who) called
        and Labyrinth.tell(teller: who, listener: other) called
    }

  claim Labyrinth.tell.calls.size <= 2 and Labyrinth.warn.calls.size <= 1
  claim before Labyrinth.tell { Labyrinth.warn called }
  claim has_only_talked(old labyrinth, labyrinth)

  other = @someone_else(who, cell) else return
  prove other != who and labyrinth.minds.get(other)?.at == cell
  @warn(edit labyrinth, who, other)
  @tell(edit labyrinth, other, who)
  @tell(edit labyrinth, who, other)
}

fn Herd.someone_else(edit self, who: Size, cell: Cell) -> Size? {
  occupants = @crowd.in_cell(cell)
  if occupants.is_empty() { return none }
  drawn = @rng.below(occupants.size)
  other = if occupants[drawn] == who {
    occupants[(drawn + 1) % occupants.size]
  } else {
    occupants[drawn]
  }

  if other == who { none } else { other }
}

fn Herd.warn(edit self, edit labyrinth: Labyrinth, one: Size, other: Size) {
  spec before = old labyrinth.minds

  // Each story that's dropped is counted once.
  claim @turned_back
    == old @turned_back
      + (if labyrinth.minds[one].story == before[one].story { 0 } else { 1 })
      + (if labyrinth.minds[other].story == before[other].story { 0 } else { 1 })

  (dropped_by_one, dropped_by_other) = labyrinth.warn(one, other)
  @note_turned_back(one, dropped_by_one, labyrinth.now)
  @note_turned_back(other, dropped_by_other, labyrinth.now)
}

fn Herd.tell(edit self, edit labyrinth: Labyrinth, teller: Size, listener: Size) {
  place_before = labyrinth.minds[listener].story?.sighting.place
  if labyrinth.tell(teller, listener)
      and labyrinth.minds[listener].story?.sighting.place != place_before {
    @bodies[listener].tip = Tip { teller, at: labyrinth.now }
  }
}

// ## Walking

// Picks a way to go when he has nowhere to be. Seeking quiet is what keeps the herd spread out.
fn Herd.wander(edit self, labyrinth: Labyrinth, who: Size) -> Heading? {
  mind = labyrinth.minds[who]
  var best: Heading? = none, least_reluctance = F64.max_value()
  for heading in Heading.all {
    next = labyrinth.maze.step(mind.at, heading) else continue
    var reluctance = @crowd.noise_in(next) * dislike_of_noise + @rng.float() * whim
    if heading == @bodies[who].heading.opposite() { reluctance += dislike_of_turning_back }
    if heading == mind.story?.next_step() { reluctance += dislike_of_hay_when_full }
    if reluctance < least_reluctance { (best, least_reluctance) = (heading, reluctance) }
  }

  best
}

// A step takes longer without a purpose, and in a crowd.
fn Herd.set_out(
  edit self,
  edit labyrinth: Labyrinth,
  who: Size,
  heading: Heading,
  activity: Activity,
) {
  from = labyrinth.minds[who].at
  if not labyrinth.walk(who, heading) { return }
  to = labyrinth.minds[who].at
  dawdling = match activity {
    :strolling => 9
    :searching => 4
    else => 0
  }

  jostling = min(@crowd.in_cell(to).size, 20)
  @crowd.move(who, from, to)
  edit body = @bodies[who]
  body.heading = heading
  body.begin(activity, from, labyrinth.now, body.pace + dawdling + jostling)
}

// ## Being carried

pub fn Herd.carry(edit self, edit labyrinth: Labyrinth, who: Size, to: Cell) {
  proved require @matches(labyrinth)
  require who < labyrinth.minds.size

  claim @matches(labyrinth) and labyrinth.is_after_carrying(who, to, old labyrinth)
  claim @is_after_carrying(who, to, labyrinth.now, old self)

  @crowd.move(who, labyrinth.minds[who].at, to)
  labyrinth.carry(who, to)
  edit body = @bodies[who]
  activity: Activity = if not body.is_hungry(labyrinth.now) {
    :strolling
  } else if labyrinth.minds[who].story is none {
    :searching
  } else {
    :following
  }

  body.begin(activity, to, labyrinth.now, 0)
  body.carried_at = labyrinth.now
}

// Whether one minotaur stands in a cell, as hungry as he was, with no meal or sulk to finish and
// his turn due. Nobody else's body has changed, and nothing has been counted.
pub spec fn Herd.is_after_carrying(self, who: Size, to: Cell, now: Tick, before: Herd) -> Bool {
  (some(body), some(was)) = (@bodies.get(who), before.bodies.get(who)) else return false
  body.came_from == to
    and body.ends == now
    and body.activity is :strolling | :searching | :following
    and body.hungry_at == was.hungry_at
    and body.pace == was.pace
    and @wasted_trips == before.wasted_trips
    and @turned_back == before.turned_back
    and @bodies.size == before.bodies.size
    and every other in 0..@bodies.size { other == who or @bodies[other] == before.bodies[other] }
}
