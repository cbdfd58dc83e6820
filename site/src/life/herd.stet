// How the minotaurs behave. Each takes a turn whenever he has finished what he was doing: he swaps
// stories with his neighbors, looks around, and then eats, sulks or takes a step.
import random { Rng }
import ../rules/clock { ticks_per_second }
import ../rules/grid { Cell, Heading }
import ../rules/labyrinth { Labyrinth }
import ./body { Activity, Body, Tip }
import ./crowd { Crowd }

const meal_ticks = 3 * ticks_per_second
const sulk_ticks = 4 * ticks_per_second

// A supper lasts him from one to two times this long.
const full_ticks = 50 * ticks_per_second

// What puts a wanderer off a way. The first is for each minotaur to a cell that he can hear there.
const dislike_of_noise = 30.0
const dislike_of_turning_back = 8.0
const dislike_of_hay_when_full = 1.0
const whim = 4.0

// There's a body for each of the labyrinth's minds, in the same order.
pub type Herd {
  pub readonly bodies: List<Body>,
  pub readonly crowd: Crowd,
  pub readonly letdowns: Int = 0,
  rng: Rng,
}

// About a third of them are hungry at first.
pub fn Herd.new(labyrinth: Labyrinth, take rng: Rng) -> Herd {
  bodies = labyrinth.minds.map(mind => Body {
    came_from: mind.at,
    heading: Heading.all[rng.below(4)],
    pace: 9 + rng.below(6),
    hungry_at: rng.below(3 * full_ticks) - full_ticks,
    ends: rng.below(ticks_per_second),
  })

  Herd { bodies, crowd: Crowd.of(labyrinth.minds), rng }
}

pub fn Herd.step(edit self, edit labyrinth: Labyrinth) {
  @crowd.carry_noise(labyrinth.maze)
  for who in 0..@bodies.size {
    if @bodies[who].ends <= labyrinth.now { @take_turn(edit labyrinth, who) }
  }
}

fn Herd.take_turn(edit self, edit labyrinth: Labyrinth, who: Size) {
  @meet_neighbors(edit labyrinth, who)
  (here, now) = (labyrinth.minds[who].at, labyrinth.now)
  believed = labyrinth.minds[who].story?.sighting
  fault = labyrinth.check_story(who)
  hay_in_reach = labyrinth.look_for_hay(who)
  is_hungry = @bodies[who].is_hungry(now)

  if is_hungry and hay_in_reach is some(place) and labyrinth.eat(who, place) {
    @bodies[who].begin(:eating(place), here, now, meal_ticks)
    @bodies[who].hungry_at = now + full_ticks + @rng.below(full_ticks)
  } else if is_hungry and fault is some(why) and believed is some(sighting) {
    @bodies[who].begin(:let_down(sighting, why), here, now, sulk_ticks + @rng.below(sulk_ticks))
    @letdowns += 1
  } else if is_hungry and labyrinth.minds[who].story?.next_step() is some(heading) {
    @set_out(edit labyrinth, who, heading, :following)
  } else if @wander(labyrinth, who) is some(heading) {
    @set_out(edit labyrinth, who, heading, if is_hungry { :searching } else { :strolling })
  } else {
    // He's walled in, and waits to be let out.
    @bodies[who].begin(if is_hungry { :searching } else { :strolling }, here, now, ticks_per_second)
  }
}

// ## Talking

// He meets someone from his own cell, and someone from each cell that's open to it.
fn Herd.meet_neighbors(edit self, edit labyrinth: Labyrinth, who: Size) {
  here = labyrinth.minds[who].at
  @meet_someone(edit labyrinth, who, here)
  for heading in Heading.all {
    if labyrinth.maze.step(here, heading) is some(cell) { @meet_someone(edit labyrinth, who, cell) }
  }
}

fn Herd.meet_someone(edit self, edit labyrinth: Labyrinth, who: Size, cell: Cell) {
  other = @someone_else(who, cell) else return
  @tell(edit labyrinth, other, who)
  @tell(edit labyrinth, who, other)
}

fn Herd.someone_else(edit self, who: Size, cell: Cell) -> Size? {
  occupants = @crowd.in_cell(cell)
  if occupants.is_empty() { return none }
  drawn = @rng.below(occupants.size)
  other = if occupants[drawn] == who {
    occupants[(drawn + 1) % occupants.size]
  } else {
    occupants[drawn]
  }

  if other == who { none } else { other }
}

fn Herd.tell(edit self, edit labyrinth: Labyrinth, teller: Size, listener: Size) {
  place_before = labyrinth.minds[listener].story?.sighting.place
  if labyrinth.tell(teller, listener)
      and labyrinth.minds[listener].story?.sighting.place != place_before {
    @bodies[listener].tip = Tip { teller, at: labyrinth.now }
  }
}

// ## Walking

// Picks a way to go when he has nowhere to be. Seeking quiet is what keeps the herd spread out.
fn Herd.wander(edit self, labyrinth: Labyrinth, who: Size) -> Heading? {
  mind = labyrinth.minds[who]
  var best: Heading? = none, least_reluctance = F64.max_value()
  for heading in Heading.all {
    next = labyrinth.maze.step(mind.at, heading) else continue
    var reluctance = @crowd.noise_in(next) * dislike_of_noise + @rng.float() * whim
    if heading == @bodies[who].heading.opposite() { reluctance += dislike_of_turning_back }
    if heading == mind.story?.next_step() { reluctance += dislike_of_hay_when_full }
    if reluctance < least_reluctance { (best, least_reluctance) = (heading, reluctance) }
  }

  best
}

// A step takes longer without a purpose, and in a crowd.
fn Herd.set_out(
  edit self,
  edit labyrinth: Labyrinth,
  who: Size,
  heading: Heading,
  activity: Activity,
) {
  from = labyrinth.minds[who].at
  if not labyrinth.walk(who, heading) { return }
  to = labyrinth.minds[who].at
  dawdling = match activity {
    :strolling => 9
    :searching => 4
    else => 0
  }

  jostling = min(@crowd.in_cell(to).size, 20)
  @crowd.move(who, from, to)
  edit body = @bodies[who]
  body.heading = heading
  body.begin(activity, from, labyrinth.now, body.pace + dawdling + jostling)
}
