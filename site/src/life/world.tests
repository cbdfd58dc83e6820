import ../rules/grid { Heading }
import ../rules/hay { Sighting }
import ../rules/maze { edge_of }
import ../rules/mind { Mind }
import ../rules/samples { yard, yard_cells }

fn World.run(edit self, seconds: Int) {
  for _ in 0..seconds * ticks_per_second { @step() }
}

// A plain record of the past, which owes nothing to what the maze or the proofs keep. It has every
// stack at every tick, and the last tick at which each step could be taken.
data Chronicle { stacks: Set<Sighting> = Set(), last_open: Map<(Cell, Heading), Tick> = Map() }

fn Chronicle.record(edit self, labyrinth: Labyrinth) {
  for stack in labyrinth.hay.stacks {
    @stacks.add(Sighting { place: stack.place, dye: stack.dye, seen_at: labyrinth.now + 1 })
  }

  for cell in grid.all_cells() {
    for heading in Heading.all {
      if labyrinth.maze.step(cell, heading) is not none {
        @last_open[(cell, heading)] = labyrinth.now + 1
      }
    }
  }
}

fn Chronicle.check(self, mind: Mind) {
  story = mind.story else return
  expect @stacks.has(story.sighting)
  var cell = mind.at
  for heading in story.route.reversed() {
    expect @last_open.get((cell, heading)) is some(tick) and tick >= story.sighting.seen_at
    cell = cell.neighbor(heading) else panic("the route leaves the labyrinth")
  }

  expect cell == story.sighting.place
}

// Changes a wall beside a minotaur, where it will matter, and now and then moves a stack to him.
fn World.meddle(edit self, edit rng: Rng) {
  cell = @labyrinth.minds[rng.below(@labyrinth.minds.size)].at
  if edge_of(cell, Heading.all[rng.below(4)]) is some(edge) { @set_open(edge, rng.chance(0.6)) }
  if rng.chance(0.02) and rng.choice(@labyrinth.hay.stacks) is some(stack) {
    _ = @move_stack(stack.place, cell)
  }
}

test "whatever the player does, every story agrees with what really happened" {
  set_time_limit(120s)
  seed = each(1, 2)
  var world = World.new(seed), rng = random.new(seed), chronicle = Chronicle {}
  for tick in 0..600 {
    world.meddle(edit rng)
    chronicle.record(world.labyrinth)
    world.step()
    if tick % 10 == 0 {
      for mind in world.labyrinth.minds { chronicle.check(mind) }
    }
  }

  expect world.labyrinth.minds.count(mind => mind.story is not none) > 1000
  expect world.herd.wasted_trips > 100
}

test "left alone, the labyrinth goes on having suppers, wasted trips and old rumors" {
  set_time_limit(120s)
  var world = World.new(each(1, 2))
  world.run(60)
  for _ in 0..3 {
    (eaten, wasted) = (world.labyrinth.hay.eaten, world.herd.wasted_trips)
    var oldest_rumor = 0
    for _ in 0..6 {
      world.run(10)
      for rumor in rumors.tally(world.labyrinth) {
        if rumor.is_outdated() and rumor.believers >= 30 and rumor.seen_at is some(seen_at) {
          oldest_rumor = max(oldest_rumor, world.labyrinth.now - seen_at)
        }
      }
    }

    expect world.labyrinth.hay.eaten > eaten + 500 and world.herd.wasted_trips > wasted + 100
    expect oldest_rumor > 20 * ticks_per_second
  }
}

// Nobody eats here, so the farmer is all that changes the hay. `stacks` are set down at the start.
fn deserted_world(stacks: Int) -> World {
  labyrinth = Labyrinth.new(maze.Maze.new(), [])
  var world = World { labyrinth, herd: Herd.new(labyrinth, random.new(1)), rng: random.new(2) }
  for x in 0..stacks { expect world.add_stack(Cell { x, y: 0 }) }
  world
}

test "the farmer brings a stack every five seconds, until there are four" {
  var world = deserted_world(0), counts = List<Int>()
  for _ in 0..7 {
    for _ in 0..99 { world.step() }
    counts.push(world.labyrinth.hay.stacks.size)
    world.step()
    counts.push(world.labyrinth.hay.stacks.size)
  }

  expect counts == [0, 1, 1, 2, 2, 3, 3, 4, 4, 4, 4, 4, 4, 4]
}

test "the farmer leaves the player's stacks alone, however many there are" {
  var world = deserted_world(each(4, 5, 8))
  before = copy world.labyrinth.hay.stacks
  world.run(11)
  expect world.labyrinth.hay.stacks == before
}

test "a stack that's moved takes a color that no other rumor has" {
  var world = World.new(1)
  world.run(3)
  before = rumors.tally(world.labyrinth).map(rumor => rumor.topic.dye)
  expect world.move_stack(carving.courtyards[0], Cell { x: 0, y: 0 })
  expect not before.has(world.labyrinth.hay.stacks[0].dye)
}

// One minotaur has seen rose hay at a place, and has walked three cells west of it. That stack has
// since gone to the corner, and is still rose.
fn after_rose_has_gone(place: Cell) -> Labyrinth {
  var labyrinth = Labyrinth.new(samples.open_field(), [place])
  expect labyrinth.deliver_stack(place, :rose) and labyrinth.look_for_hay(0) == place
  for _ in 0..3 { expect labyrinth.walk(0, :west) }
  expect labyrinth.move_stack(place, Cell { x: 0, y: 0 }, :rose)
  labyrinth
}

test "the farmer's stack takes over an old rumor too, though another stack has its color" {
  var rehearsal = deserted_world(1)
  place = rehearsal.lonely_spot()
  var labyrinth = after_rose_has_gone(place)
  for _ in 0..99 { labyrinth.tick() }
  var world = World { ..deserted_world(0), labyrinth, herd: Herd.new(labyrinth, random.new(1)) }
  world.step()
  expect world.labyrinth.hay.has_stack_at(place) and world.dyes() == [Dye.rose, :rose]
}

test "the herd stays spread out, and doesn't end up in one corner" {
  set_time_limit(120s)
  var world = World.new(each(1, 2))
  world.run(240)
  expect grid.all_cells().count(cell => world.herd.crowd.in_cell(cell).is_empty())
    < grid.cell_count * 2 / 5
}

// ## A small yard, where everything gets in everything else's way

type YardSide = Int where 0 <= it < 4
data Spot { x: YardSide, y: YardSide }
type Deed = add(Spot) | move(Spot, Spot) | toggle(Spot, Heading) | wait(ticks: u8)
type Deeds = List<Deed> where it.size <= 30

fn Spot.cell(self) -> Cell { Cell { x: @x, y: @y } }

// Forty-eight minotaurs in sixteen cells, with no walls between them at first.
fn crowded_yard(seed: Int) -> World {
  cells = yard_cells(4, 4)
  labyrinth = Labyrinth.new(yard(4, 4), cells + cells + cells)
  World { labyrinth, herd: Herd.new(labyrinth, random.new(seed)), rng: random.new(seed) }
}

fn World.dyes(self) -> List<Dye> { @labyrinth.hay.stacks.map(stack => stack.dye) }

// A stack takes over the rumor that points at its cell, and otherwise gets a color of its own.
fn World.check_set_down(self, place: Cell, before: World) {
  expect @labyrinth.minds == before.labyrinth.minds
  dye = @labyrinth.hay.stacks.first_where(stack => stack.place == place)?.dye else panic("no stack")
  match rumors.tally(before.labyrinth).first_where(rumor => rumor.topic.place == place) {
    some(listed) => expect dye == listed.topic.dye
    none => expect not before.dyes().has(dye)
  }
}

fn World.perform(edit self, deed: Deed) {
  before = copy self
  match deed {
    :add(spot) => if @add_stack(spot.cell()) { @check_set_down(spot.cell(), before) }
    :move(from, to) => if @move_stack(from.cell(), to.cell()) { @check_set_down(to.cell(), before) }
    :toggle(spot, side) => if edge_of(spot.cell(), side) is some(edge) {
      @set_open(edge, not @labyrinth.maze.is_open(edge))
    }
    :wait(ticks) => for _ in 0..ticks { @step() }
  }
}

// Counts each rumor the slow way.
fn check_tally(labyrinth: Labyrinth) {
  sightings = labyrinth.minds.filter_map(mind => mind.story?.sighting)
  stacks = labyrinth.hay.stacks
  places = Set.of(sightings.map(seen => seen.place) + stacks.map(stack => stack.place))
  listed = rumors.tally(labyrinth)
  expect listed.size == places.size
  for place in places {
    rumor = listed.first_where(rumor => rumor.topic.place == place) else panic("it isn't listed")
    (told, standing) =
      (sightings.filter(seen => seen.place == place), stacks.filter(stack => stack.place == place))
    expect told.all(seen => seen.dye == rumor.topic.dye)
      and standing.all(stack => stack.dye == rumor.topic.dye)
    expect rumor.believers == told.size and rumor.seen_at == told.map(seen => seen.seen_at).max()
    expect rumor.portions == standing.sum(stack => Int(stack.portions))
  }
}

test "whatever the player does, each place has one rumor, and it's counted" (
  seed: u8,
  deeds: Deeds,
) {
  set_time_limit(120s)
  var world = crowded_yard(seed)
  for deed in deeds {
    world.perform(deed)
    check_tally(world.labyrinth)
  }
}

test "with eight stacks standing, one that's moved again and again never takes a color in use" {
  var world = crowded_yard(1)
  for k in 0..8 { expect world.add_stack(Cell { x: k % 4, y: k / 4 }) }
  var from = Spot { x: 3, y: 1 }
  for k in 0..24 {
    to = Spot { x: k % 4, y: 2 + k / 4 % 2 }
    world.perform(:wait(20))
    world.perform(:move(from, to))
    expect world.labyrinth.hay.has_stack_at(to.cell()) and Set.of(world.dyes()).size == 8
    check_tally(world.labyrinth)
    from = to
  }
}

// ## Recorded runs

// Sums up where everyone stands, what he believes and when his next turn is.
fn World.fingerprint(self) -> Int {
  var sum = 0
  for who, mind in @labyrinth.minds {
    for part in [
      mind.at.index(),
      mind.story?.sighting.place.index() else 0,
      mind.story?.sighting.seen_at else 0,
      mind.story?.route.size else 0,
      @herd.bodies[who].ends,
    ] {
      sum = (sum * 31 + part) % 1_000_000_007
    }
  }

  sum
}

// Any change to a rule, a habit or the order of the random numbers changes these.
test "with no signpost, two seeds run exactly as recorded" {
  set_time_limit(120s)
  var untouched = World.new(1), meddled = World.new(2), rng = random.new(2)
  untouched.run(170)
  for _ in 0..600 {
    meddled.meddle(edit rng)
    meddled.step()
  }

  expect untouched.fingerprint() == 781_068_350 and meddled.fingerprint() == 93_684_501
}

const saffron = Cell { x: 21, y: 14 }

test "with a signpost, the first labyrinth runs exactly as recorded" {
  set_time_limit(120s)
  var world = World.new(1)
  world.run(5)
  expect world.plant(saffron) and world.move_stack(saffron, Cell { x: 0, y: 0 })
  world.run(25)
  expect world.totals() == Totals { suppers: 902, wasted_trips: 16, turned_back: 451 }
  expect world.fingerprint() == 328_647_410
}

// ## Signposts

// Runs the world, and counts the trips that are wasted on one place.
fn World.trips_wasted_on(edit self, place: Cell, seconds: Int) -> Int {
  var trips = 0
  for _ in 0..seconds * ticks_per_second {
    @step()
    trips += @herd.bodies.count(
      body => body.started == @labyrinth.now
        and body.activity is :sulking(about, _)
        and about.place == place
    )
  }

  trips
}

fn World.believers_in(self, place: Cell) -> Int {
  @labyrinth.minds.count(mind => mind.story?.sighting.place == place)
}

fn World.chalked_names(self) -> List<Text> {
  @labyrinth.as_shown(@labyrinth.signposts[0]).notices.map(notice => notice.topic.name())
}

test "without a signpost, a stack that's moved wastes trips for a long time" {
  set_time_limit(120s)
  var world = World.new(1)
  world.run(5)
  expect world.move_stack(saffron, Cell { x: 0, y: 0 })
  expect world.trips_wasted_on(saffron, 25) == 92 and world.believers_in(saffron) == 112
  expect world.herd.turned_back == 0
}

test "a signpost where a stack stood burns its rumor out, and then forgets it" {
  set_time_limit(120s)
  var world = World.new(1)
  world.run(5)
  expect world.plant(saffron) and world.move_stack(saffron, Cell { x: 0, y: 0 })
  at_first = world.trips_wasted_on(saffron, 2)
  expect world.chalked_names() == ["Saffron"]
  expect at_first + world.trips_wasted_on(saffron, 23) < 15
  expect world.herd.turned_back > 300 and world.believers_in(saffron) < 20

  expect not world.labyrinth.has_rumor_at(saffron) and not world.chalked_names().has("Saffron")
  for who in 0..herd_size {
    expect world.labyrinth.warning_of(who)?.topic.place != saffron
  }
}

test "a signpost that's planted long after the hay has gone still saves trips" {
  set_time_limit(120s)
  poppy = Cell { x: 25, y: 4 }
  var world = World.new(1)
  world.run(170)
  var unsigned = copy world
  expect not world.has_changes() and world.plant(poppy) and world.has_changes()
  expect world.labyrinth.minds == unsigned.labyrinth.minds and world.chalked_names() == []
  expect world.trips_wasted_on(poppy, 20) < 25 and unsigned.trips_wasted_on(poppy, 20) == 64
}

// ## Carrying

test "whoever is carried wherever, every story agrees with what really happened" {
  set_time_limit(120s)
  var world = World.new(3), rng = random.new(3), chronicle = Chronicle {}, kept = 0, lost = 0
  for _ in 0..400 {
    world.meddle(edit rng)
    chronicle.record(world.labyrinth)
    world.step()
    for _ in 0..10 {
      who = rng.below(herd_size)
      was = copy world.labyrinth.minds[who]
      to = grid.cell_at(was.at.x + rng.below(7) - 3, was.at.y + rng.below(7) - 3) else continue
      world.carry(who, to)
      chronicle.check(world.labyrinth.minds[who])
      if was.story is none or was.at == to { continue }
      if world.labyrinth.minds[who].story is none { lost += 1 } else { kept += 1 }
    }
  }

  for mind in world.labyrinth.minds { chronicle.check(mind) }
  expect kept > 100 and lost > 100
}

test "carrying is a change, unless it's to the cell that he's in" {
  var world = World.new(1, population: 2)
  world.carry(1, world.labyrinth.minds[1].at)
  expect not world.has_changes()
  world.carry(1, world.labyrinth.minds[0].at)
  expect world.has_changes() and world.herd.crowd.in_cell(world.labyrinth.minds[0].at) == [0, 1]
}
