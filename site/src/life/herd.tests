import ../rules/hay { Sighting }
import ../rules/maze { Maze }
import ../rules/mind { Fault }
import ../rules/samples { at, corridor, open_field, set_wall }

fn hungry_herd(labyrinth: Labyrinth, seed: Int = 1) -> Herd {
  var herd = Herd.new(labyrinth, random.new(seed))
  for edit body in herd.bodies { body.hungry_at = 0 }
  herd
}

fn full_herd(labyrinth: Labyrinth, seed: Int = 1) -> Herd {
  var herd = Herd.new(labyrinth, random.new(seed))
  for edit body in herd.bodies { body.hungry_at = 1_000_000 }
  herd
}

const one_tick = 1s / ticks_per_second

fn Herd.run(edit self, edit labyrinth: Labyrinth, time: Duration) {
  for _ in 0..time.ms() / one_tick.ms() {
    labyrinth.tick()
    @step(edit labyrinth)
  }
}

// Twenty hungry minotaurs in a corridor, who have all heard of the hay at its west end.
fn queue() -> (Labyrinth, Herd) {
  var labyrinth = Labyrinth.new(corridor(30), List.filled_by(20, k => at(k + 1, 0)))
  expect labyrinth.deliver_stack(at(0, 0), :mint)
  expect labyrinth.look_for_hay(0) is not none
  for who in 1..20 { expect labyrinth.tell(who - 1, who) }
  herd = hungry_herd(labyrinth)
  (labyrinth, herd)
}

// How far down a crowded corridor the news of some hay has got.
fn reach_of_news(seed: Int, time: Duration) -> Int {
  var labyrinth = Labyrinth.new(corridor(20), List.filled_by(57, k => at(k / 3 + 1, 0)))
  expect labyrinth.deliver_stack(at(0, 0), :mint)
  var herd = hungry_herd(labyrinth, seed)
  herd.run(edit labyrinth, time)
  labyrinth.minds.filter(mind => mind.story is not none).map(mind => Int(mind.at.x)).max() else 0
}

// News stalls wherever a gap opens in the crowd, so any one run may be slow. The quickest of them
// would take over five seconds to wander eight cells.
test "news runs down a corridor faster than anyone walks, but not all at once" {
  seeds = List.filled_by(20, seed => seed)
  expect seeds.all(seed => reach_of_news(seed, 1s) < 19)
  expect seeds.count(seed => reach_of_news(seed, 5s) > 10) >= 10
}

test "two who pass in a corridor always meet" {
  var labyrinth = Labyrinth.new(corridor(12), [at(1, 0), at(11, 0)])
  expect labyrinth.deliver_stack(at(0, 0), :mint)
  var herd = Herd.new(labyrinth, random.new(each(0..20)))
  while labyrinth.minds[0].at.x < labyrinth.minds[1].at.x - 1 or labyrinth.minds[1].story is none {
    expect labyrinth.minds[0].at.x <= labyrinth.minds[1].at.x and labyrinth.now < 2000
    herd.run(edit labyrinth, one_tick)
  }
}

test "at his turn he tells one minotaur in his own cell, and one in each that's open to it" {
  var field = open_field()
  set_wall(edit field, at(5, 5), :west, false)
  cells = [at(5, 5), at(5, 4), at(6, 5), at(5, 6), at(4, 5), at(6, 6), at(7, 5)]
  var labyrinth = Labyrinth.new(field, [at(5, 5)] + cells + cells + cells)
  expect labyrinth.deliver_stack(at(5, 5), :mint) and labyrinth.look_for_hay(0) is not none
  var herd = Herd.new(labyrinth, random.new(each(0..10)))
  herd.meet_neighbors(edit labyrinth, 0)
  expect cells.map(
    cell => labyrinth.minds[1..].count(mind => mind.at == cell and mind.story is not none)
  ) == [1, 1, 1, 1, 0, 0, 0]
}

test "news passes at either one's turn, and the listener notes who told him" {
  var labyrinth = Labyrinth.new(corridor(5), [at(1, 0), at(each(1, 2), 0)])
  expect labyrinth.deliver_stack(at(0, 0), :mint) and labyrinth.look_for_hay(0) is not none
  labyrinth.tick()
  var herd = hungry_herd(labyrinth)
  herd.meet_neighbors(edit labyrinth, each(0, 1))
  expect labyrinth.minds[1].story?.sighting == labyrinth.minds[0].story?.sighting
  expect herd.bodies[1].tip == Tip { teller: 0, at: 1 } and herd.bodies[0].tip is none
}

test "in a crowd, anyone may be the one whom he meets" {
  labyrinth = Labyrinth.new(corridor(2), List.filled(5, at(0, 0)))
  var herd = hungry_herd(labyrinth)
  met = Set.of(
    List.filled_by(100, _ => herd.someone_else(2, at(0, 0)) else panic("he's not alone"))
  )
  expect met.size == 4 and not met.has(2)
}

test "fresher news of the same hay is taken up, but isn't noted as a tip" {
  var labyrinth = Labyrinth.new(corridor(5), [at(1, 0), at(1, 0)])
  expect labyrinth.deliver_stack(at(0, 0), :mint) and labyrinth.look_for_hay(1) is not none
  labyrinth.tick()
  expect labyrinth.look_for_hay(0) is not none
  var herd = hungry_herd(labyrinth)
  herd.meet_neighbors(edit labyrinth, 0)
  expect labyrinth.minds[1].story?.sighting.seen_at == 1 and herd.bodies[1].tip is none
}

test "everyone who has heard of hay walks to it and has one supper" {
  var (labyrinth, herd) = queue()
  herd.run(edit labyrinth, 30s)
  expect labyrinth.hay.eaten == 20 and herd.wasted_trips == 0
  expect herd.bodies.all(body => not body.is_hungry(labyrinth.now))
}

test "a crowd goes to hay that has been moved, and each is let down just once" {
  var (labyrinth, herd) = queue()
  expect labyrinth.move_stack(at(0, 0), at(40, 20), :poppy)
  herd.run(edit labyrinth, 60s)
  expect herd.wasted_trips == 20 and labyrinth.hay.eaten == 0
  expect labyrinth.minds.all(mind => mind.story is none)
}

test "a new wall stops those behind it, who give up when they reach it" {
  var (labyrinth, herd) = queue()
  labyrinth.set_open(maze.Edge { cell: at(6, 0), is_north: false }, false)
  herd.run(edit labyrinth, 30s)
  expect labyrinth.hay.eaten == 5 and herd.wasted_trips == 15
}

// One minotaur, who has seen the hay at (0, 0) and has then walked to (column, 0).
fn knowing_the_way(column: Int) -> Labyrinth {
  var labyrinth = Labyrinth.new(corridor(5), [at(1, 0)])
  expect labyrinth.deliver_stack(at(0, 0), :mint) and labyrinth.look_for_hay(0) is not none
  for _ in 1..column { expect labyrinth.walk(0, :east) }
  labyrinth
}

// What a hungry minotaur is doing after one turn.
fn next_activity(take labyrinth: Labyrinth) -> Activity {
  var herd = hungry_herd(labyrinth)
  herd.take_turn(edit labyrinth, 0)
  herd.bodies[0].activity
}

test "a hungry minotaur is said to be searching, following or eating, whichever he is" {
  expect next_activity(Labyrinth.new(corridor(5), [at(3, 0)])) == :searching
  expect next_activity(knowing_the_way(3)) == :following
  expect next_activity(knowing_the_way(1)) == :eating(at(0, 0))
}

test "a sulk names the sighting, and whether the hay or a wall was to blame" {
  sighting = Sighting { place: at(0, 0), dye: :mint, seen_at: 0 }
  var emptied = knowing_the_way(1), walled = knowing_the_way(3)
  expect emptied.move_stack(at(0, 0), at(40, 20), :poppy)
  walled.set_open(maze.Edge { cell: at(3, 0), is_north: false }, false)
  expect next_activity(emptied) == :sulking(sighting, :hay_gone)
  expect next_activity(walled) == :sulking(sighting, :wall_in_the_way)
}

test "one who finds his story false takes the older, true one of a neighbor at that turn" {
  var labyrinth = Labyrinth.new(corridor(5), [at(1, 0), at(2, 0)])
  expect labyrinth.deliver_stack(at(3, 0), :sky) and labyrinth.look_for_hay(1) is not none
  labyrinth.tick()
  expect labyrinth.deliver_stack(at(0, 0), :mint) and labyrinth.look_for_hay(0) is not none
  expect labyrinth.move_stack(at(0, 0), at(40, 20), :poppy)
  var herd = hungry_herd(labyrinth)
  herd.take_turn(edit labyrinth, 0)
  expect labyrinth.minds[0].story?.sighting.dye == :sky and herd.wasted_trips == 1
}

test "one who finds hay tells his neighbor at that turn" {
  var labyrinth = Labyrinth.new(corridor(5), [at(1, 0), at(2, 0)])
  expect labyrinth.deliver_stack(at(0, 0), :mint)
  var herd = full_herd(labyrinth)
  herd.take_turn(edit labyrinth, 0)
  expect labyrinth.minds[1].story?.sighting.dye == :mint
}

test "whoever eats the last of a stack knows that it's gone" {
  var labyrinth = knowing_the_way(1)
  for _ in 0..239 { expect labyrinth.eat(0, at(0, 0)) }
  var herd = hungry_herd(labyrinth)
  herd.take_turn(edit labyrinth, 0)
  expect labyrinth.hay.eaten == 240 and herd.wasted_trips == 0
  expect labyrinth.minds[0].story is none
}

test "a full minotaur drops a story that he sees is false, but hasn't wasted a trip" {
  var labyrinth = knowing_the_way(1)
  match each(Fault.all) {
    :hay_gone => expect labyrinth.move_stack(at(0, 0), at(40, 20), :poppy)
    :wall_in_the_way => labyrinth.set_open(maze.Edge { cell: at(1, 0), is_north: false }, false)
  }

  var herd = full_herd(labyrinth)
  herd.run(edit labyrinth, 1s)
  expect labyrinth.minds[0].story is none
  expect herd.bodies[0].activity == :strolling and herd.wasted_trips == 0
}

test "a full minotaur remembers hay that he passes, and leaves it" {
  var labyrinth = Labyrinth.new(corridor(5), [at(1, 0)])
  expect labyrinth.deliver_stack(at(0, 0), :mint)
  var herd = full_herd(labyrinth)
  herd.run(edit labyrinth, 30s)
  expect labyrinth.minds[0].story?.sighting.place == at(0, 0) and labyrinth.hay.eaten == 0
}

test "a minotaur who is walled in waits, and leaves once he's let out" {
  var labyrinth = Labyrinth.new(Maze.new(), [at(0, 0)])
  var herd = hungry_herd(labyrinth)
  herd.run(edit labyrinth, 5s)
  labyrinth.set_open(maze.Edge { cell: at(1, 0), is_north: false }, true)
  herd.run(edit labyrinth, 1s)
  expect herd.bodies[0].came_from != labyrinth.minds[0].at
}

// ## Signposts

test "at one turn he finds the hay gone, chalks that, reads it and turns his neighbor back" {
  var labyrinth = Labyrinth.new(corridor(5), [at(1, 0), at(2, 0), at(3, 0)])
  expect labyrinth.deliver_stack(at(0, 0), :mint) and labyrinth.look_for_hay(0) is not none
  expect labyrinth.tell(0, 1) and labyrinth.tell(1, 2)
  expect labyrinth.move_stack(at(0, 0), at(40, 20), :poppy) and labyrinth.plant(at(0, 0))
  labyrinth.tick()
  var herd = hungry_herd(labyrinth)
  herd.take_turn(edit labyrinth, 0)
  expect labyrinth.minds.map(mind => mind.story is none) == [true, true, false]
  expect (herd.wasted_trips, herd.turned_back) == (1, 1)
  about = Sighting { place: at(0, 0), dye: :mint, seen_at: 0 }
  expect herd.bodies.map(body => body.turned_back) == [none, TurnedBack { about, at: 1 }, none]

  // The neighbor doesn't sulk, and passes the warning on at either one's turn.
  herd.take_turn(edit labyrinth, each(1, 2))
  expect labyrinth.minds[2].story is none and (herd.wasted_trips, herd.turned_back) == (1, 2)
  expect herd.bodies[1..].all(body => body.activity is not :sulking(..))
}

test "one who's turned back takes the older, true story of the one who warned him" {
  var labyrinth = Labyrinth.new(corridor(9), [at(1, 0), at(1, 0), at(7, 0)])
  expect labyrinth.deliver_stack(at(8, 0), :sky) and labyrinth.look_for_hay(2) is not none
  labyrinth.tick()
  expect labyrinth.deliver_stack(at(0, 0), :mint) and labyrinth.plant(at(2, 0))
  for who in 0..2 { expect labyrinth.look_for_hay(who) is not none }
  expect labyrinth.move_stack(at(0, 0), at(40, 20), :poppy)
  labyrinth.tick()
  expect labyrinth.check_story(0) == :hay_gone
  labyrinth.chalk(0, 0)
  for _ in 0..4 { expect labyrinth.walk(2, :west) }
  expect labyrinth.read_signpost(2, 0) is none
  for _ in 0..3 { expect labyrinth.walk(1, :east) }

  var herd = hungry_herd(labyrinth)
  herd.meet_neighbors(edit labyrinth, each(1, 2))
  expect labyrinth.minds[1].story?.sighting.dye == :sky and herd.turned_back == 1
}

// ## Carrying

test "one who's carried to hay learns nothing until the next tick, and then eats if he's hungry" {
  var labyrinth = Labyrinth.new(corridor(5), [at(0, 0)])
  expect labyrinth.deliver_stack(at(7, 6), :lapis)
  is_hungry = each(true, false)
  var herd = if is_hungry { hungry_herd(labyrinth) } else { full_herd(labyrinth) }
  herd.run(edit labyrinth, 1s)
  herd.carry(edit labyrinth, 0, at(7, 6))
  expect labyrinth.minds[0].story is none and labyrinth.hay.stacks[0].portions == 240
  expect herd.bodies[0].activity == (if is_hungry { Activity.searching } else { :strolling })

  herd.run(edit labyrinth, one_tick)
  expect labyrinth.minds[0].story?.sighting.dye == :lapis
  expect labyrinth.hay.stacks[0].portions == (if is_hungry { 239 } else { 240 })
  expect (herd.bodies[0].activity == :eating(at(7, 6))) == is_hungry
}

test "one who's carried off in the middle of his supper is full, and doesn't have another" {
  var labyrinth = knowing_the_way(1)
  var herd = hungry_herd(labyrinth)
  herd.run(edit labyrinth, 1s)
  expect herd.bodies[0].activity == :eating(at(0, 0))
  herd.carry(edit labyrinth, 0, at(0, 0))
  expect herd.bodies[0].activity == :strolling
  herd.run(edit labyrinth, one_tick)
  expect labyrinth.hay.eaten == 1 and labyrinth.minds[0].at == at(1, 0)
}

test "one who's carried along his route goes on following it" {
  var labyrinth = knowing_the_way(4)
  var herd = hungry_herd(labyrinth)
  herd.carry(edit labyrinth, 0, at(2, 0))
  expect herd.bodies[0].activity == :following
  herd.run(edit labyrinth, one_tick)
  expect labyrinth.minds[0].at == at(1, 0)
}

test "one who's carried to a signpost stops sulking, and chalks his letdown at the next tick" {
  var labyrinth = Labyrinth.new(corridor(20), [at(1, 0), at(1, 0)])
  expect labyrinth.deliver_stack(at(0, 0), :mint) and labyrinth.plant(at(30, 20))
  for who in 0..2 { expect labyrinth.look_for_hay(who) is not none }
  for _ in 0..18 { expect labyrinth.walk(1, :east) }
  expect labyrinth.move_stack(at(0, 0), at(40, 20), :poppy)
  while labyrinth.now < 199 { labyrinth.tick() }
  var herd = hungry_herd(labyrinth)
  herd.run(edit labyrinth, one_tick * 41)
  expect herd.bodies[0].activity is :sulking(..) and herd.wasted_trips == 1

  herd.carry(edit labyrinth, 0, at(30, 20))
  expect herd.bodies[0].activity == :searching and labyrinth.signposts[0].notices == []
  herd.run(edit labyrinth, one_tick)
  shown = labyrinth.as_shown(labyrinth.signposts[0]).notices
  expect shown.map(notice => (notice.topic.name(), notice.at)) == [("Mint", 200)]
  expect labyrinth.now == 241 and herd.wasted_trips == 1
}

test "one who's carried from a crowd into a closed cell hears nothing, until he's let out" {
  var labyrinth = Labyrinth.new(corridor(3), List.filled(12, at(1, 0)))
  var herd = hungry_herd(labyrinth, each(0..5))
  herd.carry(edit labyrinth, 4, at(1, 1))
  expect labyrinth.deliver_stack(at(0, 0), :mint)
  for _ in 0..200 {
    herd.run(edit labyrinth, one_tick)
    expect labyrinth.minds[4].at == at(1, 1) and labyrinth.minds[4].story is none
  }

  expect labyrinth.minds.count(mind => mind.story is not none) == 11
  labyrinth.set_open(maze.Edge { cell: at(1, 1), is_north: true }, true)
  for _ in 0..20 {
    if labyrinth.minds[4].at == at(1, 1) { herd.run(edit labyrinth, one_tick) }
  }

  expect labyrinth.minds[4].at == at(1, 0) and labyrinth.minds[4].story is not none
}
