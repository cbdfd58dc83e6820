// Particular cases of chalking, reading and warning. bad_news_model.tests plays random games.
import ./samples { at, open_field }

fn Labyrinth.wait_until(edit self, seconds: Int) {
  while @now < seconds * 20 { @tick() }
}

// A signpost's notices, as each one's rumor and the second that it's from.
fn Labyrinth.says(self, post: Size = 0) -> List<(Text, Int)> {
  @as_shown(@signposts[post]).notices.map(notice => (notice.topic.name(), notice.at / 20))
}

fn Labyrinth.use_up(edit self, who: Size, place: Cell) {
  while @eat(who, place) {}
}

// Minotaurs 0 to 4 have each seen a stack of their own, which has since been eaten, and minotaurs 5
// to 9 keep those five rumors listed. Minotaur k and k + 5 stand in (k * 3, 0).
fn five_rumors() -> Labyrinth {
  places = List.filled_by(5, k => at(k * 3, 0))
  var labyrinth = Labyrinth.new(open_field(), places + places)
  for k, place in places {
    expect labyrinth.deliver_stack(place, Dye.all[k])
    for who in [k, k + 5] { expect labyrinth.look_for_hay(who) == place }
    labyrinth.use_up(k, place)
  }

  expect labyrinth.plant(at(0, 5))
  labyrinth
}

fn Labyrinth.go_to(edit self, who: Size, goal: Cell) {
  while @minds[who].at.y != goal.y {
    expect @walk(who, if @minds[who].at.y < goal.y { :south } else { :north })
  }

  while @minds[who].at.x != goal.x {
    expect @walk(who, if @minds[who].at.x < goal.x { :east } else { :west })
  }
}

fn Labyrinth.let_down_at(edit self, who: Size, seconds: Int) {
  @wait_until(seconds)
  expect @check_story(who) == :hay_gone
}

fn Labyrinth.go_and_chalk(edit self, who: Size) {
  @go_to(who, @signposts[0].place)
  @chalk(who, 0)
}

const four_notices: List<(Text, Int)> = [
  ("Mint", 40), ("Poppy", 30), ("Lapis", 20), ("Saffron", 10),
]

// The first four are let down at 10, 20, 30 and 40 s, and chalk that. The fifth is let down too, if
// he's given a time.
fn full_signpost(fifth_at: Int?) -> Labyrinth {
  var labyrinth = five_rumors()
  for seconds in 1..=40 {
    if seconds % 10 == 0 { labyrinth.let_down_at(seconds / 10 - 1, seconds) }
    if seconds == fifth_at { labyrinth.let_down_at(4, seconds) }
  }

  for who in [2, 0, 3, 1] { labyrinth.go_and_chalk(who) }
  expect labyrinth.says() == four_notices
  labyrinth
}

test "a full signpost takes no notice that's no newer than its oldest" {
  var labyrinth = full_signpost(each(5, 10))
  labyrinth.go_and_chalk(4)
  expect labyrinth.says() == four_notices
}

test "a newer notice about a fifth rumor replaces the oldest" {
  var labyrinth = full_signpost(35)
  labyrinth.go_and_chalk(4)
  expect labyrinth.says() == [("Mint", 40), ("Orchid", 35), ("Poppy", 30), ("Lapis", 20)]
}

test "a letdown by a wall isn't chalked" {
  var labyrinth = full_signpost(none)
  labyrinth.go_to(4, at(12, 2))
  labyrinth.set_open(Edge { cell: at(12, 2), is_north: true }, false)
  labyrinth.wait_until(50)
  expect labyrinth.check_story(4) == :wall_in_the_way
  labyrinth.go_and_chalk(4)
  expect labyrinth.says() == four_notices
}

test "a rumor has one notice, which is the latest that was chalked about it" {
  var labyrinth = full_signpost(none)
  expect labyrinth.deliver_stack(at(3, 0), :sky)
  labyrinth.go_to(4, at(3, 0))
  expect labyrinth.look_for_hay(4) == at(3, 0) and labyrinth.says() == four_notices
  labyrinth.use_up(4, at(3, 0))
  labyrinth.let_down_at(4, 45)
  for who in [4, 1] { labyrinth.go_and_chalk(who) }
  expect labyrinth.says() == [("Lapis", 45), ("Mint", 40), ("Poppy", 30), ("Saffron", 10)]
}

test "a notice goes when its rumor leaves the list, which makes room for an older one" {
  var labyrinth = full_signpost(5)
  labyrinth.let_down_at(7, 50)
  expect labyrinth.says() == [("Mint", 40), ("Lapis", 20), ("Saffron", 10)]
  for who in [7, 2, 4] { labyrinth.go_and_chalk(who) }
  expect labyrinth.says() == [("Mint", 40), ("Lapis", 20), ("Saffron", 10), ("Orchid", 5)]
}

test "a new rumor gets no notices from an old one at its place, even in the tick when that ended" {
  var labyrinth = full_signpost(none)
  labyrinth.let_down_at(7, 50)
  labyrinth.wait_until(each(50, 51))
  expect labyrinth.deliver_stack(at(6, 0), :poppy)
  for who in [7, 2] { labyrinth.go_and_chalk(who) }
  expect labyrinth.says() == [("Mint", 40), ("Lapis", 20), ("Saffron", 10)]
}

test "he chalks from the next cell, but not through a wall or from farther off" {
  var labyrinth = five_rumors()
  labyrinth.let_down_at(0, 10)
  (row, is_open) = each((4, true), (4, false), (3, true))
  labyrinth.go_to(0, at(0, row))
  labyrinth.set_open(Edge { cell: at(0, 5), is_north: true }, is_open)
  labyrinth.chalk(0, 0)
  expect labyrinth.says().size == (if row == 4 and is_open { 1 } else { 0 })
}

test "there are three signposts at most, and one that's pulled up takes its notices with it" {
  var labyrinth = full_signpost(none)
  expect not labyrinth.plant(at(0, 5))
  expect labyrinth.plant(at(1, 1)) and labyrinth.plant(at(2, 2)) and not labyrinth.plant(at(3, 3))
  labyrinth.pull_up(at(0, 5))
  expect labyrinth.plant(at(0, 5)) and labyrinth.says(2) == []
  expect labyrinth.signposts.map(post => post.place) == [at(1, 1), at(2, 2), at(0, 5)]
}

// ## Reading and repeating

const mint = Cell { x: 10, y: 5 }
const lapis = Cell { x: 20, y: 5 }
const crossroads = Cell { x: 15, y: 9 }

// Each is named for when he saw Mint's hay, apart from the last two.
type Player = finder | at_9 | also_at_9 | at_10 | at_12 | of_lapis | stranger

fn Player.who(self) -> Size { Int(self) }

// The finder saw Mint's place empty at 10 s, and the hay was put back at 11 s. It's now 25 s.
// They're all at the crossroads, where he has just chalked on the signpost.
fn at_the_crossroads() -> Labyrinth {
  var labyrinth = Labyrinth.new(open_field(), List.filled(5, mint) + [lapis, crossroads])
  expect labyrinth.deliver_stack(mint, :mint) and labyrinth.deliver_stack(lapis, :lapis)
  expect labyrinth.plant(crossroads)
  for (player, seconds) in [
    (Player.of_lapis, 1),
    (:finder, 8),
    (:at_9, 9),
    (:also_at_9, 9),
    (:at_10, 10),
  ] {
    labyrinth.wait_until(seconds)
    expect labyrinth.look_for_hay(player.who()) is not none
  }

  expect labyrinth.move_stack(mint, at(40, 20), :poppy)
  labyrinth.let_down_at(Player.finder.who(), 10)
  labyrinth.wait_until(11)
  expect labyrinth.move_stack(at(40, 20), mint, :sky)
  labyrinth.wait_until(12)
  expect labyrinth.look_for_hay(Player.at_12.who()) == mint
  labyrinth.wait_until(25)
  for player in Player.all { labyrinth.go_to(player.who(), crossroads) }
  labyrinth.chalk(Player.finder.who(), 0)
  expect labyrinth.says() == [("Mint", 10)]
  labyrinth
}

// The color of his story, and the rumor and the second of his warning.
fn Labyrinth.state_of(self, who: Size) -> (Dye?, (Text, Int)?) {
  (@minds[who].story?.sighting.dye, @warning_of(who).map(held => (held.topic.name(), held.at / 20)))
}

test "a reader whose sighting is no newer is turned back, and isn't let down" {
  var labyrinth = at_the_crossroads()
  who = each(Player.at_9, Player.at_10).who()
  expect labyrinth.read_signpost(who, 0)?.place == mint
  expect labyrinth.state_of(who) == (none, ("Mint", 10)) and labyrinth.minds[who].letdowns == []
}

test "a reader with a newer sighting keeps it, and takes no warning" {
  var labyrinth = at_the_crossroads()
  expect labyrinth.read_signpost(Player.at_12.who(), 0) is none
  expect labyrinth.state_of(Player.at_12.who()) == (Dye.mint, none)
}

test "a reader who believes in other hay keeps his story, and takes the warning" {
  var labyrinth = at_the_crossroads()
  expect labyrinth.read_signpost(Player.of_lapis.who(), 0) is none
  expect labyrinth.state_of(Player.of_lapis.who()) == (Dye.lapis, ("Mint", 10))
}

test "nobody reads or warns through a wall" {
  var labyrinth = at_the_crossroads()
  (who, reader) = (Player.at_9.who(), Player.of_lapis.who())
  (is_open, is_by_ear) = (each(true, false), each(true, false))
  _ = labyrinth.read_signpost(reader, 0)
  expect labyrinth.walk(who, :north)
  labyrinth.set_open(Edge { cell: crossroads, is_north: true }, is_open)
  dropped = if is_by_ear { labyrinth.warn(reader, who).1 } else { labyrinth.read_signpost(who, 0) }
  expect (dropped is not none) == is_open
  expect labyrinth.state_of(who) == (if is_open { (none, ("Mint", 10)) } else { (Dye.mint, none) })
}

test "a warning turns a believer back from hay that's there again, until newer news reaches him" {
  var labyrinth = at_the_crossroads()
  (reader, believer) = (Player.of_lapis.who(), Player.at_9.who())
  _ = labyrinth.read_signpost(reader, 0)
  for player in Player.all { labyrinth.go_to(player.who(), at(15, 14)) }
  labyrinth.wait_until(30)
  (kept, dropped) = labyrinth.warn(reader, believer)
  expect kept is none and dropped?.seen_at == 180 and labyrinth.hay.has_stack_at(mint)
  expect labyrinth.state_of(believer) == (none, ("Mint", 10))

  expect labyrinth.warn(reader, Player.stranger.who()) == (none, none)
  expect labyrinth.tell(reader, Player.stranger.who())
  expect labyrinth.state_of(Player.stranger.who()) == (Dye.lapis, none)

  for teller in [Player.also_at_9, :at_10] { expect not labyrinth.tell(teller.who(), believer) }
  expect labyrinth.tell(Player.at_12.who(), believer)
  expect labyrinth.state_of(believer) == (Dye.mint, none)
}

test "one who has been warned still believes his own eyes" {
  var labyrinth = at_the_crossroads()
  who = Player.at_9.who()
  _ = labyrinth.read_signpost(who, 0)
  labyrinth.go_to(who, mint)
  expect labyrinth.look_for_hay(who) == mint and labyrinth.state_of(who) == (Dye.mint, none)
}

test "pulling up a signpost takes nobody's warning away" {
  var labyrinth = full_signpost(35)
  labyrinth.go_and_chalk(4)
  _ = labyrinth.read_signpost(4, 0)
  labyrinth.pull_up(at(0, 5))
  expect labyrinth.state_of(4) == (none, ("Mint", 40))
}

test "a warning goes when its rumor leaves the list, and an older notice can then take its place" {
  var labyrinth = full_signpost(none)
  _ = labyrinth.read_signpost(0, 0)
  expect labyrinth.state_of(0) == (none, ("Mint", 40))
  labyrinth.let_down_at(8, 50)
  expect labyrinth.state_of(0) == (none, none)
  _ = labyrinth.read_signpost(0, 0)
  expect labyrinth.state_of(0) == (none, ("Poppy", 30))
}

test "two who each have a warning against the other's story are both turned back" {
  places: List<Cell> = [at(0, 0), at(3, 0)]
  var labyrinth = Labyrinth.new(open_field(), places + places + places)
  for k, place in places {
    expect labyrinth.deliver_stack(place, Dye.all[k]) and labyrinth.plant(place)
    for who in [k, k + 2, k + 4] { expect labyrinth.look_for_hay(who) == place }
    labyrinth.use_up(k, place)
    labyrinth.let_down_at(k, k + 1)
    labyrinth.chalk(k, k)
  }

  // Each of these reads about the other's hay, and they meet halfway.
  for (who, post) in [(2, 1), (3, 0)] {
    labyrinth.go_to(who, places[post])
    expect labyrinth.read_signpost(who, post) is none
    labyrinth.go_to(who, at(1, 3))
  }

  _ = labyrinth.warn(2, 3)
  expect labyrinth.state_of(2) == (none, ("Saffron", 1))
  expect labyrinth.state_of(3) == (none, ("Lapis", 2))
}
