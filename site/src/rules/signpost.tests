import ./dye { Dye }
import ./labyrinth { Labyrinth }
import ./maze { Edge }
import ./samples { at, open_field, set_wall }

fn Labyrinth.wait_until(edit self, seconds: Int) {
  while @now < seconds * 20 { @tick() }
}

// A signpost's notices, as each one's rumor and the second that it's from.
fn Labyrinth.says(self, post: Size = 0) -> List<(Text, Int)> {
  @as_shown(@signposts[post]).notices.map(notice => (notice.topic.name(), notice.at / 20))
}

fn Labyrinth.use_up(edit self, who: Size, place: Cell) {
  while @eat(who, place) {}
}

// Minotaurs 0 to 4 have each seen a stack of their own, which has since been eaten, and minotaurs 5
// to 9 keep those five rumors listed. Minotaur k and k + 5 stand in (k * 3, 0).
fn five_rumors() -> Labyrinth {
  places = List.filled_by(5, k => at(k * 3, 0))
  var labyrinth = Labyrinth.new(open_field(), places + places)
  for k, place in places {
    expect labyrinth.deliver_stack(place, Dye.all[k])
    for who in [k, k + 5] { expect labyrinth.look_for_hay(who) == place }
    labyrinth.use_up(k, place)
  }

  expect labyrinth.plant(at(0, 5))
  labyrinth
}

fn Labyrinth.go_to(edit self, who: Size, goal: Cell) {
  while @minds[who].at.y != goal.y {
    expect @walk(who, if @minds[who].at.y < goal.y { :south } else { :north })
  }

  while @minds[who].at.x != goal.x {
    expect @walk(who, if @minds[who].at.x < goal.x { :east } else { :west })
  }
}

fn Labyrinth.let_down_at(edit self, who: Size, seconds: Int) {
  @wait_until(seconds)
  expect @check_story(who) == :hay_gone
}

fn Labyrinth.go_and_chalk(edit self, who: Size) {
  @go_to(who, @signposts[0].place)
  @chalk(who, 0)
}

const four_notices: List<(Text, Int)> = [
  ("Mint", 40), ("Poppy", 30), ("Lapis", 20), ("Saffron", 10),
]

// The first four are let down at 10, 20, 30 and 40 s, and chalk that. The fifth is let down too, if
// he's given a time.
fn full_signpost(fifth_at: Int?) -> Labyrinth {
  var labyrinth = five_rumors()
  for seconds in 1..=40 {
    if seconds % 10 == 0 { labyrinth.let_down_at(seconds / 10 - 1, seconds) }
    if seconds == fifth_at { labyrinth.let_down_at(4, seconds) }
  }

  for who in [2, 0, 3, 1] { labyrinth.go_and_chalk(who) }
  expect labyrinth.says() == four_notices
  labyrinth
}

test "a full signpost takes no notice that's no newer than its oldest" {
  var labyrinth = full_signpost(each(5, 10))
  labyrinth.go_and_chalk(4)
  expect labyrinth.says() == four_notices
}

test "a newer notice about a fifth rumor replaces the oldest" {
  var labyrinth = full_signpost(35)
  labyrinth.go_and_chalk(4)
  expect labyrinth.says() == [("Mint", 40), ("Orchid", 35), ("Poppy", 30), ("Lapis", 20)]
}

test "a letdown by a wall isn't chalked" {
  var labyrinth = full_signpost(none)
  labyrinth.go_to(4, at(12, 2))
  labyrinth.set_open(Edge { cell: at(12, 2), is_north: true }, false)
  labyrinth.wait_until(50)
  expect labyrinth.check_story(4) == :wall_in_the_way
  labyrinth.go_and_chalk(4)
  expect labyrinth.says() == four_notices
}

test "a rumor has one notice, which is the latest that was chalked about it" {
  var labyrinth = full_signpost(none)
  expect labyrinth.deliver_stack(at(3, 0), :sky)
  labyrinth.go_to(4, at(3, 0))
  expect labyrinth.look_for_hay(4) == at(3, 0) and labyrinth.says() == four_notices
  labyrinth.use_up(4, at(3, 0))
  labyrinth.let_down_at(4, 45)
  for who in [4, 1] { labyrinth.go_and_chalk(who) }
  expect labyrinth.says() == [("Lapis", 45), ("Mint", 40), ("Poppy", 30), ("Saffron", 10)]
}

test "a notice goes when its rumor leaves the list, which makes room for an older one" {
  var labyrinth = full_signpost(5)
  labyrinth.let_down_at(7, 50)
  expect labyrinth.says() == [("Mint", 40), ("Lapis", 20), ("Saffron", 10)]
  for who in [7, 2, 4] { labyrinth.go_and_chalk(who) }
  expect labyrinth.says() == [("Mint", 40), ("Lapis", 20), ("Saffron", 10), ("Orchid", 5)]
}

test "a new rumor gets no notices from an old one at its place, even in the tick when that ended" {
  var labyrinth = full_signpost(none)
  labyrinth.let_down_at(7, 50)
  labyrinth.wait_until(each(50, 51))
  expect labyrinth.deliver_stack(at(6, 0), :poppy)
  for who in [7, 2] { labyrinth.go_and_chalk(who) }
  expect labyrinth.says() == [("Mint", 40), ("Lapis", 20), ("Saffron", 10)]
}

test "he chalks from the next cell, but not through a wall or from farther off" {
  var labyrinth = five_rumors()
  labyrinth.let_down_at(0, 10)
  (row, is_open) = each((4, true), (4, false), (3, true))
  labyrinth.go_to(0, at(0, row))
  labyrinth.set_open(Edge { cell: at(0, 5), is_north: true }, is_open)
  labyrinth.chalk(0, 0)
  expect labyrinth.says().size == (if row == 4 and is_open { 1 } else { 0 })
}

test "there are three signposts at most, and one that's pulled up takes its notices with it" {
  var labyrinth = full_signpost(none)
  expect not labyrinth.plant(at(0, 5))
  expect labyrinth.plant(at(1, 1)) and labyrinth.plant(at(2, 2)) and not labyrinth.plant(at(3, 3))
  labyrinth.pull_up(at(0, 5))
  expect labyrinth.plant(at(0, 5)) and labyrinth.says(2) == []
  expect labyrinth.signposts.map(post => post.place) == [at(1, 1), at(2, 2), at(0, 5)]
}
