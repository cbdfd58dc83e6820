import ../rules/maze { Maze }
import ../rules/samples { at, open_field }

// Two minotaurs know of the mint stack, one of them at first hand, and nobody knows of the lapis.
fn village() -> Labyrinth {
  var labyrinth = Labyrinth.new(open_field(), [at(1, 0), at(2, 0), at(20, 20)])
  expect labyrinth.deliver_stack(at(0, 0), :mint) and labyrinth.deliver_stack(at(9, 9), :lapis)
  expect labyrinth.look_for_hay(0) is not none and labyrinth.tell(0, 1)
  labyrinth.tick()
  expect labyrinth.look_for_hay(0) is not none and labyrinth.eat(0, at(0, 0))
  labyrinth
}

test "each rumor is listed with its believers, its latest sighting and its hay" {
  expect tally(village()) == [
    Rumor { topic: Topic { place: at(9, 9), dye: :lapis }, portions: 240 },
    Rumor { topic: Topic { place: at(0, 0), dye: :mint }, believers: 2, seen_at: 1, portions: 239 },
  ]
}

test "a rumor outlives its hay" {
  var labyrinth = village()
  expect labyrinth.move_stack(at(0, 0), at(5, 5), :rose)
  expect tally(labyrinth).map(rumor => (rumor.topic.dye, rumor.believers, rumor.is_outdated()))
    == [(Dye.lapis, 0, false), (Dye.mint, 2, true), (Dye.rose, 0, false)]
}

test "an old rumor and a new stack that share a color are counted apart" {
  var labyrinth = village()
  expect labyrinth.move_stack(at(0, 0), at(5, 5), :mint)
  expect tally(labyrinth)[1..] == [
    Rumor { topic: Topic { place: at(0, 0), dye: :mint }, believers: 2, seen_at: 1 },
    Rumor { topic: Topic { place: at(5, 5), dye: :mint, number: 2, since: 1 }, portions: 239 },
  ]
}

test "a new pennant avoids the standing stacks, and then the most believed of the old rumors" {
  var rumors = Dye.all.map(dye => Rumor { topic: Topic { place: at(0, 0), dye }, believers: 50 })
  rumors[0] = Rumor { ..rumors[0], believers: 0, portions: 9 }
  rumors[3].believers = 49
  expect quietest_dye(rumors) == Dye.all[3]
}

// ## Names

// There's a row of closed cells with one minotaur in each, and there are only two colors.
type Pen = Int where 0 <= it < 5
type Deed = add(Pen, is_mint: Bool) | move(Pen, Pen, is_mint: Bool) | eat_up(Pen) | look(Pen)

fn Labyrinth.perform(edit self, deed: Deed) {
  match deed {
    :add(pen, is_mint) => _ = @deliver_stack(at(pen, 0), if is_mint { :mint } else { :sky })
    :move(from, to, is_mint) =>
      _ = @move_stack(at(from, 0), at(to, 0), if is_mint { :mint } else { :sky })
    :eat_up(pen) => while @eat(pen, at(pen, 0)) {}
    :look(pen) => {
      _ = @check_story(pen)
      _ = @look_for_hay(pen)
    }
  }
}

test "a new rumor takes the first free name, and keeps it while it's listed" (deeds: List<Deed>) {
  var labyrinth = Labyrinth.new(Maze.new(), List.filled_by(5, pen => at(pen, 0)))
  var names = Map<Cell, Text>()
  for deed in deeds {
    labyrinth.perform(deed)
    listed = tally(labyrinth)
    for rumor in listed {
      first_free = ["", " II", " III", " IV", " V"]
        .map(ending => "{rumor.topic.dye.title}{ending}")
        .first_where(name => not names.values().has(name))
      expect rumor.topic.name() == (names.get(rumor.topic.place) else first_free else "")
    }

    names = Map.of(listed, rumor => (rumor.topic.place, rumor.topic.name()))
    expect Set.of(names.values()).size == listed.size
  }
}
