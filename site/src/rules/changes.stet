// What the player and the farmer can do. Nobody is told of these changes, so each minotaur has to
// find out for himself.
part of labyrinth

// ## Hay

pub fn Labyrinth.deliver_stack(edit self, place: Cell, new_dye: Dye) -> Bool {
  claim result == old @hay.has_room_at(place)
  claim if result {
    any dye: Dye {
      (old self).calls_for(dye, place, new_dye) and @hay.is_after_delivery(place, dye, old @hay)
    }
  } else {
    identical(self, old self)
  }

  (dye, topics) = @topics_with_stack_at(place, new_dye)
  if not @hay.deliver(place, dye) { return false }
  @topics = topics
  true
}

pub fn Labyrinth.move_stack(edit self, from: Cell, to: Cell, new_dye: Dye) -> Bool {
  claim result == old (@hay.has_stack_at(from) and not @hay.has_stack_at(to))
  claim if result {
    any dye: Dye {
      (old self).calls_for(dye, to, new_dye) and @hay.is_after_move(from, to, dye, old @hay)
    }
  } else {
    identical(self, old self)
  }

  (dye, topics) = @topics_with_stack_at(to, new_dye)
  if not @hay.move(from, to, dye) { return false }
  @topics = topics
  true
}

// Whether a color is the right one for a stack that's set down in an empty cell. That's the one
// that its believers wear, or else the new one.
pub spec fn Labyrinth.calls_for(self, dye: Dye, place: Cell, new_dye: Dye) -> Bool {
  if @has_rumor_at(place) {
    every mind in @minds {
      if mind.story is some(own) and own.sighting.place == place { own.sighting.dye == dye }
    }
  } else {
    dye == new_dye
  }
}

// ## Walls

pub fn Labyrinth.set_open(edit self, edge: Edge, is_open: Bool) {
  claim every other: Edge {
    @maze.is_open(other) == (if other == edge { is_open } else { (old @maze).is_open(other) })
  }

  claim every other: Edge, since: Tick {
    if since <= @now {
      @maze.was_open(other, since) == ((old @maze).was_open(other, since) or @maze.is_open(other))
    }
  }

  claim every later: Tick {
    if later > @now and (old @maze).is_open(edge) { @maze.was_open(edge, later) == is_open }
  }

  @maze.set_open(edge, is_open, @now)
  prove every mind in @minds { is_honest(mind, @maze, @hay, @now) } by {
    if mind.story is some(own) {
      story.still_leads(own.route, mind.at, own.sighting, old @maze, @maze)
    }
  }
}

// ## Signposts

// Returns false if the cell has a signpost already, or there are as many as there can be.
pub fn Labyrinth.plant(edit self, place: Cell) -> Bool {
  claim result == old (@signposts.size < 3 and not @has_signpost_at(place))
  claim if result { @is_after_planting(place, old self) } else { identical(self, old self) }

  if @signposts.size >= most_signposts or @has_signpost_at(place) { return false }
  @signposts.push(Signpost.new(place))
  true
}

pub spec fn Labyrinth.is_after_planting(self, place: Cell, before: Labyrinth) -> Bool {
  planted = @signposts.last() else return false
  @signposts == before.signposts + [planted] and planted.place == place and planted.notices == []
}

pub fn Labyrinth.pull_up(edit self, place: Cell) {
  claim @signposts == (old @signposts).filter(post => post.place != place)

  @signposts.retain(post => post.place != place)
}

// ## Carrying

// Puts a minotaur in any cell, whatever walls lie between.
pub fn Labyrinth.carry(edit self, who: Size, to: Cell) {
  require who < @minds.size

  claim @is_after_carrying(who, to, old self)

  // He learns nothing by it, and is never left with a route that starts somewhere else.
  claim if @minds[who].story is some(own) {
    own.sighting == (old @minds)[who].story?.sighting and own.leads_from(to, @maze)
  }

  @minds[who].be_carried(to, @maze)
}

// Whether one minotaur has been put in a cell, with all that he knew but a story whose way he has
// lost, and nothing else has changed.
pub spec fn Labyrinth.is_after_carrying(self, who: Size, to: Cell, before: Labyrinth) -> Bool {
  (some(mind), some(was)) = (@minds.get(who), before.minds.get(who)) else return false
  mind.at == to
    and mind.story == was.story?.carried(was.at, to, @maze)
    and mind.warning == was.warning
    and mind.has_same_letdowns(was)
    and only_changes(who, before.minds, @minds)
    and identical(@maze, before.maze)
    and identical(@hay, before.hay)
    and identical(@signposts, before.signposts)
    and @now == before.now
}
