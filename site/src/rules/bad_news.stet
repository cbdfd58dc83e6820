// How bad news is chalked on signposts, read and repeated.
part of labyrinth

// ## What there is

pub fn Labyrinth.has_signpost_at(self, place: Cell) -> Bool {
  @signposts.any(post => post.place == place)
}

// A signpost as anyone would find it, with no notices about rumors that have left the list.
pub fn Labyrinth.as_shown(self, post: Signpost) -> Signpost {
  claim result.place == post.place
  claim result.notices == post.notices.filter(notice => @is_listed(notice.topic))

  post.keeping(notice => @is_listed(notice.topic))
}

pub fn Labyrinth.warning_of(self, who: Size) -> Notice? {
  held = try @minds[who].warning
  if @is_listed(held.topic) { held } else { none }
}

// ## Passing it on

// What he'd chalk about a letdown. That's nothing if a wall was to blame, or if its rumor has left
// the list, even if another has since begun at that place. Hay is set down after the turns of its
// tick, so a letdown from that very tick was about the rumor before.
fn Labyrinth.notice_of(self, letdown: Letdown) -> Notice? {
  claim every notice: Notice {
    (result == notice)
      == (letdown.wall is none
        and @is_listed(notice.topic)
        and notice.topic.place == letdown.place
        and notice.topic.since < letdown.at
        and notice.at == letdown.at)
  }

  if letdown.wall is not none { return none }
  topic = try @topics.first_where(topic => topic.place == letdown.place)
  if topic.since < letdown.at and @is_listed(topic) {
    Notice { topic, at: letdown.at }
  } else {
    none
  }
}

// He chalks his letdowns on a signpost, if it's within his reach.
pub fn Labyrinth.chalk(edit self, who: Size, post: Size) {
  require who < @minds.size and post < @signposts.size
  spec shown = (old self).as_shown(old @signposts[post])

  claim @signposts.size == old @signposts.size and every other in 0..@signposts.size {
    @signposts[other].place == (old @signposts)[other].place
      and (other == post or @signposts[other] == (old @signposts)[other])
  }

  // It's left with the newest of what it said and what he remembers, and with nothing else.
  claim if @maze.are_in_reach(@minds[who].at, shown.place) {
    (every notice in shown.notices { @signposts[post].has_no_need_of(notice) })
      and (every letdown in @minds[who].letdowns {
        if @notice_of(letdown) is some(notice) { @signposts[post].has_no_need_of(notice) }
      })
      and every notice in @signposts[post].notices {
        shown.notices.has(notice)
          or any letdown in @minds[who].letdowns { @notice_of(letdown) == notice }
      }
  } else {
    identical(self, old self)
  }

  if not @maze.are_in_reach(@minds[who].at, @signposts[post].place) { return }
  var chalked = @as_shown(@signposts[post])
  for done, letdown in @minds[who].letdowns {
    invariant every earlier in 0..done {
      if @notice_of(@minds[who].letdowns[earlier]) is some(notice) {
        chalked.has_no_need_of(notice)
      }
    }

    if @notice_of(letdown) is some(notice) { chalked.chalk(notice) }
  }

  @signposts[post] = chalked
}

// He reads a signpost, if it's within his reach. If that turns him back, this returns the sighting
// that he had believed.
pub fn Labyrinth.read_signpost(edit self, who: Size, post: Size) -> Sighting? {
  require who < @minds.size and post < @signposts.size
  spec was = old @minds[who]
  spec shown = (old self).as_shown(old @signposts[post]).notices
  spec is_in_reach = (old @maze).are_in_reach(was.at, (old @signposts)[post].place)

  claim only_changes(who, old @minds, @minds)
  claim result == (if @minds[who].story is none { was.story?.sighting } else { none })
  claim if not is_in_reach {
    identical(self, old self)
  } else if shown.any(notice => notice.beats(was.story?.sighting)) {
    @minds[who].story is none and any notice in shown {
      notice.beats(was.story?.sighting) and @minds[who].warning == notice
    }
  } else if shown.first() is some(newest)
      and newest.topic.place != was.story?.sighting.place
      and (if (old self).warning_of(who) is some(held) { newest.at > held.at }) {
    @minds[who].story == was.story and @minds[who].warning == newest
  } else {
    @minds[who] == was
  }

  // Reading only ever costs him a story whose place was really seen empty, no earlier than its hay.
  claim @minds[who].story == was.story or @is_outdone(was.story?.sighting)

  if not @maze.are_in_reach(@minds[who].at, @signposts[post].place) { return none }
  notices = @as_shown(@signposts[post]).notices
  believed = @minds[who].story?.sighting
  if notices.first_where(notice => notice.beats(believed)) is some(beating) {
    return @minds[who].heed(beating)
  }

  newest = try notices.first()
  if @warning_of(who) is some(held) and held.at >= newest.at { return none }
  @minds[who].note(newest)
  none
}

// Each of two minotaurs turns the other back, if his warning beats the other's story. Both speak
// before either listens. Returns the sighting that each has dropped.
pub fn Labyrinth.warn(edit self, one: Size, other: Size) -> (Sighting?, Sighting?) {
  require one < @minds.size and other < @minds.size
  spec before = old @minds

  claim if @maze.are_in_reach(before[one].at, before[other].at) {
    @minds[one].is_after_heeding(before[other].warning, before[one])
      and @minds[other].is_after_heeding(before[one].warning, before[other])
  } else {
    identical(self, old self)
  }

  claim @minds.size == before.size
    and every who in 0..@minds.size { who == one or who == other or @minds[who] == before[who] }

  claim result.0 == (if @minds[one].story is none { before[one].story?.sighting } else { none })
  claim result.1 == (if @minds[other].story is none { before[other].story?.sighting } else { none })

  // It only ever costs anyone a story whose place was really seen empty, no earlier than its hay.
  claim every who in 0..@minds.size {
    @minds[who].story == before[who].story or @is_outdone(before[who].story?.sighting)
  }

  if not @maze.are_in_reach(@minds[one].at, @minds[other].at) { return (none, none) }
  (said, answered) = (@minds[one].warning, @minds[other].warning)
  (@minds[one].heed(answered), @minds[other].heed(said))
}

// ## What the claims ask about it

pub spec fn Labyrinth.was_seen_empty(self, place: Cell, at: Tick) -> Bool {
  @seen_empty.has((place, at))
}

// Whether each place that has been seen empty at this tick is empty still. While it is, no notice
// can beat what a minotaur has before his eyes.
pub spec fn Labyrinth.is_fresh_bad_news_true(self) -> Bool {
  every place: Cell {
    not (@was_seen_empty(place, @now) and @hay.has_stack_at(place))
  }
}

pub spec fn Labyrinth.has_no_bad_news(self) -> Bool {
  @signposts.is_empty() and every mind in @minds { mind.warning is none }
}

// Whether a sighting's place has been seen empty, at its time or since.
pub spec fn Labyrinth.is_outdone(self, sighting: Sighting?) -> Bool {
  seen = sighting else return false
  any at: Tick { at >= seen.seen_at and @was_seen_empty(seen.place, at) }
}
