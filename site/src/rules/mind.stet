// Where one minotaur stands, what he believes, and the five things that can change his mind:
// hearing, seeing, walking, being warned and being carried.
import ./clock { Tick }
import ./grid { Cell, Heading }
import ./hay { Hay, Sighting }
import ./maze { Edge, Maze }
import ./signpost { Notice }
import ./story { Story, crosses }

const letdowns_remembered = 4

// Why a story turned out to be false.
pub type Fault = hay_gone | wall_in_the_way

// He remembers his last few letdowns. Otherwise the next minotaur in the queue would talk him into
// the same story again. `wall` is what stopped him on the way, and is none if the hay had gone.
pub data Letdown { place: Cell, wall: Edge?, at: Tick }

pub type Mind {
  pub readonly at: Cell,
  pub readonly story: Story? = none,
  pub readonly letdowns: List<Letdown> = [],
  pub readonly warning: Notice? = none,
}
  // A story about his warning's place would either be beaten by it, or have made him forget it.
  claim if @warning is some(held) { @story?.sighting.place != held.topic.place }
  claim @letdowns.size <= 4
  claim every method except [give_up] { @letdowns == old @letdowns }

// Whether his letdowns are the last three that he had before, and then this one.
pub spec fn Mind.is_after_letdown(self, place: Cell, wall: Edge?, at: Tick, before: Mind) -> Bool {
  @letdowns == before.letdowns[max(before.letdowns.size - 3, 0)..] + [Letdown { place, wall, at }]
}

pub spec fn Mind.has_same_letdowns(self, other: Mind) -> Bool { @letdowns == other.letdowns }

pub spec fn Mind.has_no_letdowns(self) -> Bool { @letdowns.is_empty() }

pub fn Mind.new(at: Cell) -> Mind {
  claim result.at == at and result.story is none and result.warning is none
  claim result.has_no_letdowns()

  Mind { at }
}

// Whether he has been let down about a story's place since its sighting was made. If that was by a
// wall, he only doubts a route that goes through it.
pub fn Mind.doubts(self, offer: Story) -> Bool {
  claim result == any letdown in @letdowns {
    letdown.place == offer.sighting.place
      and letdown.at >= offer.sighting.seen_at
      and (if letdown.wall is some(wall) { crosses(offer.route, @at, wall) })
  }

  @letdowns.any(letdown => {
    if letdown.place != offer.sighting.place or offer.sighting.seen_at > letdown.at { return false }
    wall = letdown.wall else return true
    crosses(offer.route, @at, wall)
  })
}

pub fn Mind.is_warned_off(self, sighting: Sighting?) -> Bool {
  @warning is some(held) and held.beats(sighting)
}

// The warning that he's left with once he has a story, which is none if that's about its place.
pub fn Mind.warning_beside(self, story: Story?) -> Notice? {
  if @warning?.topic.place == story?.sighting.place { none } else { @warning }
}

// Whether he'd give up what he believes for a story that he's told.
pub fn Mind.prefers(self, offer: Story) -> Bool {
  claim result
    == (not @doubts(offer) and not @is_warned_off(offer.sighting) and match @story {
      none => true
      some(own) => offer.sighting.seen_at > own.sighting.seen_at
        or (offer.sighting.seen_at == own.sighting.seen_at and offer.route.size < own.route.size)
    })

  if @story is some(own) and not offer.is_better_than(own) { return false }
  not @doubts(offer) and not @is_warned_off(offer.sighting)
}

// His story as he'd tell it to someone in that cell. The sighting is passed on exactly as it is.
pub fn Mind.directions_for(self, listener: Cell, maze: Maze) -> Story? {
  claim if result is some(told) {
    @story is some(own) and told.sighting == own.sighting and told.retellings == own.retellings + 1
  }

  claim result?.route == @story?.adapted(@at, listener, maze)?.route

  told = try (try @story).adapted(@at, listener, maze)
  Story { ..told, retellings: told.retellings + 1 }
}

// Returns whether he took the story up.
pub fn Mind.hear(edit self, take offer: Story) -> Bool {
  claim result == (old self).prefers(old offer)
  claim @story == (if result { some(old offer) } else { old @story }) and @at == old @at
  claim @warning == (old self).warning_beside(@story)

  if not @prefers(offer) { return false }
  @warning = @warning_beside(offer)
  @story = offer
  true
}

// He believes his own eyes, whatever he has been let down or warned about.
pub fn Mind.see(edit self, sighting: Sighting, maze: Maze) {
  claim @at == old @at and @warning == (old self).warning_beside(@story)
  claim if maze.are_in_reach(sighting.place, @at) {
    @story is some(own) and own.sighting == sighting and own.leads_from(@at, maze)
  } else {
    @story == old @story
  }

  if Story { sighting }.adapted(sighting.place, @at, maze) is some(seen) {
    @warning = @warning_beside(seen)
    @story = seen
  }
}

// If a notice beats his story, he drops that and keeps the notice. Returns what he dropped.
pub fn Mind.heed(edit self, notice: Notice?) -> Sighting? {
  claim @is_after_heeding(notice, old self)
  claim result == (if @story is none { (old @story)?.sighting } else { none })

  if not (try notice).beats(@story?.sighting) { return none }
  @warning = notice
  @story.take()?.sighting
}

pub spec fn Mind.is_after_heeding(self, notice: Notice?, before: Mind) -> Bool {
  if notice is some(news) and news.beats(before.story?.sighting) {
    @story is none and @warning == notice and @at == before.at and @letdowns == before.letdowns
  } else {
    self == before
  }
}

// Takes a notice as his warning, unless he has a story about its place.
pub fn Mind.note(edit self, notice: Notice) {
  if @story?.sighting.place != notice.topic.place { @warning = notice }
}

// What he can see that shows a story to be false. Its route starts from where he stands.
pub fn Mind.fault_in(self, story: Story, maze: Maze, hay: Hay) -> Fault? {
  place = story.sighting.place
  if maze.are_in_reach(@at, place) and not hay.has_stack_at(place) { return :hay_gone }
  if story.next_step() is some(heading) and maze.step(@at, heading) is none {
    return :wall_in_the_way
  }

  none
}

// Drops his story, because of a wall on its route, or else because its hay has gone.
pub fn Mind.give_up(edit self, now: Tick, wall: Edge? = none) {
  claim @story is none and @at == old @at and @warning == old @warning
  claim match (old @story)?.sighting.place {
    some(place) => @is_after_letdown(place, wall, now, old self)
    none => identical(self, old self)
  }

  // If the hay has gone, no route will talk him back into it.
  claim every offer: Story {
    if wall is none
        and offer.sighting.place == (old @story)?.sighting.place
        and offer.sighting.seen_at <= now {
      @doubts(offer)
    }
  }

  // A letdown doesn't make him doubt any other place, or any later news of this one.
  claim every offer: Story {
    if @doubts(offer) and not (old self).doubts(offer) {
      offer.sighting.place == (old @story)?.sighting.place and offer.sighting.seen_at <= now
    }
  }

  dropped = @story.take() else return
  if @letdowns.size >= letdowns_remembered { _ = @letdowns.remove(0) }
  @letdowns.push(Letdown { place: dropped.sighting.place, wall, at: now })
}

// Takes a step unless a wall is in the way, and keeps track of the way back to the hay.
pub fn Mind.walk(edit self, heading: Heading, maze: Maze) -> Bool {
  claim result == (maze.step(old @at, heading) is not none)
  claim @at == (maze.step(old @at, heading) else old @at) and @warning == old @warning
  claim @story == (if result { (old @story)?.adapted(old @at, @at, maze) } else { old @story })

  next = maze.step(@at, heading) else return false
  @story = @story?.adapted(@at, next, maze)
  @at = next
  true
}

pub fn Mind.be_carried(edit self, to: Cell, maze: Maze) {
  @story = @story?.carried(@at, to, maze)
  @at = to
}
