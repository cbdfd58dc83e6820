// A signpost, and the bad news that's chalked on it.
import ./clock { Tick }
import ./grid { Cell }
import ./hay { Sighting }
import ./topic { Topic }

pub const most_signposts = 3
const most_notices = 4

// Somebody saw that a rumor's place was empty, at this time.
pub data Notice { topic: Topic, at: Tick } where topic.since < at

pub fn Notice.beats(self, sighting: Sighting?) -> Bool {
  claim result == (sighting is some(seen) and seen.place == @topic.place and not seen.seen_at > @at)

  seen = sighting else return false
  seen.place == @topic.place and seen.seen_at <= @at
}

pub type Signpost { pub readonly place: Cell, pub readonly notices: List<Notice> = [] }
  claim @notices.size <= 4
  // The newest comes first, and there's one to a rumor.
  claim every later in 0..@notices.size {
    every earlier in 0..later {
      @notices[earlier].at >= @notices[later].at
        and @notices[earlier].topic != @notices[later].topic
    }
  }
  claim every method { @place == old @place }

pub fn Signpost.new(place: Cell) -> Signpost { Signpost { place } }

// Whether chalking a notice would add nothing. It's there already, or a later one about its rumor
// is, or four that are no older.
pub spec fn Signpost.has_no_need_of(self, notice: Notice) -> Bool {
  @notices.any(kept => kept.topic == notice.topic and kept.at >= notice.at)
    or (@notices.size == 4 and @notices.all(kept => kept.at >= notice.at))
}

pub fn Signpost.chalk(edit self, notice: Notice) {
  claim every kept in @notices { kept == notice or (old @notices).has(kept) }
  claim @has_no_need_of(notice)
  claim every other: Notice {
    if (old self).has_no_need_of(other) { @has_no_need_of(other) }
  }

  claim if (old self).has_no_need_of(notice) { @notices == old @notices }

  if @notices.any(kept => kept.topic == notice.topic and kept.at >= notice.at) { return }
  if @notices.find_where(kept => kept.topic == notice.topic) is some(outdone) {
    _ = @notices.remove(outdone)
  }

  @notices.insert(@notices.find_where(kept => kept.at < notice.at) else @notices.size, notice)
  @notices.truncate(most_notices)
}

// The same signpost, with only some of its notices.
pub fn Signpost.keeping(self, is_kept: fn(Notice) -> Bool) -> Signpost {
  Signpost { ..self, notices: @notices.filter(is_kept) }
}
