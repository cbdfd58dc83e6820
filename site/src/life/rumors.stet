// Counts who believes what. A rumor is all the stories about one place.
import ../rules/clock { Tick }
import ../rules/dye { Dye }
import ../rules/grid { Cell }
import ../rules/labyrinth { Labyrinth }
import ../rules/topic { Topic }

// `seen_at` is the freshest sighting that anyone has of it. `portions` is what's really there,
// which is 0 for a rumor that has outlived its hay.
pub data Rumor { topic: Topic, believers: Int = 0, seen_at: Tick? = none, portions: Int = 0 }

pub fn Rumor.is_outdated(self) -> Bool { @portions == 0 }

// A stack that nobody has found yet is listed too.
pub fn tally(labyrinth: Labyrinth) -> List<Rumor> {
  claim result.map(rumor => rumor.topic) == labyrinth.listed_topics()
  claim result.all_distinct(rumor => rumor.topic.place)
  claim result.all_distinct(rumor => (rumor.topic.dye, rumor.topic.number))
  claim every rumor in result {
    rumor.is_outdated() == not labyrinth.hay.has_stack_at(rumor.topic.place)
  }

  claim every place: Cell {
    result.any(rumor => rumor.topic.place == place) == labyrinth.has_rumor_at(place)
  }

  sightings = labyrinth.minds.filter_map(mind => mind.story?.sighting)
  labyrinth.listed_topics().map(topic => {
    told = sightings.filter(sighting => sighting.place == topic.place)
    Rumor {
      topic,
      believers: told.size,
      seen_at: told.map(sighting => sighting.seen_at).max(),
      portions: labyrinth.hay.stacks.first_where(stack => stack.place == topic.place)?.portions
        else 0,
    }
  })
}

// The dye that's least likely to be mistaken for another rumor's. It's never that of a standing
// stack, since there are more dyes than there can be stacks.
pub fn quietest_dye(rumors: [Rumor]) -> Dye {
  Dye.all.min_by(dye => {
    alike = rumors.filter(rumor => rumor.topic.dye == dye)
    (alike.any(rumor => not rumor.is_outdated()), alike.sum(rumor => rumor.believers))
  }) else panic("there are dyes")
}
