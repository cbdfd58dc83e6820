// Which rumors are listed. topic.stet says what tells one from another.
part of labyrinth

// A rumor lasts for as long as it has a stack or a believer.
pub fn Labyrinth.has_rumor_at(self, place: Cell) -> Bool {
  @hay.has_stack_at(place) or @minds.any(mind => mind.story?.sighting.place == place)
}

// The order is that of the names, so that it stays the same as believers come and go.
pub fn Labyrinth.listed_topics(self) -> List<Topic> {
  claim every topic in result { @topics.has(topic) }
  claim result.all_distinct(topic => topic.place) and result.all_distinct(topic => topic.rank())
  claim every place: Cell {
    result.any(topic => topic.place == place) == @has_rumor_at(place)
  }

  @topics.filter(topic => @has_rumor_at(topic.place)).sorted_by(topic => topic.rank())
}

fn Labyrinth.is_listed(self, topic: Topic) -> Bool {
  claim result == @listed_topics().has(topic)

  @topics.has(topic) and @has_rumor_at(topic.place)
}

pub fn Labyrinth.topic_of(self, who: Size) -> Topic? {
  place = try @minds[who].story?.sighting.place
  @topics.first_where(topic => topic.place == place)
}

// The color that a stack takes if it's set down at a place, and what the topics are then.
fn Labyrinth.topics_with_stack_at(self, place: Cell, new_dye: Dye) -> (Dye, List<Topic>) {
  listed = @listed_topics()
  chosen = topic.of_stack(listed, place, new_dye, @now)
  (chosen.dye, if listed.has(chosen) { listed } else { listed + [chosen] })
}
