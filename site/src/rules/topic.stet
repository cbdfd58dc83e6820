// A rumor is all the stories about one place. This is the part of it that stays the same for as
// long as it lasts, whoever believes it and whatever stands there.
import ./dye { Dye }
import ./grid { Cell }

pub data Topic { place: Cell, dye: Dye }

// The topic of a stack that's set down. It takes over the one at its place, if there is one.
pub fn of_stack(listed: [Topic], place: Cell, new_dye: Dye) -> Topic {
  listed.first_where(topic => topic.place == place) else Topic { place, dye: new_dye }
}
