// A rumor is all the stories about one place. Its topic is the part that stays the same for as long
// as it lasts, whoever believes it and whatever stands there.
import ./clock { Tick }
import ./dye { Dye }
import ./grid { Cell }
import ./hay { Sighting }

// `number` tells rumors of one color apart, and counts from 1. `since` is when the rumor began,
// which tells it from an earlier one about the same place.
pub data Topic { place: Cell, dye: Dye, number: Int = 1, since: Tick = 0 }

pub fn Topic.covers(self, sighting: Sighting) -> Bool {
  sighting.place == @place and sighting.dye == @dye and sighting.seen_at >= @since
}

// No two listed rumors have the same one, and they're listed in its order.
pub fn Topic.rank(self) -> (Int, Int) { (Int(@dye), @number) }

pub fn Topic.name(self) -> Text {
  if @number == 1 { @dye.title } else { "{@dye.title} {roman(@number)}" }
}

const numerals: List<(Int, Text)> = [
  (1000, "M"), (900, "CM"), (500, "D"), (400, "CD"), (100, "C"), (90, "XC"), (50, "L"), (40, "XL"),
  (10, "X"), (9, "IX"), (5, "V"), (4, "IV"), (1, "I"),
]

fn roman(number: Int) -> Text {
  var written = "", left = number
  for (worth, letters) in numerals {
    written.add(letters.repeat(left / worth))
    left %= worth
  }

  written
}

// The topic of a stack that's set down. It takes over the one at its place, if there is one.
pub fn of_stack(listed: [Topic], place: Cell, new_dye: Dye, now: Tick) -> Topic {
  listed.first_where(topic => topic.place == place)
    else Topic { place, dye: new_dye, number: first_free_number(listed, new_dye), since: now }
}

fn first_free_number(listed: [Topic], dye: Dye) -> Int {
  claim result >= 1 and not is_taken(listed, dye, result)
  claim every lower in 1..result { is_taken(listed, dye, lower) }

  var number = 1
  while is_taken(listed, dye, number) { number += 1 }
  number
}

fn is_taken(listed: [Topic], dye: Dye, number: Int) -> Bool {
  listed.any(topic => topic.dye == dye and topic.number == number)
}
