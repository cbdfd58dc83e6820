// The player can pick out one rumor, which puts everything else in the shade.
import ../rules/grid { Cell }
import ../rules/hay { Sighting }
import ../rules/topic { Topic }

const shade: F32 = 0.13

pub data Spotlight { on: Topic? = none }

// Whether it lights what goes with a sighting, such as a believer or a thread.
pub fn Spotlight.lights(self, sighting: Sighting?) -> Bool {
  topic = @on else return true
  sighting is some(seen) and topic.covers(seen)
}

// Whether it lights the stack or the outline in a cell.
pub fn Spotlight.lights_hay_at(self, place: Cell) -> Bool { @on is none or @on?.place == place }

// Whether it lights a rumor's notices.
pub fn Spotlight.lights_rumor(self, topic: Topic) -> Bool { @on is none or @on == topic }

// What to multiply a color by.
pub fn brightness_if(is_lit: Bool) -> F32 {
  if is_lit { 1 } else { shade }
}
