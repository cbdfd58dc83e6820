// What a minotaur is doing, and how hungry he is. What he believes is in rules/mind.stet.
import ../rules/clock { Tick }
import ../rules/grid { Cell, Heading }
import ../rules/hay { Sighting }
import ../rules/mind { Fault }

// Anyone who finds his story false has a letdown. Only a hungry one sulks, which is a wasted trip.
pub type Activity =
  | strolling
  | searching
  | following
  | eating(at: Cell)
  | sulking(about: Sighting, fault: Fault)

pub type Pace = Int where 9 <= it <= 14

// Who last told him of different hay, and when.
pub data Tip { teller: Size, at: Tick }

// The story that a notice or a warning last made him drop, and when.
pub data TurnedBack { about: Sighting, at: Tick }

// The rules put him in a cell as soon as he sets out for it, and he's drawn on his way there from
// `came_from` between `started` and `ends`. `pace` is the ticks that a brisk step takes him.
pub data Body {
  came_from: Cell,
  heading: Heading,
  pace: Pace,
  hungry_at: Tick,
  activity: Activity = :strolling,
  started: Tick = 0,
  ends: Tick,
  tip: Tip? = none,
  turned_back: TurnedBack? = none,
  carried_at: Tick? = none,
}

pub fn Body.is_hungry(self, now: Tick) -> Bool { now >= @hungry_at }

pub fn Body.begin(edit self, activity: Activity, from: Cell, now: Tick, ticks: Int) {
  (@activity, @came_from, @started, @ends) = (activity, from, now, now + ticks)
}
