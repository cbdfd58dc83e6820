// Puts the world's facts into words.
import ./rules/clock { Tick, ticks_per_second }

pub fn time_since(then: Tick, now: Tick) -> Text {
  seconds = (now - then) / ticks_per_second
  if seconds < 1 { return "just now" }
  if seconds < 120 { "{seconds} s ago" } else { "{seconds / 60} min ago" }
}

expect time_since(100, 119) == "just now"
expect time_since(100, 2499) == "119 s ago"
expect time_since(100, 2500) == "2 min ago"
