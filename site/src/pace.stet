// How fast the world runs, and how its ticks keep up with the screen's time.
import ./rules/clock { ticks_per_second }

const hurried_speed = 4.0

pub var is_paused = false
pub var is_hurried = false

// How far the clock has got toward the next tick. Once the ticks that are due have been taken, it's
// from 0.0 to 1.0.
pub var part_tick = 0.0

pub fn set_paused(is_on: Bool) { @is_paused = is_on }

pub fn toggle_hurry() { @is_hurried = not @is_hurried }

// Lets some of the screen's time pass, and gives how much of the world's that is.
pub fn pass(seconds: F64) -> F64 {
  speed = if @is_paused { 0.0 } else if @is_hurried { hurried_speed } else { 1.0 }
  world_seconds = seconds * speed
  @part_tick += world_seconds * F64(ticks_per_second)
  world_seconds
}

// Returns false if no tick is due.
pub fn take_tick() -> Bool {
  if @part_tick < 1.0 { return false }
  @part_tick -= 1.0
  true
}
