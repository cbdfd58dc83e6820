// Time in the labyrinth is counted in whole ticks.

pub type Tick = Int

pub const ticks_per_second = 20
