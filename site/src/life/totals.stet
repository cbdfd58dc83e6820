// What the herd has got up to, in all and in the last minute.
import ../rules/clock { Tick, ticks_per_second }

const minute_ticks = 60 * ticks_per_second

pub data Totals { suppers: Int = 0, wasted_trips: Int = 0, turned_back: Int = 0 }

pub fn Totals.minus(self, earlier: Totals) -> Totals {
  Totals {
    suppers: @suppers - earlier.suppers,
    wasted_trips: @wasted_trips - earlier.wasted_trips,
    turned_back: @turned_back - earlier.turned_back,
  }
}

// The totals at each of the last minute's ticks. Each takes the place of the one a minute older.
pub type Logbook { entries: List<Totals> } where entries.size == minute_ticks

pub fn Logbook.new() -> Logbook { Logbook { entries: List.filled(minute_ticks, Totals {}) } }

// This is for the end of a tick, once nothing more will be asked about it.
pub fn Logbook.record(edit self, now: Tick, totals: Totals) {
  @entries[now % minute_ticks] = totals
}

pub fn Logbook.a_minute_before(self, now: Tick) -> Totals { @entries[now % minute_ticks] }
