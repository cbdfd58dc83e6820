// The figures that the panel shows, and their recent history.
import ../rules/clock { Tick, ticks_per_second }
import ../rules/signpost { Signpost }
import ./rumors { Rumor }
import ./totals { Totals }
import ./world { World }

pub const history_seconds = 120

// `history` has a row for each second, oldest first, with the rumors that were listed then.
pub data Bulletin {
  now: Tick = 0,
  rumors: List<Rumor> = [],
  signposts: List<Signpost> = [],
  uninformed: Int = 0,
  totals: Totals = Totals {},
  last_minute: Totals = Totals {},
  history: List<List<Rumor>> = [],
}

pub fn Bulletin.of(world: World) -> Bulletin {
  var bulletin = Bulletin {}
  bulletin.update(world)
  bulletin
}

pub fn Bulletin.update(edit self, world: World) {
  labyrinth = world.labyrinth
  is_new_second = labyrinth.now / ticks_per_second != @now / ticks_per_second
  @now = labyrinth.now
  @rumors = rumors.tally(labyrinth)
  @signposts = labyrinth.signposts.map(post => labyrinth.as_shown(post))
  @uninformed = labyrinth.minds.size - @rumors.sum(rumor => rumor.believers)
  (@totals, @last_minute) = (world.totals(), world.last_minute())
  if is_new_second { @add_to_history() }
}

fn Bulletin.add_to_history(edit self) {
  if @history.size > history_seconds { _ = @history.remove(0) }
  @history.push(@rumors)
}
