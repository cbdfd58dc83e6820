test "the history keeps one row for each of the last two minutes' seconds" {
  var world = World.new(1, population: 200), bulletin = Bulletin {}
  for tick in 1..=130 * ticks_per_second {
    world.step()
    if tick % 5 == 0 { bulletin.update(world) }
    if tick == 10 * ticks_per_second { expect bulletin.history.size == 10 }
  }

  expect bulletin.history.size == 121
  minds = world.labyrinth.minds
  expect bulletin.history[120]
    == Dye.all.map(dye => minds.count(mind => mind.story?.sighting.dye == dye))
  expect bulletin.uninformed == minds.count(mind => mind.story is none)
}
