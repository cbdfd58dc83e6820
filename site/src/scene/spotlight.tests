import ../life/world { World }
import ./marks

test "what's left of an earlier rumor about a place isn't picked out with a later one" {
  place = Cell { x: 0, y: 0 }
  picked = Spotlight { on: Topic { place, dye: :mint, since: 50 } }
  expect picked.lights(Sighting { place, dye: :mint, seen_at: 51 })
  expect not picked.lights(Sighting { place, dye: :mint, seen_at: 49 })
}

test "each spark and question mark is picked out with one rumor only" {
  set_time_limit(120s)
  var world = World.new(1)
  for _ in 0..3400 { world.step() }
  topics = world.labyrinth.listed_topics()
  shown = topics.flat_map(topic => marks.of_herd(world, 0, Spotlight { on: topic }))
  all = marks.of_herd(world, 0)
  expect all.any(mark => mark.shape == :question) and all.any(mark => mark.shape == :spark)
  for mark in all { expect shown.count(other => other == mark) == 1 }
}
