import ../life/world { World }
import ./signs

test "what's left of an earlier rumor about a place isn't picked out with a later one" {
  place = Cell { x: 0, y: 0 }
  picked = Spotlight { on: Topic { place, dye: :mint, since: 50 } }
  expect picked.lights(Sighting { place, dye: :mint, seen_at: 51 })
  expect not picked.lights(Sighting { place, dye: :mint, seen_at: 49 })
}

test "each spark and question mark is picked out with one rumor only" {
  set_time_limit(120s)
  var world = World.new(1)
  for _ in 0..3400 { world.step() }
  topics = world.labyrinth.listed_topics()
  shown = topics.flat_map(topic => signs.of_herd(world, 0, Spotlight { on: topic }))
  all = signs.of_herd(world, 0)
  expect all.any(sign => sign.shape == :question) and all.any(sign => sign.shape == :spark)
  for sign in all { expect shown.count(other => other == sign) == 1 }
}
