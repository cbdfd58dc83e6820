import ../rules/samples { at }
import ../testing/saffron { world_without_saffron }
import ./lens { middle_of }

fn has_spark(world: World, who: Size) -> Bool { spark(world, who, 0, Spotlight {}) is not none }

test "a spark goes out if the teller or the listener is carried off" {
  var world = World.new(1)
  for _ in 0..20 { world.step() }
  listener = world.herd.bodies.find_where(body => body.tip?.at == 20) else panic("nobody was told")
  teller = world.herd.bodies[listener].tip?.teller else panic("he was told")
  expect has_spark(world, listener)

  // The listener is set down on his route, so that he still has the story.
  hay = world.labyrinth.minds[listener].story?.sighting.place else panic("he was told")
  world.carry(each(teller, listener), hay)
  expect world.labyrinth.minds[listener].story is not none and not has_spark(world, listener)
}

test "news that he gets after being carried has its spark" {
  var world = World.new(1)
  for _ in 0..40 { world.step() }
  who = world.labyrinth.minds.find_where(mind => mind.story is none) else panic("all know")
  world.carry(who, at(21, 16))
  world.step()
  expect has_spark(world, who)
}

test "everyone who's turned back has a cross for three seconds, and they get farther and farther" {
  set_time_limit(120s)
  var world = world_without_saffron(0s), totals: List<Int> = [0], farthest = List<F32>()
  for tick in 1..=160 {
    world.step()
    totals.push(world.herd.turned_back)
    crosses = of_herd(world, 0).filter(mark => mark.shape == :cross)
    expect crosses.size == totals[tick] - totals[max(tick - 60, 0)]
    if tick % 20 == 0 {
      farthest.push(crosses.map(cross => (cross.at - middle_of(at(21, 14))).length()).max() else 0)
    }
  }

  expect farthest[0] < farthest[1] < farthest[3]
}
