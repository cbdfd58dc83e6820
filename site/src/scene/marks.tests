import ../rules/samples { at }

fn has_spark(world: World, who: Size) -> Bool { spark(world, who, 0, Spotlight {}) is not none }

test "a spark goes out if the teller or the listener is carried off" {
  var world = World.new(1)
  for _ in 0..20 { world.step() }
  listener = world.herd.bodies.find_where(body => body.tip?.at == 20) else panic("nobody was told")
  teller = world.herd.bodies[listener].tip?.teller else panic("he was told")
  expect has_spark(world, listener)

  // The listener is set down on his route, so that he still has the story.
  hay = world.labyrinth.minds[listener].story?.sighting.place else panic("he was told")
  world.carry(each(teller, listener), hay)
  expect world.labyrinth.minds[listener].story is not none and not has_spark(world, listener)
}

test "news that he gets after being carried has its spark" {
  var world = World.new(1)
  for _ in 0..40 { world.step() }
  who = world.labyrinth.minds.find_where(mind => mind.story is none) else panic("all know")
  world.carry(who, at(21, 16))
  world.step()
  expect has_spark(world, who)
}
