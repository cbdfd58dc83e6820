fn Glow.run(edit self, edit world: World, seconds: Int) {
  for _ in 0..seconds * ticks_per_second {
    world.step()
    @follow(world, 0.05)
  }
}

test "a thread is whole while its news is fresh, and frays once the hay has been gone a while" {
  var world = World.new(1), glow = Glow.new()
  glow.run(edit world, 6)
  expect glow.patches.all(patch => patch.fraying == 0.0)

  stack = world.labyrinth.hay.stacks[0]
  expect world.move_stack(stack.place, Cell { x: 0, y: 0 })
  glow.run(edit world, 22)
  believers = world.labyrinth.minds.filter(mind => mind.story?.sighting.place == stack.place)
  expect believers.count(mind => glow.patches[mind.at.index()].fraying == 1.0) > 30
}

test "light blends into the next cell, but not through a wall" (is_open: Bool) {
  var glow = Glow.new()
  glow.patches[0] = Patch { light: shading.white, way: vec2(1, 0), opens_east: is_open }
  view = Lens { pixel: 0.01, time: 0 }

  next_door = lighting_at(glow.upload(), vec2(1.2, 0.57), view)
  expect (next_door.wash.r > 0.0) == is_open and (next_door.thread.r > 0.3) == is_open
}
