fn is_inside(feet: Vec2, cell: Cell) -> Bool { (feet - middle_of(cell)).max_abs_component() < 0.45 }

test "a minotaur is drawn leaving the cell that he was in, and reaching the one that he's in" {
  var world = World.new(1, population: 300)
  for _ in 0..100 {
    world.step()
    for who, body in world.herd.bodies {
      if body.started == world.labyrinth.now {
        expect is_inside(place_of(world, who, 0), body.came_from)
      }

      if body.ends == world.labyrinth.now + 1 {
        expect is_inside(place_of(world, who, 1), world.labyrinth.minds[who].at)
      }
    }
  }
}

test "nearer figures are drawn later" {
  figures = of_herd(World.new(1, population: 300), 0, Spotlight {})
  expect figures.size == 300
  for k in 1..figures.size { expect figures[k - 1].feet.y <= figures[k].feet.y }
}

test "one who's carried is drawn in his new cell at once, whatever he was doing" {
  var world = World.new(1, population: 300)
  for _ in 0..30 { world.step() }
  corner = Cell { x: 41, y: 27 }
  for who in 0..300 {
    if world.labyrinth.minds[who].at == corner { continue }
    world.carry(who, corner)
    expect is_inside(place_of(world, who, 0), corner)
    expect (place_of(world, who, 0.9) - place_of(world, who, 0)).length() < 0.001
  }
}
