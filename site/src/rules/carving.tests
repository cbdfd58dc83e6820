fn reachable_count(maze: Maze) -> Int {
  var found = Set.of([courtyards[0]]), unexplored: List<Cell> = [courtyards[0]]
  while unexplored.pop() is some(cell) {
    for heading in Heading.all {
      if maze.step(cell, heading) is some(next) and not found.has(next) {
        found.add(next)
        unexplored.push(next)
      }
    }
  }

  found.size
}

test "every cell of a new labyrinth can be reached, and it has loops and dead ends" {
  var rng = random.new(each(0..8))
  maze = carve(edit rng)
  expect reachable_count(maze) == grid.cell_count

  // A maze with no loops would have one opening fewer than it has cells.
  openings = grid.all_cells().sum(cell => exits(maze, cell).size) / 2
  expect grid.cell_count + 30 < openings < grid.cell_count + 150
  expect grid.all_cells().count(cell => exits(maze, cell).size == 1) > 30
}

test "a labyrinth is all connected, whichever seed the page draws" (seed: u32) {
  set_time_limit(120s)
  var rng = random.stream(seed, 0)
  expect reachable_count(carve(edit rng)) == grid.cell_count
}

test "a courtyard has no walls inside it" {
  var rng = random.new(1)
  maze = carve(edit rng)
  middle = each(courtyards)
  for along in -1..=1 {
    for across in -1..=0 {
      expect maze.step(Cell { x: middle.x + across, y: middle.y + along }, :east) is not none
      expect maze.step(Cell { x: middle.x + along, y: middle.y + across }, :south) is not none
    }
  }
}

test "a shortcut is only made where the way round is long" {
  var maze = Maze.new()
  for x in 0..20 {
    dig(edit maze, Cell { x, y: 0 }, :east)
    dig(edit maze, Cell { x, y: 1 }, :east)
  }

  // The two corridors join at their west end, so the way round from column x takes 2x + 1 steps.
  dig(edit maze, Cell { x: 0, y: 0 }, :south)
  x = each(14, 15)
  try_shortcut(edit maze, Cell { x, y: 0 }, :south)
  expect (maze.step(Cell { x, y: 0 }, :south) is not none) == (x == 15)
}
