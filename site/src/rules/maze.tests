const here = Cell { x: 5, y: 7 }

test "opening a wall joins the two cells on either side of it, and no others" (heading: Heading) {
  var maze = Maze.new()
  maze.set_open(edge_of(here, heading) else panic("it's an inner wall"), true, 0)
  there = Cell { x: 5 + heading.dx, y: 7 + heading.dy }
  expect maze.step(here, heading) == there
  expect maze.step(there, heading.opposite()) == here
  expect grid.all_cells().count(cell => maze.are_in_reach(here, cell)) == 2
  expect grid.all_cells().sum(cell => Heading.all.count(way => maze.step(cell, way) is not none))
    == 2
}

test "a step north or west crosses the cell's own edge, and one south or east its neighbor's" {
  expect edge_of(here, :north) == Edge { cell: here, is_north: true }
  expect edge_of(here, :west) == Edge { cell: here, is_north: false }
  expect edge_of(here, :south) == Edge { cell: Cell { x: 5, y: 8 }, is_north: true }
  expect edge_of(here, :east) == Edge { cell: Cell { x: 6, y: 7 }, is_north: false }
}

test "the outer wall leads nowhere, even if its edge is opened" {
  corner = Cell { x: 0, y: 0 }
  var maze = Maze.new()
  maze.set_open(Edge { cell: corner, is_north: true }, true, 0)
  expect maze.step(corner, :north) is none
  expect edge_of(Cell { x: 41, y: 27 }, :east) is none
}

test "a wall remembers when it was last open" {
  edge = Edge { cell: here, is_north: true }
  var maze = Maze.new()
  maze.set_open(edge, false, 5)
  expect not maze.was_open(edge, 0)

  maze.set_open(edge, true, 10)
  maze.set_open(edge, false, 20)
  maze.set_open(edge, false, 30)
  expect maze.was_open(edge, 20) and not maze.was_open(edge, 21)
}
