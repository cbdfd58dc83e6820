// Small labyrinths for the tests of rules/ and life/.
import ./grid { Cell, Heading }
import ./maze { Maze, edge_of }

pub fn at(x: Int, y: Int) -> Cell { grid.cell_at(x, y) else panic("it's off the grid") }

pub fn set_wall(edit maze: Maze, cell: Cell, side: Heading, is_open: Bool, now: Int = 0) {
  maze.set_open(edge_of(cell, side) else panic("it's the outer wall"), is_open, now)
}

// The cells of a rectangle in the northwest corner, row by row.
pub fn yard_cells(width: Int, height: Int) -> List<Cell> {
  grid.all_cells().filter(cell => cell.x < width and cell.y < height)
}

// A maze with no walls between those cells, and every other wall standing.
pub fn yard(width: Int, height: Int) -> Maze {
  var maze = Maze.new()
  for cell in yard_cells(width, height) {
    if cell.x > 0 { set_wall(edit maze, cell, :west, true) }
    if cell.y > 0 { set_wall(edit maze, cell, :north, true) }
  }

  maze
}

// One corridor, from (0, 0) to (length - 1, 0).
pub fn corridor(length: Int) -> Maze { yard(length, 1) }

// A maze with no inner walls.
pub fn open_field() -> Maze { yard(grid.columns, grid.rows) }
