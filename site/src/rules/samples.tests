// Small labyrinths for the tests of the rules.
import ./grid { Cell, Heading }
import ./maze { Maze, edge_of }

pub fn at(x: Int, y: Int) -> Cell { grid.cell_at(x, y) else panic("it's off the grid") }

pub fn set_wall(edit maze: Maze, cell: Cell, side: Heading, is_open: Bool, now: Int = 0) {
  maze.set_open(edge_of(cell, side) else panic("it's the outer wall"), is_open, now)
}

// A maze with no inner walls.
pub fn open_field() -> Maze {
  var maze = Maze.new()
  for cell in grid.all_cells() {
    for heading in Heading.all {
      if edge_of(cell, heading) is some(edge) { maze.set_open(edge, true, 0) }
    }
  }

  maze
}
