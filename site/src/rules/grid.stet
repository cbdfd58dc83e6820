// The squares that the labyrinth is laid out on, and the four ways to leave one.
import random { Rng }

pub const columns = 42
pub const rows = 28
pub const cell_count = columns * rows

pub type Column = Int where 0 <= it < columns
pub type Row = Int where 0 <= it < rows

// Cell (0, 0) is in the northwest corner.
pub data Cell { x: Column, y: Row }

pub table Heading | dx: Int | dy: Int {
  north           | 0       | -1
  east            | 1       | 0
  south           | 0       | 1
  west            | -1      | 0
}

pub table Heading.opposite(self) -> Heading {
  :north => :south
  :east  => :west
  :south => :north
  :west  => :east
}

// This is none outside the labyrinth.
pub fn cell_at(x: Int, y: Int) -> Cell? { Cell { x: try Column.of(x), y: try Row.of(y) } }

pub fn all_cells() -> List<Cell> {
  List.filled_by(cell_count, index => Cell { x: index % columns, y: index / columns })
}

pub fn random_cell(edit rng: Rng) -> Cell { Cell { x: rng.below(columns), y: rng.below(rows) } }

// The cell's position in a list that has an item for each cell, row by row.
pub fn Cell.index(self) -> Int { @y * columns + @x }

pub fn Cell.neighbor(self, heading: Heading) -> Cell? {
  claim every other: Cell {
    (result == other) == match heading {
      :north => other.x == @x and other.y == @y - 1
      :east => other.x == @x + 1 and other.y == @y
      :south => other.x == @x and other.y == @y + 1
      :west => other.x == @x - 1 and other.y == @y
    }
  }

  cell_at(@x + heading.dx, @y + heading.dy)
}

// This is none unless the two cells are side by side.
pub fn Cell.heading_to(self, other: Cell) -> Heading? {
  claim every heading: Heading { (result == heading) == (@neighbor(heading) == other) }

  match (other.x - @x, other.y - @y) {
    (0, -1) => :north
    (1, 0) => :east
    (0, 1) => :south
    (-1, 0) => :west
    else => none
  }
}

// How many steps apart two cells would be if there were no walls.
pub fn Cell.distance_to(self, other: Cell) -> Int { (other.x - @x).abs() + (other.y - @y).abs() }
