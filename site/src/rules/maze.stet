// The walls. Each one remembers when it was last open, which is what lets a claim say that a route
// was walkable at the time that it was learned.
import ./clock { Tick }
import ./grid { Cell, Heading, cell_count }

// A place for a wall. Each cell owns the ones on its north and west sides.
pub data Edge { cell: Cell, is_north: Bool }

// Whether this is the edge between two cells. It goes by their columns and rows alone, so that it
// can judge `edge_of`.
pub spec fn Edge.is_between(self, a: Cell, b: Cell) -> Bool {
  @cell.x == max(a.x, b.x)
    and @cell.y == max(a.y, b.y)
    and (if @is_north {
      a.x == b.x and (a.y - b.y).abs() == 1
    } else {
      a.y == b.y and (a.x - b.x).abs() == 1
    })
}

type Wall = never_opened | open | closed(at: Tick)

pub type Maze { walls: List<Wall> } where walls.size == 2 * cell_count

// Every cell starts with all four of its walls.
pub fn Maze.new() -> Maze {
  claim every edge: Edge, since: Tick {
    not result.is_open(edge) and not result.was_open(edge, since)
  }

  Maze { walls: List.filled(2 * cell_count, Wall.never_opened) }
}

// The edge that a step crosses. This is none at the outer wall, which can't be opened.
pub fn edge_of(cell: Cell, heading: Heading) -> Edge? {
  claim every edge: Edge {
    (result == edge) == (cell.neighbor(heading) is some(beyond) and edge.is_between(cell, beyond))
  }

  next = try cell.neighbor(heading)
  match heading {
    :north => Edge { cell, is_north: true }
    :west => Edge { cell, is_north: false }
    :south => Edge { cell: next, is_north: true }
    :east => Edge { cell: next, is_north: false }
  }
}

fn Edge.index(self) -> Int {
  2 * @cell.index() + (if @is_north { 0 } else { 1 })
}

pub fn Maze.is_open(self, edge: Edge) -> Bool { @walls[edge.index()] is :open }

// Whether the edge has been open at any time from `since` until now.
pub fn Maze.was_open(self, edge: Edge, since: Tick) -> Bool {
  match @walls[edge.index()] {
    :never_opened => false
    :open => true
    :closed(at) => at >= since
  }
}

// Where a step leads, or none if a wall is in the way.
pub fn Maze.step(self, from: Cell, heading: Heading) -> Cell? {
  claim if result is not none { result == from.neighbor(heading) }
  claim every edge: Edge, to: Cell {
    if from.neighbor(heading) == to and edge.is_between(from, to) {
      (result == to) == @is_open(edge)
    }
  }

  if @is_open(try edge_of(from, heading)) { from.neighbor(heading) } else { none }
}

// Whether someone in one cell can see, reach and talk to someone in the other.
pub fn Maze.are_in_reach(self, a: Cell, b: Cell) -> Bool {
  claim result == (a == b or any edge: Edge { edge.is_between(a, b) and @is_open(edge) })

  a == b or (a.heading_to(b) is some(heading) and @step(a, heading) is not none)
}

// Opens or closes one edge. The history that `was_open` gives is exact: an edge gets into it only
// by being open, and it stays there.
pub fn Maze.set_open(edit self, edge: Edge, is_open: Bool, now: Tick) {
  claim every other: Edge {
    @is_open(other) == (if other == edge { is_open } else { (old self).is_open(other) })
  }

  claim every other: Edge, since: Tick {
    if since <= now {
      @was_open(other, since) == ((old self).was_open(other, since) or @is_open(other))
    }
  }

  // If no wall has a past that runs beyond `now`, none gets one.
  claim every other: Edge, later: Tick {
    if later > now and (old self).was_open(other, later) == (old self).is_open(other) {
      @was_open(other, later) == @is_open(other)
    }
  }

  if is_open == @is_open(edge) { return }
  @walls[edge.index()] = if is_open { :open } else { :closed(now) }
}

// A wall is the same from both sides, so a step can always be taken back.
pub proof fn steps_go_both_ways(maze: Maze, from: Cell, heading: Heading) {
  claim if maze.step(from, heading) is some(to) { maze.step(to, heading.opposite()) == from }
}
