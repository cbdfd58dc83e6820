// Carves a new labyrinth: winding corridors, a few courtyards, and enough loops that there's often
// more than one way to get somewhere.
import random { Rng }
import ./grid { Cell, Heading }
import ./maze { Maze, edge_of }

// Each courtyard is three cells square, and these are their middles.
pub const courtyards: List<Cell> = [
  Cell { x: 21, y: 14 },
  Cell { x: 7, y: 6 },
  Cell { x: 34, y: 21 },
  Cell { x: 33, y: 5 },
  Cell { x: 9, y: 22 },
]

const straight_on_chance = 0.35
const loop_chance = 0.3
const shortcut_tries = 400

// A shortcut is only made where it saves more steps than this.
const longest_detour = 30

pub fn carve(edit rng: Rng) -> Maze {
  // It only ever opens walls, so a wall that stands at the start was never open.
  claim before Maze.set_open(is_open: opens) { opens }

  var maze = Maze.new()
  dig_corridors(edit maze, edit rng)
  for middle in courtyards { clear_courtyard(edit maze, middle) }
  for cell in grid.all_cells() {
    if exits(maze, cell).size == 1 and rng.chance(loop_chance) { break_through(edit maze, cell) }
  }

  for _ in 0..shortcut_tries {
    try_shortcut(edit maze, grid.random_cell(edit rng), Heading.all[rng.below(4)])
  }

  maze
}

pub fn exits(maze: Maze, cell: Cell) -> List<Heading> {
  Heading.all.filter(heading => maze.step(cell, heading) is not none)
}

// Digs onward for as long as there's an untouched cell to dig into, and backs up when there isn't.
// That joins every cell to every other.
fn dig_corridors(edit maze: Maze, edit rng: Rng) {
  var trail: List<Cell> = [courtyards[0]], last_heading = Heading.north
  while trail.last() is some(cell) {
    choices = Heading.all.filter(heading => is_untouched(maze, cell.neighbor(heading)))
    goes_straight = choices.has(last_heading) and rng.chance(straight_on_chance)
    chosen = if goes_straight { some(last_heading) } else { rng.choice(choices) }
    if chosen is some(heading) and cell.neighbor(heading) is some(next) {
      dig(edit maze, cell, heading)
      trail.push(next)
      last_heading = heading
    } else {
      _ = trail.pop()
    }
  }
}

fn is_untouched(maze: Maze, cell: Cell?) -> Bool {
  cell is some(inside) and exits(maze, inside).is_empty()
}

fn clear_courtyard(edit maze: Maze, middle: Cell) {
  for side in Heading.all {
    gate = middle.neighbor(side) else continue
    for heading in Heading.all {
      if heading != side { dig(edit maze, gate, heading) }
    }
  }
}

// Opens the far end of a dead end.
fn break_through(edit maze: Maze, cell: Cell) {
  for heading in exits(maze, cell) { dig(edit maze, cell, heading.opposite()) }
}

// Without shortcuts, whole districts hang on one corridor, and a crowd that goes in never gets out.
fn try_shortcut(edit maze: Maze, cell: Cell, heading: Heading) {
  beyond = cell.neighbor(heading) else return
  if not cells_within(maze, cell, longest_detour).has(beyond) { dig(edit maze, cell, heading) }
}

// The cells that are no more than `limit` steps away.
fn cells_within(maze: Maze, start: Cell, limit: Int) -> Set<Cell> {
  var found = Set.of([start]), frontier: List<Cell> = [start]
  for _ in 0..limit {
    for cell in replace(edit frontier, []) {
      for heading in Heading.all {
        if maze.step(cell, heading) is some(next) and not found.has(next) {
          found.add(next)
          frontier.push(next)
        }
      }
    }
  }

  found
}

fn dig(edit maze: Maze, cell: Cell, heading: Heading) {
  if edge_of(cell, heading) is some(edge) { maze.set_open(edge, true, 0) }
}
