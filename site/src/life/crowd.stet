// Who is in each cell, so that a minotaur can find his neighbors without searching the whole herd,
// and how noisy each cell is.
import ../rules/grid { Cell, Heading, cell_count }
import ../rules/maze { Maze }
import ../rules/mind { Mind }

// The share of the noise that's left after each round of echoes.
const echo = 0.995

const cells: List<Cell> = grid.all_cells()

pub type Crowd { occupants: List<List<Size>>, noise: List<F64> }
  claim @occupants.size == cell_count

pub spec fn Crowd.times_listed(self, who: Size, cell: Cell) -> Int {
  @occupants[cell.index()].count(other => other == who)
}

// Whether each minotaur is listed once, in the cell where he stands, and nobody else is listed.
pub spec fn Crowd.agrees_with(self, minds: [Mind]) -> Bool {
  every who: Size, cell: Cell {
    @times_listed(who, cell) == (if minds.get(who)?.at == cell { 1 } else { 0 })
  }
}

pub fn Crowd.of(minds: [Mind]) -> Crowd {
  claim result.agrees_with(minds)

  var occupants = List.filled(cell_count, List<Size>())
  for who, mind in minds { occupants[mind.at.index()].push(who) }
  Crowd { occupants, noise: List.filled(cell_count, 0.0) }
}

pub fn Crowd.in_cell(self, cell: Cell) -> [Size] { @occupants[cell.index()] }

pub fn Crowd.move(edit self, who: Size, from: Cell, to: Cell) {
  claim every other: Size, cell: Cell {
    @times_listed(other, cell)
      == (old self).times_listed(other, cell)
        + (if other == who and cell == to { 1 } else { 0 })
        - (if other == who and cell == from { 1 } else { 0 })
  }

  position = @in_cell(from).find(who) else panic("he isn't in the cell that he's leaving")
  _ = @occupants[from.index()].swap_remove(position)
  @occupants[to.index()].push(who)
}

// Roughly how many minotaurs there are to a cell, in the corridors that lead here.
pub fn Crowd.noise_in(self, cell: Cell) -> F64 { @noise[cell.index()] }

// Lets the noise of hooves spread a little farther along the open corridors.
pub fn Crowd.spread_noise(edit self, maze: Maze) {
  claim @occupants == old @occupants

  for index, cell in cells {
    var total = @noise[index], count = 1.0
    for heading in Heading.all {
      next = maze.step(cell, heading) else continue
      total += @noise[next.index()]
      count += 1.0
    }

    @noise[index] = total / count * echo + F64(@occupants[index].size) * (1.0 - echo)
  }
}
