// Who is in each cell, so that a minotaur can find his neighbors without searching the whole herd.
import ../rules/grid { Cell, cell_count }
import ../rules/mind { Mind }

pub type Crowd { occupants: List<List<Size>> }

pub fn Crowd.of(minds: [Mind]) -> Crowd {
  var occupants = List.filled(cell_count, List<Size>())
  for who, mind in minds { occupants[mind.at.index()].push(who) }
  Crowd { occupants }
}

pub fn Crowd.in_cell(self, cell: Cell) -> [Size] { @occupants[cell.index()] }

pub fn Crowd.move(edit self, who: Size, from: Cell, to: Cell) {
  position = @in_cell(from).find(who) else panic("he isn't in the cell that he's leaving")
  _ = @occupants[from.index()].swap_remove(position)
  @occupants[to.index()].push(who)
}
