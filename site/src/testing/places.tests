// Works out places to tap and to look at.
import shading { Vec2 }
import ../life/world { World }
import ../rules/grid { Cell, Heading }
import ../scene/figures

// It's in cells from the labyrinth's northwest corner.
pub type Place = (F64, F64)

pub fn as_place(at: Vec2) -> Place { (F64(at.x), F64(at.y)) }

// It's measured from the cell's own northwest corner.
pub fn within(cell: Cell, across: F64, down: F64) -> Place {
  (F64(cell.x) + across, F64(cell.y) + down)
}

pub fn cell_middle(cell: Cell) -> Place { within(cell, 0.5, 0.5) }

// Threads cross a little below a cell's middle. This is there, or some way along one of its arms.
pub fn thread_in(cell: Cell, toward: Heading? = none) -> Place {
  within(cell, 0.5 + F64(toward?.dx else 0) * 0.3, 0.57 + F64(toward?.dy else 0) * 0.3)
}

// A minotaur is 0.46 cells tall, and the middle of his tunic is three eighths of the way up him.
const tunic_height = 0.17

pub fn tunic_of(world: World, who: Size) -> Place {
  (x, y) = as_place(figures.place_of(world, who, 0))
  (x, y - tunic_height)
}

// Where a place shows, in the whole view's terms, after zooming in on the middle by this much.
pub fn zoomed(place: Place, scale: F64) -> Place {
  (21.0 + (place.0 - 21.0) * scale, 14.0 + (place.1 - 14.0) * scale)
}
