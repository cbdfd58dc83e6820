// The page's world always starts the same, so a test can run a twin alongside, and look things up
// in that.
import shading
import ../life/names
import ../life/world { World }
import ../rules/grid { Cell }
import ../scene/figures
import ../scene/lens { middle_of }

pub fn world_after(time: Duration) -> World {
  var world = World.new(1)
  for _ in 0..time.ms() / 50 { world.step() }
  world
}

pub fn named(name: Str) -> Size {
  List.filled_by(2400, who => who).first_where(who => names.name_of(who) == name)
    else panic("nobody has that name")
}

pub fn believers_in(world: World, place: Cell) -> List<Size> {
  var found = List<Size>()
  for who, mind in world.labyrinth.minds {
    if mind.story?.sighting.place == place { found.push(who) }
  }

  found
}

// Whether no haystack is near a place, and no minotaur could be covering it, but for `apart_from`.
pub fn is_in_view(world: World, x: F64, y: F64, apart_from: Size? = none) -> Bool {
  spot = shading.vec2(F32(x), F32(y))
  for who in 0..world.herd.bodies.size {
    chest = figures.place_of(world, who, 0) - shading.vec2(0, 0.25)
    if who != apart_from and (chest - spot).length() < 0.4 { return false }
  }

  world.labyrinth.hay.stacks.all(stack => (middle_of(stack.place) - spot).length() > 2)
}

// Some minotaurs whom nothing hides.
pub fn loners(world: World) -> List<Size> {
  var found = List<Size>()
  for who in 0..300 {
    feet = figures.place_of(world, who, 0)
    if is_in_view(world, F64(feet.x), F64(feet.y) - 0.17, apart_from: who) { found.push(who) }
  }

  found
}
