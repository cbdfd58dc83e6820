// The page's world always starts the same, so a test can run a twin alongside, and look things up
// in that.
import shading
import ../life/names
import ../life/world { World }
import ../rules/grid { Cell }
import ../scene/figures
import ../scene/lens { middle_of }
import ./places { Place, tunic_of }

pub fn world_after(time: Duration) -> World {
  var world = World.new(1)
  for _ in 0..time.ms() / 50 { world.step() }
  world
}

pub fn everyone() -> List<Size> { List.filled_by(2400, who => who) }

pub fn believers_in(world: World, place: Cell) -> List<Size> {
  everyone().filter(who => world.labyrinth.minds[who].story?.sighting.place == place)
}

pub fn named(name: Str) -> Size {
  everyone().first_where(who => names.name_of(who) == name) else panic("nobody has that name")
}

// Whether no haystack is near a place, and no minotaur could be covering it, but for `apart_from`.
pub fn is_in_view(world: World, place: Place, apart_from: Size? = none) -> Bool {
  spot = shading.vec2(F32(place.0), F32(place.1))
  for who in 0..world.herd.bodies.size {
    chest = figures.place_of(world, who, 0) - shading.vec2(0, 0.25)
    if who != apart_from and (chest - spot).length() < 0.4 { return false }
  }

  world.labyrinth.hay.stacks.all(stack => (middle_of(stack.place) - spot).length() > 2)
}

// Whether nothing hides his tunic.
pub fn is_loner(world: World, who: Size) -> Bool {
  is_in_view(world, tunic_of(world, who), apart_from: who)
}

// Some minotaurs whom nothing hides.
pub fn loners(world: World) -> List<Size> { everyone()[..300].filter(who => is_loner(world, who)) }
