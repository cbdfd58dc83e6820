// The light that rumors cast on the floor. Each cell takes the color of the freshest story that's
// held in it, and has a thread that runs the way that story goes. The threads join up like
// streams, and show how the news has spread.
import gpu
import graphics { Grid }
import shading { Rgb, Vec2, black, exp, fract, sign, smoothstep, vec2 }
import ../life/world { World }
import ../rules/clock { ticks_per_second }
import ../rules/grid { Cell, columns, rows }
import ../rules/hay { Sighting }
import ./lens { Lens, capsule, color_of, coverage, direction_of }
import ./spotlight { Spotlight, brightness_if }

// A thread begins to fray when its news is this old, and has done so by `stale_seconds`.
const fresh_seconds: F32 = 8
const stale_seconds: F32 = 20

// How long a cell takes to light up, and to go dark once its believers have left.
const rise_seconds: F32 = 0.3
const fade_seconds: F32 = 4

// `flash` is 1.0 when another rumor has just reached the cell, which makes its front stand out.
// `opens_east` and `opens_south` say where light may spill over.
pub data Patch {
  light: Rgb = black,
  way: Vec2 = Vec2.zero(),
  flash: F32 = 0,
  fraying: F32 = 0,
  opens_east: Bool = false,
  opens_south: Bool = false,
}

// `sightings` has the one that each cell's light came from.
pub type Glow { patches: List<Patch>, sightings: List<Sighting?> }

pub fn Glow.new() -> Glow {
  Glow {
    patches: List.filled(grid.cell_count, Patch {}),
    sightings: List.filled(grid.cell_count, none),
  }
}

const cells: List<Cell> = grid.all_cells()

pub fn Glow.follow(edit self, world: World, seconds: F32) {
  (rise, fade) = (1 - exp(-seconds / rise_seconds), 1 - exp(-seconds / fade_seconds))
  for index, cell in cells {
    edit patch = @patches[index]
    patch.opens_east = world.labyrinth.maze.step(cell, :east) is not none
    patch.opens_south = world.labyrinth.maze.step(cell, :south) is not none
    patch.flash = max(patch.flash - seconds, 0)
    if best_informed(world, cell) is some(who) and world.labyrinth.minds[who].story is some(story) {
      sighting = story.sighting
      if replace(edit @sightings[index], sighting)?.place != sighting.place { patch.flash = 1 }
      age = F32(world.labyrinth.now - sighting.seen_at) / F32(ticks_per_second)
      patch.fraying = smoothstep(fresh_seconds, stale_seconds, age)
      patch.light = patch.light.mix(color_of(sighting.dye) * (1 - patch.fraying * 0.4), rise)
      patch.way = story.next_step().map(way => direction_of(way)) else Vec2.zero()
    } else {
      patch.light = patch.light.mix(black, fade)
      if brightness(patch.light) < 0.15 { @sightings[index] = none }
    }
  }
}

fn best_informed(world: World, cell: Cell) -> Size? {
  world.herd.crowd.in_cell(cell)
    .max_by(who => world.labyrinth.minds[who].story?.sighting.seen_at else -1)
}

fn brightness(light: Rgb) -> F32 { max(light.r, max(light.g, light.b)) }

pub fn Glow.upload(self, spotlight: Spotlight = Spotlight {}) -> Grid<Patch> {
  var shaded = copy @patches
  for index, sighting in @sightings {
    shaded[index].light *= brightness_if(spotlight.lights(sighting)).powi(2)
  }

  var patches = Grid.filled(columns, rows, Patch {})
  patches.cells = gpu.Buffer.of(shaded)
  patches
}

// ## Shading

// What the rumors add to one spot of the floor: a wash of light, and the thread that runs over it.
pub data Lighting { wash: Rgb = black, thread: Rgb = black }

// Threads run a little south of the middle of a corridor, since a wall's face hides its north side.
pub const thread_middle: Vec2 = vec2(0.5, 0.57)

fn patch_at(patches: Grid<Patch>, place: Vec2) -> Patch {
  patches.at(place.x.to_int_clamped(0, columns - 1), place.y.to_int_clamped(0, rows - 1))
}

// Light comes from the pixel's own cell, the nearest cell across and the nearest one down, but
// never through a wall.
pub fn lighting_at(patches: Grid<Patch>, at: Vec2, view: Lens) -> Lighting {
  offset = at.map(fract) - 0.5
  (sideways, lengthways) = (vec2(sign(offset.x), 0), vec2(0, sign(offset.y)))
  (here, beside, beyond) =
    (patch_at(patches, at), patch_at(patches, at + sideways), patch_at(patches, at + lengthways))
  across: F32 = if (if offset.x > 0 { here } else { beside }).opens_east { 1 } else { 0 }
  down: F32 = if (if offset.y > 0 { here } else { beyond }).opens_south { 1 } else { 0 }

  share = offset.abs() / (vec2(1, 1) - offset.abs()) * vec2(across, down)
  wash = (here.wash() + beside.wash() * share.x + beyond.wash() * share.y) / (1 + share.x + share.y)
  from_middle = at.map(fract) - thread_middle
  thread = here.thread(from_middle, view)
    .max(beside.thread(from_middle - sideways, view) * across)
    .max(beyond.thread(from_middle - lengthways, view) * down)
  Lighting { wash, thread }
}

fn Patch.wash(self) -> Rgb { @light * (0.05 + @flash * @flash * 0.45) }

// The thread from the middle of this cell to the middle of the next. Darts run along it toward the
// hay, and it frays into dashes as the news gets old.
fn Patch.thread(self, at: Vec2, view: Lens) -> Rgb {
  distance = capsule(at, Vec2.zero(), @way, 0)
  dart = fract(view.time * 1.2 - at.dot(@way) * 2)
  line = coverage(distance - 0.008 - dart * 0.022, view.pixel)
    * smoothstep(-0.1, 0.1, dart - @fraying * 0.6 + 0.1)
  halo = smoothstep(0.36, 0, distance).powi(2) * 0.13
  @light * (line * (0.35 + dart * 0.65) + halo)
}
