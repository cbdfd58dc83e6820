// Works out where each minotaur is drawn, and in what pose. minotaur.stet has the drawing itself.
import math { pi }
import shading { Rgb, Vec2, fract, rgb, saturate, sin, vec2 }
import ../life/body { Body }
import ../life/world { World }
import ../rules/grid { Cell }
import ./lens { color_of, direction_of, middle_of }
import ./minotaur { Figure }
import ./spotlight { Spotlight, brightness_if }

// What a minotaur with no story wears.
const undyed = rgb(0.17, 0.17, 0.22)

const dark_hide = rgb(0.11, 0.05, 0.03)
const light_hide = rgb(0.36, 0.17, 0.07)

// The figures are sorted from north to south, so that nearer ones are drawn in front. `part_tick`
// is how far the clock has got toward the next tick.
pub fn of_herd(world: World, part_tick: F32, spotlight: Spotlight) -> List<Figure> {
  var figures =
    List.filled_by(world.herd.bodies.size, who => figure_of(world, who, part_tick, spotlight))
  figures.sort_by(figure => figure.feet.y)
  figures
}

// Where a minotaur's feet are.
pub fn place_of(world: World, who: Size, part_tick: F32) -> Vec2 {
  body = world.herd.bodies[who]
  spot_in(body.came_from, who)
    .mix(spot_in(world.labyrinth.minds[who].at, who), progress(body, world, part_tick))
}

pub fn chest_of(world: World, who: Size, part_tick: F32) -> Vec2 {
  place_of(world, who, part_tick) - vec2(0, minotaur.height / 2)
}

// Each minotaur has his own spot in each cell, clear of the walls. Counting off by these two
// fractions spreads a crowd more evenly than random numbers would, and is quicker.
fn spot_in(cell: Cell, who: Size) -> Vec2 {
  (x, y, number) = (F32(cell.x), F32(cell.y), F32(who))
  wobble = fract(number * 0.414 + x * 0.37 + y * 0.61)
  across = fract(number * 0.7548777) * 0.75 + wobble * 0.25
  down = fract(number * 0.5698403) * 0.75 + fract(wobble * 2) * 0.25
  vec2(x + 0.17 + across * 0.66, y + 0.34 + down * 0.6)
}

// How far he has got with what he's doing, from 0.0 to 1.0.
fn progress(body: Body, world: World, part_tick: F32) -> F32 {
  saturate(
    (F32(world.labyrinth.now - body.started) + part_tick) / F32(max(body.ends - body.started, 1))
  )
}

fn figure_of(world: World, who: Size, part_tick: F32, spotlight: Spotlight) -> Figure {
  (body, mind) = (world.herd.bodies[who], world.labyrinth.minds[who])
  (feet, done) = (place_of(world, who, part_tick), progress(body, world, part_tick))
  var figure = Figure {
    feet,
    facing: direction_of(body.heading),
    tunic: if mind.story is some(story) { color_of(story.sighting.dye) } else { undyed },
    hide: dark_hide.mix(light_hide, fract(F32(who) * 0.618)),
    brightness: brightness_if(spotlight.lights(mind.story?.sighting)),
  }

  match body.activity {
    :eating(place) => {
      figure.facing = (middle_of(place) - feet).normalize_or_zero()
      figure.stoop = 0.5 + 0.5 * sin(done * 40)
    }
    :sulking(..) => {
      figure.facing = vec2(sin(done * 14 + F32(who)), 0.6)
      figure.stoop = 0.3
    }
    else => if body.came_from != mind.at { figure.stride = sin(done * 4 * pi) }
  }

  figure
}
