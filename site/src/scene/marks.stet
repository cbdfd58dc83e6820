// Small marks over the crowd: a spark that takes news from teller to listener, a question mark
// over anyone who's sulking, and a cross over anyone who has just been turned back.
import math { pi }
import shading { Quad, Rgb, Rgba, Vec2, saturate, sin, smoothstep, vec2, white }
import ../life/world { World }
import ../rules/clock { ticks_per_second }
import ../rules/grid { cell_count }
import ./figures
import ./lens { Drawn, Lens, Sketch, capsule, color_of }
import ./minotaur
import ./spotlight { Spotlight, brightness_if }

const spark_ticks: F32 = 9
const cross_ticks: F32 = F32(3 * ticks_per_second)

// Any more question marks than this in one cell would only make a blot.
const most_questions = 3

pub type Shape = spark | question | cross

pub data Mark { at: Vec2, radius: F32, color: Rgb, shape: Shape }

// Only the rumors that the spotlight lights have any sparks or question marks. The crosses of the
// others are shaded, and go underneath.
pub fn of_herd(world: World, part_tick: F32, spotlight: Spotlight = Spotlight {}) -> List<Mark> {
  var marks = List<Mark>(), questions_in = List.filled(cell_count, 0)
  var shaded = List<Mark>()
  for who, mind in world.labyrinth.minds {
    if cross(world, who, part_tick, spotlight) is some(mark) {
      is_lit = spotlight.lights(world.herd.bodies[who].turned_back?.about)
      if is_lit { marks.push(mark) } else { shaded.push(mark) }
    }

    if spark(world, who, part_tick, spotlight) is some(mark) { marks.push(mark) }
    if question(world, who, part_tick, spotlight) is some(mark) {
      questions_in[mind.at.index()] += 1
      if questions_in[mind.at.index()] <= most_questions { marks.push(mark) }
    }
  }

  shaded + marks
}

fn spark(world: World, who: Size, part_tick: F32, spotlight: Spotlight) -> Mark? {
  tip = try world.herd.bodies[who].tip
  flown = (F32(world.labyrinth.now - tip.at) + part_tick) / spark_ticks
  if flown >= 1 { return none }

  // If either has been carried off since, it would fly across the labyrinth.
  if [tip.teller, who].any(one => world.herd.bodies[one].carried_at is some(at) and at >= tip.at) {
    return none
  }

  news = try world.labyrinth.minds[who].story?.sighting
  if not spotlight.lights(news) { return none }
  below = figures.place_of(world, tip.teller, part_tick)
    .mix(figures.place_of(world, who, part_tick), flown)
  arc = sin(flown * pi)
  Mark {
    at: below - vec2(0, minotaur.height * 0.7 + arc * 0.25),
    radius: 0.12 + arc * 0.16,
    color: color_of(news.dye),
    shape: :spark,
  }
}

// It pops up when he stops, and shrinks away just before he moves on.
fn question(world: World, who: Size, part_tick: F32, spotlight: Spotlight) -> Mark? {
  body = world.herd.bodies[who]
  :sulking(about, _) = body.activity else return none
  if not spotlight.lights(about) { return none }
  since = F32(world.labyrinth.now - body.started) + part_tick
  until = F32(body.ends - world.labyrinth.now) - part_tick
  Mark {
    at: figures.place_of(world, who, part_tick)
      - vec2(0, minotaur.height + 0.22 + sin(since * 0.25) * 0.02),
    radius: 0.24 * saturate(min(since + 1, until) / 4),
    color: color_of(about.dye),
    shape: :question,
  }
}

// It's largest at first, which shows where a warning has got to, and shrinks away at the end.
fn cross(world: World, who: Size, part_tick: F32, spotlight: Spotlight) -> Mark? {
  turned_back = try world.herd.bodies[who].turned_back
  since = F32(world.labyrinth.now - turned_back.at) + part_tick
  if since >= cross_ticks { return none }
  Mark {
    at: figures.place_of(world, who, part_tick) - vec2(0, minotaur.height + 0.18),
    radius: (0.24 + 0.14 * smoothstep(12, 0, since)) * saturate((cross_ticks - since) / 6),
    color: color_of(turned_back.about.dye) * brightness_if(spotlight.lights(turned_back.about)),
    shape: :cross,
  }
}

pub Mark is Drawn {
  fn quad(self) -> Quad { Quad.square(@at, @radius) }

  fn color_at(self, place: Vec2, view: Lens) -> Rgba {
    radius = max(@radius, 0.001)
    at = (place - @at) / radius
    if @shape == :spark {
      // With no alpha, it adds its light to what's behind it.
      nearness = smoothstep(1, 0, at.length())
      return (@color * (nearness.powi(2) * 0.9) + white * nearness.powi(12)).with_alpha(0)
    }

    var sketch = Sketch { pixel: view.pixel / radius }
    if @shape == :cross {
      arms = capsule(at.abs(), Vec2.zero(), vec2(0.5, 0.5), 0.2)
      sketch.outline(arms, 0.28)
      sketch.fill(arms, @color)
    } else {
      sketch.outline(question_mark(at), 0.16)
      sketch.fill(question_mark(at), @color.mix(white, 0.4))
    }

    sketch.color
  }
}

// Three quarters of a ring, with a stem and a dot under it.
fn question_mark(at: Vec2) -> F32 {
  curl = at - vec2(0, -0.36)
  ring = if curl.x < 0 and curl.y > 0 {
    (curl - vec2(-0.31, 0)).length()
  } else {
    (curl.length() - 0.31).abs()
  }

  stem = capsule(at, vec2(0, -0.05), vec2(0, 0.16), 0)
  min(min(ring, stem), (at - vec2(0, 0.62)).length() - 0.02) - 0.13
}
