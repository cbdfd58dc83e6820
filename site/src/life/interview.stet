// What a minotaur says when he's asked the way, and how much of it is true.
import ../rules/dye { Dye }
import ../rules/grid { Cell, Heading }
import ../rules/clock { Tick }
import ../rules/labyrinth { Labyrinth }
import ../rules/story { Story }
import ./body { Activity }
import ./names
import ./world { World }

// A straight run between two turns.
pub data Leg { heading: Heading, steps: Int }

pub type Verdict = sound | hay_gone | walled_off

pub data Directions { dye: Dye, legs: List<Leg>, seen_at: Tick, retellings: Int, verdict: Verdict }

pub data Interview { name: Text, activity: Activity, directions: Directions?, now: Tick }

pub fn ask(world: World, who: Size) -> Interview {
  mind = world.labyrinth.minds[who]
  directions = mind.story.map(story => Directions {
    dye: story.sighting.dye,
    legs: legs_of(story),
    seen_at: story.sighting.seen_at,
    retellings: story.retellings,
    verdict: judge(story, mind.at, world.labyrinth),
  })

  Interview {
    name: names.name_of(who),
    activity: world.herd.bodies[who].activity,
    directions,
    now: world.labyrinth.now,
  }
}

fn legs_of(story: Story) -> List<Leg> {
  var legs = List<Leg>()
  for heading in story.route.reversed() {
    if legs.last()?.heading != heading { legs.push(Leg { heading, steps: 0 }) }
    legs[legs.size - 1].steps += 1
  }

  legs
}

fn judge(story: Story, from: Cell, labyrinth: Labyrinth) -> Verdict {
  if not labyrinth.hay.has_stack_at(story.sighting.place) { return :hay_gone }
  var cell = from
  for heading in story.route.reversed() {
    cell = labyrinth.maze.step(cell, heading) else return :walled_off
  }

  :sound
}
