// What a minotaur says when he's asked the way, and how much of it is true.
import ../rules/grid { Cell, Heading }
import ../rules/clock { Tick }
import ../rules/labyrinth { Labyrinth }
import ../rules/signpost { Notice }
import ../rules/story { Story, ends_at_sighting, walked }
import ../rules/topic { Topic }
import ./body { Activity }
import ./names
import ./world { World }

// A straight run between two turns.
pub data Leg { heading: Heading, steps: Int }

pub type Verdict = sound | hay_gone | walled_off

pub data Directions {
  topic: Topic,
  legs: List<Leg>,
  seen_at: Tick,
  retellings: Int,
  verdict: Verdict,
}

pub data Interview {
  name: Text,
  activity: Activity,
  directions: Directions?,
  warning: Notice?,
  now: Tick,
}

pub fn ask(world: World, who: Size) -> Interview {
  require who < world.labyrinth.minds.size
  spec asked = world.labyrinth.minds[who]

  // He tells the player what he'd tell anyone, so the sighting is no newer for being asked about.
  claim result.now == world.labyrinth.now and result.activity == world.herd.bodies[who].activity
  claim (result.directions is none) == (asked.story is none)
  claim if result.directions is some(told) and asked.story is some(own) {
    told.seen_at == own.sighting.seen_at
      and told.topic.place == own.sighting.place
      and told.topic.dye == own.sighting.dye
      and world.labyrinth.listed_topics().has(told.topic)
      and told.retellings == own.retellings
  }

  // His warning is no newer either, and is given exactly while its rumor is listed.
  claim result.warning
    == (if asked.warning is some(held) and world.labyrinth.listed_topics().has(held.topic) {
      asked.warning
    } else {
      none
    })

  // He's only called right if his directions would get him to hay now, and then he always is.
  claim if result.directions is some(told) and asked.story is some(own) {
    (told.verdict == :sound)
      == (walked(own.route, asked.at, world.labyrinth.maze) is some(end)
        and world.labyrinth.hay.has_stack_at(end))
  }

  mind = world.labyrinth.minds[who]
  proof if mind.story is some(own) {
    ends_at_sighting(own.route, mind.at, own.sighting, world.labyrinth.maze)
  }

  directions = mind.story.map(story => Directions {
    topic: world.labyrinth.topic_of(who) else panic("every story has a topic"),
    legs: legs_of(story),
    seen_at: story.sighting.seen_at,
    retellings: story.retellings,
    verdict: judge(story, mind.at, world.labyrinth),
  })

  Interview {
    name: names.name_of(who),
    activity: world.herd.bodies[who].activity,
    directions,
    warning: world.labyrinth.warning_of(who),
    now: world.labyrinth.now,
  }
}

fn legs_of(story: Story) -> List<Leg> {
  var legs = List<Leg>()
  for heading in story.route.reversed() {
    if legs.last()?.heading != heading { legs.push(Leg { heading, steps: 0 }) }
    legs[legs.size - 1].steps += 1
  }

  legs
}

fn judge(story: Story, from: Cell, labyrinth: Labyrinth) -> Verdict {
  claim result
    == (if not labyrinth.hay.has_stack_at(story.sighting.place) {
      Verdict.hay_gone
    } else if walked(story.route, from, labyrinth.maze) is none {
      Verdict.walled_off
    } else {
      Verdict.sound
    })

  if not labyrinth.hay.has_stack_at(story.sighting.place) { return :hay_gone }
  var cell = from
  for taken, heading in story.route.reversed() {
    invariant walked(story.route[..story.route.size - taken], cell, labyrinth.maze)
      == walked(story.route, from, labyrinth.maze)

    cell = labyrinth.maze.step(cell, heading) else return :walled_off
  }

  :sound
}
