// Gathers what the scene needs, besides the world itself, to draw one frame.
import ./camera
import ./hand/hand { Hand }
import ./hand/hints
import ./life/bulletin { Bulletin }
import ./life/world { World }
import ./pace
import ./scene/phantom
import ./scene/scene { Shot }
import ./scene/slate
import ./scene/spotlight { Spotlight }

pub fn of(world: World, hand: Hand, bulletin: Bulletin, spotlight: Spotlight) -> Shot {
  (part_tick, cell_pixels) = (F32(pace.part_tick), F32(camera.viewport.cell_pixels()))
  Shot {
    camera: camera.viewport.camera(),
    part_tick,
    spotlight,
    phantoms: phantom.of_rumors(
      bulletin.rumors.filter(rumor => spotlight.lights_hay_at(rumor.topic.place))
    ),
    haystacks: hints.haystacks(hand, world, spotlight),
    slates: slate.hang(bulletin.signposts, world.labyrinth.hay, cell_pixels),
    strokes: hints.strokes(hand, world, part_tick, cell_pixels),
  }
}
