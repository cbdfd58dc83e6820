// Draws the world, from the ground up. The only state here is what eases from one frame to the
// next.
import browser
import gpu
import graphics { Frame, RenderPass }
import shading { Camera2d, black }
import ../life/world { World }
import ./figures
import ./glow { Glow, Lighting }
import ./ground
import ./haystack { Haystack }
import ./lens { Lens }
import ./marks
import ./phantom { Phantom }
import ./slate { Slate }
import ./slate_picture { Face, Stand, pennants_on }
import ./spotlight { Spotlight }
import ./stroke { Stroke }
import ./walls { Walls }

// `part_tick` is how far the world's clock has got toward its next tick, from 0.0 to 1.0.
pub data Shot {
  camera: Camera2d,
  part_tick: F32,
  spotlight: Spotlight,
  phantoms: List<Phantom>,
  haystacks: List<Haystack>,
  slates: List<Slate>,
  strokes: List<Stroke>,
}

pub type Scene { walls: Walls, glow: Glow, time: F64 = 0.0 }

pub fn Scene.of(world: World) -> Scene {
  Scene { walls: Walls.of(world.labyrinth.maze), glow: Glow.new() }
}

// Catches up with the world. The glow keeps the world's time, and stands still during a pause. The
// walls keep the screen's, so that they can be changed during one.
pub fn Scene.follow(edit self, world: World, seconds: F64, world_seconds: F64) {
  // An F32 would make the animations jerky after some hours, so their clock starts again each hour.
  @time = (@time + seconds) % 3600.0
  @walls.follow(world.labyrinth.maze, F32(seconds))
  @glow.follow(world, F32(world_seconds))
}

pub fn Scene.draw(self, canvas: HTMLCanvasElement, world: World, shot: Shot) {
  frame = Frame.new(canvas)
  view = Lens { pixel: shot.camera.size.y / F32(frame.height), time: F32(@time) }
  frame.render_to_screen(black, (edit pass) => {
    pass.camera = shot.camera
    @draw_maze(edit pass, shot.spotlight, view)
    draw_all(edit pass, figures.of_herd(world, shot.part_tick, shot.spotlight), view)
    draw_all(edit pass, shot.phantoms, view)
    draw_all(edit pass, shot.strokes, view)
    draw_all(edit pass, shot.haystacks, view)
    draw_all(edit pass, marks.of_herd(world, shot.part_tick, shot.spotlight), view)
    draw_all(edit pass, shot.slates.map(slate => Stand { hanging: slate.hanging }), view)

    // Each slate has to cover the pennants of the ones before it.
    for slate in shot.slates {
      draw_all(edit pass, [Face { hanging: slate.hanging }], view)
      draw_all(edit pass, pennants_on(slate, shot.spotlight), view)
    }
  })
}

fn Scene.draw_maze(self, edit pass: RenderPass, spotlight: Spotlight, view: Lens) {
  (pillars, patches) = (@walls.upload(), @glow.upload(spotlight))
  pass.fill(pixel => {
    at = pixel.position_2d()
    is_inside = ground.distance_to_shore(at) < 0
    light = if is_inside { glow.lighting_at(patches, at, view) } else { Lighting {} }
    floor = ground.color_at(at, light.wash, view) + light.thread
    walls.paint(floor, light.wash, pillars, at, view)
  })
}

fn draw_all<T: lens.Drawn + Plain>(edit pass: RenderPass, things: [T], view: Lens) {
  pass.draw_quads(
    gpu.Buffer.of(things),
    :premultiplied,
    thing => thing.quad(),
    (pixel, thing) => thing.color_at(pixel.position_2d(), view),
  )
}
