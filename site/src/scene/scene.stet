// Draws the world. The only state here is what eases from one frame to the next.
import browser
import gpu
import graphics { Frame }
import shading { Camera2d, black }
import ../life/world { World }
import ./figures
import ./glow { Glow, Lighting }
import ./ground
import ./haystack { Haystack }
import ./lens { Lens }
import ./walls { Walls }

pub type Scene { walls: Walls, glow: Glow, time: F64 = 0.0 }

pub fn Scene.of(world: World) -> Scene {
  Scene { walls: Walls.of(world.labyrinth.maze), glow: Glow.new() }
}

// Catches up with the world. This goes by the time on the screen, so it works during a pause too.
pub fn Scene.follow(edit self, world: World, seconds: F64) {
  @time += seconds
  @walls.follow(world.labyrinth.maze, F32(seconds))
  @glow.follow(world, F32(seconds))
}

pub fn Scene.draw(self, world: World, part_tick: F32, canvas: HTMLCanvasElement, camera: Camera2d) {
  frame = Frame.new(canvas)
  view = Lens { camera, pixel: camera.size.y / F32(frame.height), time: F32(@time) }
  (pillars, patches) = (@walls.upload(), @glow.upload())
  frame.render_to_screen(black, (edit pass) => {
    pass.camera = camera
    pass.fill(pixel => {
      at = pixel.position_2d()
      is_inside = ground.distance_to_shore(at) < 0
      light = if is_inside { glow.lighting_at(patches, at, view) } else { Lighting {} }
      walls.paint(
        ground.color_at(at, light.wash, view) + light.thread,
        light.wash,
        pillars,
        at,
        view,
      )
    })

    pass.draw_quads(
      gpu.Buffer.of(figures.of_herd(world, part_tick)),
      :premultiplied,
      figure => figure.quad(),
      (pixel, figure) => figure.color_at(pixel.position_2d(), view),
    )
    pass.draw_quads(
      gpu.Buffer.of(world.labyrinth.hay.stacks.map(stack => Haystack.of(stack))),
      :premultiplied,
      stack => stack.quad(),
      (pixel, stack) => stack.color_at(pixel.position_2d(), view),
    )
  })
}
