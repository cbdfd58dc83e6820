// Draws the world. The only state here is what eases from one frame to the next.
import browser
import graphics { Frame }
import shading { Camera2d, black }
import ../life/world { World }
import ./ground
import ./lens { Lens }
import ./walls { Walls }

pub type Scene { walls: Walls, time: F64 = 0.0 }

pub fn Scene.of(world: World) -> Scene { Scene { walls: Walls.of(world.labyrinth.maze) } }

// Catches up with the world. This goes by the time on the screen, so it works during a pause too.
pub fn Scene.follow(edit self, world: World, seconds: F64) {
  @time += seconds
  @walls.follow(world.labyrinth.maze, F32(seconds))
}

pub fn Scene.draw(self, canvas: HTMLCanvasElement, camera: Camera2d) {
  frame = Frame.new(canvas)
  view = Lens { camera, pixel: camera.size.y / F32(frame.height), time: F32(@time) }
  pillars = @walls.upload()
  frame.render_to_screen(black, (edit pass) => {
    pass.camera = camera
    pass.fill(pixel => {
      at = pixel.position_2d()
      walls.paint(ground.color_at(at, black, view), black, pillars, at, view)
    })
  })
}
