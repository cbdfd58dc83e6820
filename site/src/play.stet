// The page's state, and the loop that runs the world and draws it.
import browser
import extra/gestures { Motion }
import gpu
import graphics
import ./life/rumors { Rumor, tally }
import ./life/world { World }
import ./rules/clock { ticks_per_second }
import ./scene/scene { Scene, Shot }
import ./viewport { Viewport }

// A hidden tab gets no frames, and the world waits for it.
const longest_frame_seconds = 0.25
const ticks_between_tallies = 5

var screen: HTMLCanvasElement? = none
pub var has_gpu: Bool? = none

// The world is kept on the CPU, so it survives the loss of the GPU.
var world = World.new(1)
var rumors: List<Rumor> = []
pub var viewport = Viewport.new()

// How far the clock has got toward the next tick, from 0.0 to 1.0.
var part_tick = 0.0

pub fn draw_on(canvas: HTMLCanvasElement) { @screen = canvas }

pub fn move_view(motion: Motion) { @viewport.follow(motion) }

pub fn zoom_by(scale: F64) { @viewport.zoom_by(scale) }

// A browser may take its GPU away, as after a long sleep, and then have none for a while.
task find_gpu {
  loop {
    @has_gpu = await gpu.start()
    if @has_gpu == true {
      await gpu.lost()
      @has_gpu = none
    }

    await sleep(2s)
  }
}

task run_frames {
  run while @has_gpu == true and @screen is some(canvas)

  var scene = Scene.of(@world)
  var last_frame = await Window.next_frame()
  loop {
    now = await Window.next_frame()
    seconds = min((now - last_frame) / 1000.0, longest_frame_seconds)
    last_frame = now
    graphics.resize_to_display(canvas)
    @viewport.resize(F64(canvas.client_width), F64(canvas.client_height))
    advance(seconds)
    scene.follow(@world, seconds)
    scene.draw(canvas, @world, Shot {
      camera: @viewport.camera(),
      part_tick: F32(@part_tick),
      rumors: @rumors,
    })
  }
}

fn advance(seconds: F64) {
  @part_tick += seconds * F64(ticks_per_second)
  while @part_tick >= 1.0 {
    @world.step()
    @part_tick -= 1.0
    if @world.labyrinth.now % ticks_between_tallies == 0 { @rumors = tally(@world.labyrinth) }
  }
}
