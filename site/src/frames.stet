// Finds the GPU, and at each frame moves the world on and draws it.
import browser
import gpu
import graphics
import ./camera
import ./play

// A hidden tab gets no frames, and the world waits for it.
const longest_frame_seconds = 0.25

var screen: HTMLCanvasElement? = none
pub var has_gpu: Bool? = none

pub fn draw_on(canvas: HTMLCanvasElement) { @screen = canvas }

// A browser may take its GPU away, as after a long sleep, and then have none for a while.
task find_gpu {
  loop {
    @has_gpu = await gpu.start()
    if @has_gpu == true {
      await gpu.lost()
      @has_gpu = none
    }

    await sleep(2s)
  }
}

// This is done once for each labyrinth, and not again when the GPU comes back.
task set_first_view {
  run while @screen is some(canvas)
  restart on play.seed

  await until @has_gpu == true
  _ = await Window.next_frame()
  fit_to(canvas)
  camera.set_first_view()
}

task run_frames {
  run while @has_gpu == true and @screen is some(canvas)
  restart on play.seed

  var last_frame = await Window.next_frame()
  loop {
    now = await Window.next_frame()
    fit_to(canvas)
    play.advance(min((now - last_frame) / 1000.0, longest_frame_seconds))
    play.draw(canvas)
    last_frame = now
  }
}

fn fit_to(canvas: HTMLCanvasElement) {
  graphics.resize_to_display(canvas)
  camera.resize(F64(canvas.client_width), F64(canvas.client_height))
}
