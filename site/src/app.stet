// The page: the labyrinth on a canvas.
import browser
import ./play

view Page() {
  <main>
    <div class="stage">
      <canvas
        role="img"
        aria-label="A labyrinth full of minotaurs, each dressed in the color of the rumor that he believes."
        on.mount={play.draw_on(element)}
      ></canvas>
      if play.has_gpu == false { <p class="notice">"This page needs WebGPU."</p> }
    </div>
  </main>
}
