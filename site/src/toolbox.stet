// The buttons that choose a tool, and a line on how to use it.
import icons { Icon }
import ./hand/hand { Tool }
import ./play

table title_of(tool: Tool) -> Str {
  :hay   => "Hay"
  :walls => "Walls"
  :ask   => "Ask"
  :signs => "Signs"
}

table advice_for(tool: Tool) -> Str {
  :hay   => "Drag a haystack somewhere else, or tap the floor to add one. Nobody will be told."
  :walls => "Tap a wall to open it, or a gap to close it. Drag to tunnel or to build."
  :ask   => "Tap a minotaur to ask him the way and see it drawn, or a signpost to read it."
  :signs => "Tap a cell to plant a signpost for bad news, or tap one to pull it up."
}

const about_to_carry_advice =
  "Tap a cell to set him down there. Escape, or a tap on the sea, calls it off."

fn icon_of(tool: Tool) -> icons.Drawing {
  match tool {
    :hay => icons.wheat
    :walls => icons.brick_wall
    :ask => icons.message_circle
    :signs => icons.signpost
  }
}

pub view Toolbox() {
  live chosen = play.hand.tool
  live is_about_to_carry = play.hand.is_about_to_carry()

  <section class="toolbox">
    <div class="segmented" role="group" aria-label="Tool">
      for tool in Tool.all {
        <button aria-pressed={tool == @chosen} on.click={play.choose(tool)}>
          <Icon name={icon_of(tool)}/>{title_of(tool)}
        </button>
      }
    </div>
    <p class="advice">
      if @is_about_to_carry { {about_to_carry_advice} } else { {advice_for(@chosen)} }
    </p>
  </section>
}
