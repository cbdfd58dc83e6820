// Floats an answer or a prompt over the page. This measures the page and whoever is asked, and
// berth.stet decides where there's room.
import browser
import page
import ./berth { Berth, Box, Layout, margin, zoom_buttons_height }
import ./hand/hand { Asked }
import ./hand/hints
import ./life/world { World }
import ./play
import ./scene/figures
import ./scene/lens { middle_of }
import ./scene/slate
import ./viewport { Viewport }

// Where whoever is asked is drawn on the picture.
var speaker: Box? = none
var usual = Berth.high

// `across` and `down` place his middle, as `berth.usual_after` takes it.
pub data Speaker { box: Box, across: F64, down: F32 }

// This is called whenever he or the view may have moved.
pub fn keep_clear_of(found: Speaker) {
  (@speaker, @usual) = (found.box, berth.usual_after(@usual, found.across, found.down))
}

// This changes no var, or it would be given a copy of the world at every frame.
pub fn find_speaker(asked: Asked, world: World, part_tick: F32, view: Viewport) -> Speaker? {
  (middle, (top_left, bottom_right)) = match asked {
    :nobody => return none
    :minotaur(who) | :to_carry(who) => {
      chest = figures.chest_of(world, who, part_tick)
      (chest, (chest - hints.asked_radius, chest + hints.asked_radius))
    }
    :signpost(cell) => {
      slates = slate.hang(world.labyrinth.signposts, world.labyrinth.hay, F32(view.cell_pixels()))
      its_own = try slates.first_where(hung => hung.post.place == cell)
      (middle_of(cell), its_own.corners())
    }
  }

  share = view.share_at(middle)
  Speaker {
    box: view.box_of(top_left, bottom_right),
    across: F64(share.x) * view.width,
    down: share.y,
  }
}

// An answer, in whichever berth suits it. It scrolls if it's taller than the room there.
pub view Floating(label: Str, children: view()) {
  var current: Berth? = none
  var room: Box? = none

  // The window and the panel can move too, so this looks at every frame.
  task keep_clear {
    restart on @speaker, play.answer

    loop {
      await next_draw()
      if measure() is some(layout) {
        chosen = layout.choose(@usual, @current)
        (@current, @room) = (chosen, layout.room(chosen))
      }

      _ = await Window.next_frame()
    }
  }

  <div
    class="room"
    class.standing={@current?.is_standing() == true}
    style.--margin="{margin}px"
    style.left="{@room?.left else 0}px"
    style.top="{@room?.top else 0}px"
    style.height="{@room?.height() else 0}px"
  >
    <section class="answer" aria-label={label}>children()</section>
  </div>
}

// A prompt lets taps through, so it needs no room of its own, and always has the usual berth.
pub view FloatingPrompt(children: view()) {
  <div
    class="prompt"
    class.low={@usual == :low}
    style.--margin="{margin}px"
    style.--zoom-buttons-height="{zoom_buttons_height}px"
    role="status"
  >
    children()
  </div>
}

// The picture is always at the top of the window, so `speaker` only has to be moved across.
fn measure() -> Layout? {
  (picture, drawn) = (try box_of("canvas"), try @speaker)
  card = try document.query_selector(".answer")
  Layout {
    window: try box_of("main"),
    picture,
    transport: try box_of(".transport"),
    speaker: Box { ..drawn, left: drawn.left + picture.left, right: drawn.right + picture.left },
    width: card.get_bounding_client_rect().width.ceil().to_int_clamped(),
    height: card.scroll_height,
  }
}

fn box_of(selector: Str) -> Box? {
  rect = try page.rect(selector)
  Box.around(rect.x, rect.y, rect.x + rect.width, rect.y + rect.height)
}
