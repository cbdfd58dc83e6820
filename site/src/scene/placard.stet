// The picture of a signpost: a slate in a white frame, with a crossed-out pennant for each notice.
import shading { Quad, Rgb, Rgba, Vec2, rgb, smoothstep, vec2 }
import ../rules/grid { Cell }
import ../rules/hay { Hay }
import ../rules/labyrinth { Labyrinth }
import ../rules/signpost { Signpost }
import ./lens { Drawn, Lens, Sketch, box, capsule, color_of, middle_of }
import ./spotlight { Spotlight, brightness_if }

const chalk = rgb(0.95, 0.95, 0.92)
const slate = rgb(0.008, 0.012, 0.014)

// Half the slate's width and height. It's drawn in cells, unless it has been enlarged.
const half_slate: Vec2 = vec2(0.62, 0.5)
const frame_width: F32 = 0.09

// It's enlarged once a cell takes fewer of the page's pixels than this.
const least_cell_pixels: F32 = 22

// `side` is -1.0 if the slate hangs to the west of its post, 1.0 to the east, and 0.0 if it's on
// top.
pub data Placard { middle: Vec2, scale: F32, side: F32 }

// `middle` is that of its part of the slate, and `size` is half of that part's height.
pub data Pennant { middle: Vec2, size: F32, color: Rgb, brightness: F32 }

// If it shares its cell with hay, its slate hangs to one side, so that both can be seen. That's the
// side away from the hay's pennant, unless it would be out at sea.
pub fn Placard.of(post: Signpost, hay: Hay, cell_pixels: F32) -> Placard {
  scale = max(least_cell_pixels / cell_pixels, 1)
  side: F32 = if not hay.has_stack_at(post.place) { 0 } else if post.place.x < 3 { 1 } else { -1 }
  Placard { middle: middle_of(post.place) + vec2(side * (0.71 * scale + 0.25), -0.25), scale, side }
}

// The cell of the signpost whose slate is at a place, counting its frame as if that had square
// corners. They're drawn in the order that they were planted, so the last is uppermost.
pub fn slate_at(place: Vec2, labyrinth: Labyrinth, cell_pixels: F32) -> Cell? {
  labyrinth.signposts.last_where(post => {
    drawn = Placard.of(post, labyrinth.hay, cell_pixels)
    box((place - drawn.middle) / drawn.scale, half_slate + frame_width, 0) <= 0
  })?.place
}

// A lone notice fills the slate. More go two to a row, newest first.
pub fn Placard.pennants(self, post: Signpost, spotlight: Spotlight) -> List<Pennant> {
  count = post.notices.size
  (across, down) = (min(count, 2), count.ceil_div(2))
  List.filled_by(count, k => {
    spot = vec2(F32(k % 2 * 2 + 1) / F32(across), F32(k / 2 * 2 + 1) / F32(down)) - 1
    Pennant {
      middle: @middle + spot * half_slate * @scale,
      size: half_slate.y / F32(across) * @scale,
      color: color_of(post.notices[k].topic.dye),
      brightness: brightness_if(spotlight.lights_rumor(post.notices[k].topic)),
    }
  })
}

pub Placard is Drawn {
  fn quad(self) -> Quad { Quad.square(@middle, 1.15 * @scale) }

  fn color_at(self, place: Vec2, view: Lens) -> Rgba {
    at = (place - @middle) / @scale
    frame = box(at, half_slate + frame_width, 0.12)
    whole = min(frame, box(at - vec2(@side * -0.63, 0.62), vec2(0.08, 0.26), 0.03))
    var sketch = Sketch { pixel: view.pixel / @scale }

    // The shadow clears a space for it in a crowd.
    sketch.fill(-1, shading.black, smoothstep(0.24, 0.03, whole) * 0.85)
    sketch.fill(whole, chalk)
    sketch.fill(frame + frame_width, slate)
    sketch.color
  }
}

pub Pennant is Drawn {
  fn quad(self) -> Quad { Quad.square(@middle, @size * 1.24) }

  fn color_at(self, place: Vec2, view: Lens) -> Rgba {
    at = (place - @middle) / @size
    cloth = max((at.y + 0.12).abs() - (1.1 - at.x) * 0.36, -0.9 - at.x)
    pole = capsule(at, vec2(-0.9, -0.8), vec2(-0.9, 0.85), 0.08)
    slash = capsule(at, vec2(-0.35, 0.75), vec2(0.7, -0.75), 0.08)
    var sketch = Sketch { pixel: view.pixel / @size }
    sketch.fill(min(cloth, pole), @color)
    sketch.outline(slash, 0.07)
    sketch.fill(slash, chalk)
    (sketch.color.rgb() * @brightness).with_alpha(sketch.color.a)
  }
}
