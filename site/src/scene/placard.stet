// The picture of a signpost: a slate in a white frame, with a crossed-out pennant for each notice.
import shading { Quad, Rgb, Rgba, Vec2, rgb, smoothstep, vec2 }
import ../rules/grid { Cell, columns }
import ../rules/hay { Hay }
import ../rules/labyrinth { Labyrinth }
import ../rules/signpost { Signpost }
import ./lens { Drawn, Lens, Sketch, box, capsule, color_of, middle_of }
import ./spotlight { Spotlight, brightness_if }

const chalk = rgb(0.95, 0.95, 0.92)
const slate = rgb(0.008, 0.012, 0.014)

// Half the slate's width and height. It's drawn in cells, unless it has been enlarged.
const half_slate: Vec2 = vec2(0.62, 0.5)
const frame_width: F32 = 0.09
const half_frame: Vec2 = half_slate + frame_width

// How far the post goes below the slate's middle.
const post_foot: F32 = 0.88

// It's enlarged once a cell takes fewer of the page's pixels than this.
const least_cell_pixels: F32 = 22

// A third of every slate has to show, and the dark line round the ones above it takes a little.
const least_share: F32 = 0.4

// Where a slate hangs, from its post.
pub table Side | dx: F32 {
  west         | -1
  top          | 0
  east         | 1
}

pub data Placard { middle: Vec2, scale: F32, side: Side }

// The post and the shadow of a slate. They're drawn under all the slates, so that they hide none.
pub data Stand { placard: Placard }

// `middle` is that of its part of the slate, and `size` is half of that part's height.
pub data Pennant { middle: Vec2, size: F32, color: Rgb, brightness: F32 }

// ## Hanging

// Gives each signpost's slate. They're drawn in this order, so the last to be planted is uppermost.
pub fn hang(posts: [Signpost], hay: Hay, cell_pixels: F32) -> List<Placard> {
  scale = max(least_cell_pixels / cell_pixels, 1)
  sides = choose_sides(posts.map(post => post.place), hay)
  List.filled_by(posts.size, k => Placard.of(posts[k].place, sides[k], scale))
}

fn Placard.of(place: Cell, side: Side, scale: F32 = 1) -> Placard {
  Placard { middle: middle_of(place) + vec2(side.dx * (0.71 * scale + 0.25), -0.25), scale, side }
}

// The ways that a slate may hang, best first. If it shares its cell with hay, it hangs to one side,
// so that both can be seen. That's the side away from the hay's pennant, unless it would be out at
// sea.
fn sides_at(place: Cell, hay: Hay) -> List<Side> {
  if not hay.has_stack_at(place) { return [:top] }
  if place.x < 3 { return [:east, :top] }
  if place.x >= columns - 3 { [:west, :top] } else { [:west, :east, :top] }
}

// Each slate hangs its best way, unless that leaves too little of one showing. Then the later ones
// give way first. This goes by their size from close up, so that they don't hop as the view zooms.
fn choose_sides(places: [Cell], hay: Hay) -> List<Side> {
  usual = places.map(place => Placard.of(place, sides_at(place, hay)[0]))
  var choices: List<List<Side>> = [[]]
  for k, place in places {
    var sides = sides_at(place, hay)

    // A slate that overlaps no other stays put. It's counted here itself.
    if usual.count(other => other.share_over(usual[k]) > 0) == 1 { sides.truncate(1) }
    choices = choices.flat_map(chosen => sides.map(side => chosen + [side]))
  }

  choices.min_by(sides => shortfall(places, sides)) else panic("each slate has a way to hang")
}

// How much more would have to show, of the slate that's most covered.
fn shortfall(places: [Cell], sides: [Side]) -> F32 {
  slates = List.filled_by(places.size, k => Placard.of(places[k], sides[k]))
  var most: F32 = 0
  for k, lower in slates {
    covered = slates[k + 1..].sum(upper => upper.share_over(lower))
    most = max(most, least_share - (1 - covered))
  }

  most
}

// How much of another slate of its size this one covers, from 0.0 to 1.0.
fn Placard.share_over(self, other: Placard) -> F32 {
  apart = (@middle - other.middle).abs() / (half_frame * 2 * @scale)
  max(1 - apart.x, 0) * max(1 - apart.y, 0)
}

// The cell of the signpost whose slate is uppermost at a place.
pub fn slate_at(place: Vec2, labyrinth: Labyrinth, cell_pixels: F32) -> Cell? {
  slates = hang(labyrinth.signposts, labyrinth.hay, cell_pixels)
  labyrinth.signposts[try slates.find_last_where(drawn => drawn.distance_to(place) <= 0)].place
}

// The distance to what a slate both hides and takes taps on, which is its frame with square
// corners.
fn Placard.distance_to(self, place: Vec2) -> F32 { box(place - @middle, half_frame * @scale, 0) }

// The top left and bottom right of a whole signpost: its slate, its post and its cell.
pub fn Placard.corners(self, place: Cell) -> (Vec2, Vec2) {
  foot = @middle + vec2(half_frame.x, post_foot) * @scale
  ((@middle - half_frame * @scale).min(middle_of(place) - 0.5), foot.max(middle_of(place) + 0.5))
}

// ## Drawing

// A lone notice fills the slate. More go two to a row, newest first.
pub fn Placard.pennants(self, post: Signpost, spotlight: Spotlight) -> List<Pennant> {
  count = post.notices.size
  (across, down) = (min(count, 2), count.ceil_div(2))
  List.filled_by(count, k => {
    spot = vec2(F32(k % 2 * 2 + 1) / F32(across), F32(k / 2 * 2 + 1) / F32(down)) - 1
    Pennant {
      middle: @middle + spot * half_slate * @scale,
      size: half_slate.y / F32(across) * @scale,
      color: color_of(post.notices[k].topic.dye),
      brightness: brightness_if(spotlight.lights_rumor(post.notices[k].topic)),
    }
  })
}

// The distances from a place to the frame and to the post, as if it hadn't been enlarged.
fn Placard.outlines(self, place: Vec2) -> (F32, F32) {
  at = (place - @middle) / @scale
  (
    box(at, half_frame, 0.12),
    box(at - vec2(@side.dx * -0.63, post_foot - 0.26), vec2(0.08, 0.26), 0.03),
  )
}

pub Stand is Drawn {
  fn quad(self) -> Quad { @placard.quad() }

  fn color_at(self, place: Vec2, view: Lens) -> Rgba {
    (frame, post) = @placard.outlines(place)
    var sketch = Sketch { pixel: view.pixel / @placard.scale }

    // The shadow clears a space for it in a crowd.
    sketch.fill(-1, shading.black, smoothstep(0.24, 0.03, min(frame, post)) * 0.85)
    sketch.fill(post, chalk)
    sketch.color
  }
}

pub Placard is Drawn {
  fn quad(self) -> Quad { Quad.square(@middle, 1.15 * @scale) }

  fn color_at(self, place: Vec2, view: Lens) -> Rgba {
    (frame, post) = @outlines(place)
    var sketch = Sketch { pixel: view.pixel / @scale }

    // Nothing may show through where it takes a tap, even at its corners or its very edge. That
    // hides the top of its own post, which is drawn again.
    backing = @distance_to(place) / @scale - sketch.pixel / 2
    sketch.fill(backing, shading.black)
    sketch.fill(min(frame, max(post, backing - sketch.pixel)), chalk)
    sketch.fill(frame + frame_width, slate)
    sketch.color
  }
}

pub Pennant is Drawn {
  fn quad(self) -> Quad { Quad.square(@middle, @size * 1.24) }

  fn color_at(self, place: Vec2, view: Lens) -> Rgba {
    at = (place - @middle) / @size
    cloth = max((at.y + 0.12).abs() - (1.1 - at.x) * 0.36, -0.9 - at.x)
    pole = capsule(at, vec2(-0.9, -0.8), vec2(-0.9, 0.85), 0.08)
    slash = capsule(at, vec2(-0.35, 0.75), vec2(0.7, -0.75), 0.08)
    var sketch = Sketch { pixel: view.pixel / @size }
    sketch.fill(min(cloth, pole), @color)
    sketch.outline(slash, 0.07)
    sketch.fill(slash, chalk)
    (sketch.color.rgb() * @brightness).with_alpha(sketch.color.a)
  }
}
