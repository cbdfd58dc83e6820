// Where each signpost's slate hangs, and which one a tap is on. slate_picture.stet draws them.
import shading { Vec2, vec2 }
import ../rules/grid { Cell, columns }
import ../rules/hay { Hay }
import ../rules/labyrinth { Labyrinth }
import ../rules/signpost { Signpost }
import ./lens { box, middle_of }

// Half the slate's width and height. It's drawn in cells, unless it has been enlarged.
pub const half_slate: Vec2 = vec2(0.62, 0.5)
pub const frame_width: F32 = 0.09
pub const half_frame: Vec2 = half_slate + frame_width

// How far the post goes below the slate's middle.
pub const post_foot: F32 = 0.88

// A slate's middle is this far above its cell's, and one that hangs aside keeps this far from it.
const rise: F32 = 0.25
const clearance: F32 = 0.25

// It's enlarged once a cell takes fewer of the page's pixels than this.
const least_cell_pixels: F32 = 22

// A third of every slate has to show, and the dark line round the ones above it takes a little.
const least_share: F32 = 0.4

// Where a slate hangs, from its post.
pub table Side | dx: F32 {
  west         | -1
  top          | 0
  east         | 1
}

// This is all that a shader needs to know of a slate.
pub data Hanging { middle: Vec2, scale: F32, side: Side }

pub data Slate { post: Signpost, hanging: Hanging }

// ## Choosing sides

// Gives each signpost's slate. They're drawn in this order, so the last to be planted is uppermost.
pub fn hang(posts: [Signpost], hay: Hay, cell_pixels: F32) -> List<Slate> {
  scale = max(least_cell_pixels / cell_pixels, 1)
  sides = choose_sides(posts.map(post => post.place), hay)
  List.filled_by(posts.size, k => Slate {
    post: posts[k],
    hanging: Hanging.of(posts[k].place, sides[k], scale),
  })
}

fn Hanging.of(place: Cell, side: Side, scale: F32 = 1) -> Hanging {
  offset = vec2(side.dx * (half_frame.x * scale + clearance), -rise)
  Hanging { middle: middle_of(place) + offset, scale, side }
}

// The ways that a slate may hang, best first. If it shares its cell with hay, it hangs to one side,
// so that both can be seen. That's the side away from the hay's pennant, unless it would be out at
// sea.
fn sides_at(place: Cell, hay: Hay) -> List<Side> {
  if not hay.has_stack_at(place) { return [:top] }
  if place.x < 3 { return [:east, :top] }
  if place.x >= columns - 3 { [:west, :top] } else { [:west, :east, :top] }
}

// Each slate hangs its best way, unless that leaves too little of one showing. Then the later ones
// give way first. This goes by their size from close up, so that they don't hop as the view zooms.
fn choose_sides(places: [Cell], hay: Hay) -> List<Side> {
  usual = places.map(place => Hanging.of(place, sides_at(place, hay)[0]))
  var choices: List<List<Side>> = [[]]
  for k, place in places {
    var sides = sides_at(place, hay)

    // A slate that overlaps no other stays put. It's counted here itself.
    if usual.count(other => other.share_over(usual[k]) > 0) == 1 { sides.truncate(1) }
    choices = choices.flat_map(chosen => sides.map(side => chosen + [side]))
  }

  choices.min_by(sides => shortfall(places, sides)) else panic("each slate has a way to hang")
}

// How much more would have to show, of the slate that's most covered.
fn shortfall(places: [Cell], sides: [Side]) -> F32 {
  slates = List.filled_by(places.size, k => Hanging.of(places[k], sides[k]))
  var most: F32 = 0
  for k, lower in slates {
    covered = slates[k + 1..].sum(upper => upper.share_over(lower))
    most = max(most, least_share - (1 - covered))
  }

  most
}

// How much of another slate of its size this one covers, from 0.0 to 1.0.
fn Hanging.share_over(self, other: Hanging) -> F32 {
  apart = (@middle - other.middle).abs() / (half_frame * 2 * @scale)
  max(1 - apart.x, 0) * max(1 - apart.y, 0)
}

// ## Taps and outlines

// The slate that's uppermost at a place.
pub fn under(place: Vec2, labyrinth: Labyrinth, cell_pixels: F32) -> Slate? {
  hang(labyrinth.signposts, labyrinth.hay, cell_pixels)
    .last_where(slate => slate.hanging.distance_to(place) <= 0)
}

// The distance to what a slate both hides and takes taps on, which is its frame with square
// corners.
pub fn Hanging.distance_to(self, place: Vec2) -> F32 {
  box(place - @middle, half_frame * @scale, 0)
}

// The top left and bottom right of a whole signpost: its slate, its post and its cell.
pub fn Slate.corners(self) -> (Vec2, Vec2) {
  (middle, scale, cell) = (@hanging.middle, @hanging.scale, middle_of(@post.place))
  foot = middle + vec2(half_frame.x, post_foot) * scale
  ((middle - half_frame * scale).min(cell - 0.5), foot.max(cell + 0.5))
}
