// What every shader needs to know about the picture, and the shapes that they share. Places are
// measured in cells from the labyrinth's northwest corner, with y running south.
import shading { Quad, Rgb, Rgba, Vec2, saturate, vec2 }
import ../rules/dye { Dye }
import ../rules/grid { Cell, Heading }

// `pixel` is the width of one of the canvas's pixels, and `time` is in seconds.
pub data Lens { pixel: F32, time: F32 }

// Something that's cut out of a quad by a shader. Its color is premultiplied.
pub trait Drawn {
  quad(self) -> Quad
  color_at(self, place: Vec2, view: Lens) -> Rgba
}

pub const maze_size: Vec2 = vec2(F32(grid.columns), F32(grid.rows))

pub fn middle_of(cell: Cell) -> Vec2 { vec2(F32(cell.x) + 0.5, F32(cell.y) + 0.5) }

pub fn direction_of(heading: Heading) -> Vec2 { vec2(F32(heading.dx), F32(heading.dy)) }

// How much of a pixel a shape covers, given the distance to its outline, which is negative inside.
pub fn coverage(distance: F32, pixel: F32) -> F32 { saturate(0.5 - distance / pixel) }

// The distance to a rectangle about the origin, whose corners are rounded.
pub fn box(at: Vec2, half_size: Vec2, rounding: F32) -> F32 {
  outside = at.abs() - half_size + rounding
  outside.max(Vec2.zero()).length() + min(max(outside.x, outside.y), 0) - rounding
}

// The distance to a line with round ends.
pub fn capsule(at: Vec2, from: Vec2, to: Vec2, radius: F32) -> F32 {
  along = saturate((at - from).dot(to - from) / max((to - from).length_squared(), 1e-6))
  (at - from.mix(to, along)).length() - radius
}

// Roughly the distance to an ellipse about the origin.
pub fn oval(at: Vec2, radii: Vec2) -> F32 { ((at / radii).length() - 1) * min(radii.x, radii.y) }

// A picture that's built up from shapes, back to front. Its color is premultiplied.
pub data Sketch { pixel: F32, color: Rgba = shading.transparent }

pub fn Sketch.fill(edit self, distance: F32, color: Rgb, opacity: F32 = 1) {
  @color = @color.mix(color.opaque(), coverage(distance, @pixel) * opacity)
}

const ink = shading.rgb(0.012, 0.007, 0.012)

// A dark outline keeps one figure apart from the next in a crowd.
pub fn Sketch.outline(edit self, distance: F32, width: F32 = 0.03) {
  @fill(distance - width, ink, 0.85)
}

const dye_colors: List<Rgb> = Dye.all.map(dye => shading.srgb(dye.color))

pub fn color_of(dye: Dye) -> Rgb { dye_colors[Int(dye)] }
