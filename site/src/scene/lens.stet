// What every shader needs to know about the picture, and the shapes that they share. Places are
// measured in cells from the labyrinth's northwest corner, with y running south.
import shading { Camera2d, Rgb, Rgba, Vec2, saturate, vec2 }
import ../rules/grid { Cell }

// `pixel` is the width of one of the canvas's pixels, and `time` is in seconds.
pub data Lens { camera: Camera2d, pixel: F32, time: F32 }

pub const maze_size: Vec2 = vec2(F32(grid.columns), F32(grid.rows))

pub fn middle_of(cell: Cell) -> Vec2 { vec2(F32(cell.x) + 0.5, F32(cell.y) + 0.5) }

// How much of a pixel a shape covers, given the distance to its outline, which is negative inside.
pub fn coverage(distance: F32, pixel: F32) -> F32 { saturate(0.5 - distance / pixel) }

// The distance to a rectangle about the origin, whose corners are rounded.
pub fn box(at: Vec2, half_size: Vec2, rounding: F32) -> F32 {
  outside = at.abs() - half_size + rounding
  outside.max(Vec2.zero()).length() + min(max(outside.x, outside.y), 0) - rounding
}
