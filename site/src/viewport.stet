// Which part of the labyrinth the canvas shows. Positions on the canvas are in CSS pixels.
import shading { Camera2d, Vec2, saturate, vec2 }
import extra/gestures { Motion }
import extra/zoomable/zoom { Extent, Zoom }
import ./berth { Box }
import ./rules/grid { columns, rows }

// The picture has this many cells of sea on each side.
const margin = 0.75
const most_zoom = 8.0
const glide_seconds = 0.4
const picture_width = F64(columns) + 2.0 * margin
const picture_height = F64(rows) + 2.0 * margin

pub type Viewport {
  pub readonly width: F64 = 1.0,
  pub readonly height: F64 = 1.0,
  zoom: Zoom = Zoom.new(),
}

pub fn Viewport.new() -> Viewport { Viewport {} }

pub fn Viewport.resize(edit self, width: F64, height: F64) {
  (@width, @height) = (max(width, 1.0), max(height, 1.0))
  @zoom_by(1.0)
}

pub fn Viewport.follow(edit self, motion: Motion) {
  @zoom.follow(motion, @across(), @down(), most_zoom)
}

// Zooms about the middle of the canvas.
pub fn Viewport.zoom_by(edit self, scale: F64) {
  @follow(Motion { x: @width / 2.0, y: @height / 2.0, scale })
}

// Zooms in until a cell takes this many pixels, unless it takes more already.
pub fn Viewport.zoom_in_until(edit self, cell_pixels: F64) {
  @zoom_by(max(cell_pixels / @cell_pixels(), 1.0))
}

// Eases the middle of the canvas toward a place, as far as the edges of the picture allow.
pub fn Viewport.glide_toward(edit self, place: Vec2, seconds: F64) {
  share = 1.0 - (-seconds / glide_seconds).exp()
  (x, y) = ((F64(place.x) + margin) / picture_width, (F64(place.y) + margin) / picture_height)
  @zoom = Zoom.new(@zoom.scale, @zoom.x + (x - @zoom.x) * share, @zoom.y + (y - @zoom.y) * share)
  @zoom_by(1.0)
}

pub fn Viewport.shows(self, place: Vec2) -> Bool {
  place.max(@place_at(0.0, 0.0)).min(@place_at(@width, @height)) == place
}

// Pans just far enough to show a place, with half a cell to spare.
pub fn Viewport.pan_to_show(edit self, place: Vec2) {
  shift = place.max(@place_at(0.0, 0.0) + 0.5).min(@place_at(@width, @height) - 0.5) - place
  cell = @cell_pixels()
  @follow(Motion {
    x: @width / 2.0,
    y: @height / 2.0,
    dx: F64(shift.x) * cell,
    dy: F64(shift.y) * cell,
  })
}

pub fn Viewport.middle(self) -> Vec2 { @place_at(@width / 2.0, @height / 2.0) }

pub fn Viewport.can_zoom_in(self) -> Bool { @zoom.scale < most_zoom }

pub fn Viewport.can_zoom_out(self) -> Bool { @zoom.scale > 1.0 }

pub fn Viewport.cell_pixels(self) -> F64 { @fitted_cell() * @zoom.scale }

// The pixels that a cell takes when the whole picture just fits.
fn Viewport.fitted_cell(self) -> F64 { min(@width / picture_width, @height / picture_height) }

fn Viewport.across(self) -> Extent { Extent.new(@width, picture_width * @fitted_cell()) }

fn Viewport.down(self) -> Extent { Extent.new(@height, picture_height * @fitted_cell()) }

// The place in the labyrinth that's drawn at a position on the canvas.
pub fn Viewport.place_at(self, x: F64, y: F64) -> Vec2 {
  vec2(
    F32(zoom.point_at(x, @zoom.x, @zoom.scale, @across()) * picture_width - margin),
    F32(zoom.point_at(y, @zoom.y, @zoom.scale, @down()) * picture_height - margin),
  )
}

// How far a place is across the canvas and down it, from 0.0 to 1.0 if it shows.
pub fn Viewport.share_at(self, place: Vec2) -> Vec2 {
  camera = @camera()
  (place - camera.top_left) / camera.size
}

// Where as much as shows of a rectangle in the labyrinth is on the canvas.
pub fn Viewport.box_of(self, top_left: Vec2, bottom_right: Vec2) -> Box {
  (from, to) = (@share_at(top_left).map(saturate), @share_at(bottom_right).map(saturate))
  Box.around(F64(from.x) * @width, F64(from.y) * @height, F64(to.x) * @width, F64(to.y) * @height)
}

pub fn Viewport.camera(self) -> Camera2d {
  top_left = @place_at(0.0, 0.0)
  Camera2d { top_left, size: @place_at(@width, @height) - top_left }
}
