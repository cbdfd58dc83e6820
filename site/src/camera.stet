// Where the player is looking, and whether the view follows whoever is asked.
import shading { Vec2, floor }
import extra/gestures { Motion }
import ./viewport { Viewport }

const following_cell_pixels = 64.0

// On a phone, the whole labyrinth would have cells too small to see into or to tap.
const least_first_cell_pixels = 16.0

pub var viewport = Viewport.new()
pub var is_following = false

pub fn resize(width: F64, height: F64) { @viewport.resize(width, height) }

pub fn set_first_view() { @viewport.zoom_in_until(least_first_cell_pixels) }

pub fn zoom_by(scale: F64) { @viewport.zoom_by(scale) }

// The player can zoom while following a minotaur, but panning takes the view back.
pub fn move_view(motion: Motion) {
  if motion.scale == 1.0 { stop_following() }
  @viewport.follow(motion)
}

pub fn pan_to_show(place: Vec2) {
  stop_following()
  @viewport.pan_to_show(place)
}

pub fn middle_cell() -> Vec2 { @viewport.middle().map(floor) + 0.5 }

// ## Following

pub fn toggle_following() {
  @is_following = not @is_following
  if @is_following { @viewport.zoom_in_until(following_cell_pixels) }
}

pub fn stop_following() { @is_following = false }

pub fn glide_toward(place: Vec2, seconds: F64) { @viewport.glide_toward(place, seconds) }
