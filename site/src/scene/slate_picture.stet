// The picture of a signpost: a slate in a white frame, with a crossed-out pennant for each notice.
import shading { Quad, Rgb, Rgba, Vec2, rgb, smoothstep, vec2 }
import ./lens { Drawn, Lens, Sketch, box, capsule, color_of }
import ./slate { Hanging, Slate, frame_width, half_frame, half_slate, post_foot }
import ./spotlight { Spotlight, brightness_if }

const chalk = rgb(0.95, 0.95, 0.92)
const charcoal = rgb(0.008, 0.012, 0.014)

// The post and the shadow of a slate. They're drawn under all the slates, so that they hide none.
pub data Stand { hanging: Hanging }

// A slate and its frame, with nothing chalked on it.
pub data Face { hanging: Hanging }

// `middle` is that of its part of the slate, and `size` is half of that part's height.
pub data Pennant { middle: Vec2, size: F32, color: Rgb, brightness: F32 }

// A lone notice fills the slate. More go two to a row, newest first.
pub fn pennants_on(drawn: Slate, spotlight: Spotlight) -> List<Pennant> {
  (post, hanging) = (drawn.post, drawn.hanging)
  count = post.notices.size
  (across, down) = (min(count, 2), count.ceil_div(2))
  List.filled_by(count, k => {
    spot = vec2(F32(k % 2 * 2 + 1) / F32(across), F32(k / 2 * 2 + 1) / F32(down)) - 1
    Pennant {
      middle: hanging.middle + spot * half_slate * hanging.scale,
      size: half_slate.y / F32(across) * hanging.scale,
      color: color_of(post.notices[k].topic.dye),
      brightness: brightness_if(spotlight.lights_rumor(post.notices[k].topic)),
    }
  })
}

// The distances from a place to the frame and to the post, as if it hadn't been enlarged.
fn outlines(hanging: Hanging, place: Vec2) -> (F32, F32) {
  at = (place - hanging.middle) / hanging.scale
  (
    box(at, half_frame, 0.12),
    box(at - vec2(hanging.side.dx * -0.63, post_foot - 0.26), vec2(0.08, 0.26), 0.03),
  )
}

fn quad_of(hanging: Hanging) -> Quad { Quad.square(hanging.middle, 1.15 * hanging.scale) }

pub Stand is Drawn {
  fn quad(self) -> Quad { quad_of(@hanging) }

  fn color_at(self, place: Vec2, view: Lens) -> Rgba {
    (frame, post) = outlines(@hanging, place)
    var sketch = Sketch { pixel: view.pixel / @hanging.scale }

    // The shadow clears a space for it in a crowd.
    sketch.fill(-1, shading.black, smoothstep(0.24, 0.03, min(frame, post)) * 0.85)
    sketch.fill(post, chalk)
    sketch.color
  }
}

pub Face is Drawn {
  fn quad(self) -> Quad { quad_of(@hanging) }

  fn color_at(self, place: Vec2, view: Lens) -> Rgba {
    (frame, post) = outlines(@hanging, place)
    var sketch = Sketch { pixel: view.pixel / @hanging.scale }

    // Nothing may show through where it takes a tap, even at its corners or its very edge. That
    // hides the top of its own post, which is drawn again.
    backing = @hanging.distance_to(place) / @hanging.scale - sketch.pixel / 2
    sketch.fill(backing, shading.black)
    sketch.fill(min(frame, max(post, backing - sketch.pixel)), chalk)
    sketch.fill(frame + frame_width, charcoal)
    sketch.color
  }
}

pub Pennant is Drawn {
  fn quad(self) -> Quad { Quad.square(@middle, @size * 1.24) }

  fn color_at(self, place: Vec2, view: Lens) -> Rgba {
    at = (place - @middle) / @size
    cloth = max((at.y + 0.12).abs() - (1.1 - at.x) * 0.36, -0.9 - at.x)
    pole = capsule(at, vec2(-0.9, -0.8), vec2(-0.9, 0.85), 0.08)
    slash = capsule(at, vec2(-0.35, 0.75), vec2(0.7, -0.75), 0.08)
    var sketch = Sketch { pixel: view.pixel / @size }
    sketch.fill(min(cloth, pole), @color)
    sketch.outline(slash, 0.07)
    sketch.fill(slash, chalk)
    (sketch.color.rgb() * @brightness).with_alpha(sketch.color.a)
  }
}
