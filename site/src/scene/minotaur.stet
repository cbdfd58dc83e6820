// The picture of one minotaur. It's drawn in units of his own height, with his feet at the origin.
import shading { Quad, Rgb, Rgba, Vec2, rgb, saturate, smoothstep, vec2 }
import ./lens { Drawn, Lens, Sketch, box, capsule, oval }

// His height, in cells.
pub const height: F32 = 0.46

const ivory = rgb(0.85, 0.76, 0.56)
const muzzle = rgb(0.62, 0.38, 0.28)
const soot = rgb(0.01, 0.006, 0.006)
const brass = rgb(0.9, 0.55, 0.08)

// `stride` swings from -1.0 to 1.0 as he walks, and `stoop` lowers his head.
pub data Figure {
  feet: Vec2,
  facing: Vec2,
  tunic: Rgb,
  hide: Rgb,
  brightness: F32,
  stride: F32 = 0,
  stoop: F32 = 0,
}

pub Figure is Drawn {
  fn quad(self) -> Quad {
    Quad.rectangle(@feet - vec2(0, 0.5 * height), vec2(0.94, 1.34) * height, 0)
  }

  fn color_at(self, place: Vec2, view: Lens) -> Rgba {
    at = (place - @feet) / height
    var sketch = Sketch { pixel: view.pixel / height }
    sketch.fill(oval(at, vec2(0.3, 0.1)), soot, 0.4)
    @draw_legs(edit sketch, at)

    // Everything above the legs bobs as he walks.
    lifted = at + vec2(0, (1 - @stride.abs()) * 0.03)
    @draw_trunk(edit sketch, lifted)
    @draw_head(edit sketch, lifted - vec2(@facing.x * (0.04 + @stoop * 0.06), @stoop * 0.1 - 0.72))
    (sketch.color.rgb() * @brightness).with_alpha(sketch.color.a)
  }
}

fn Figure.draw_legs(self, edit sketch: Sketch, at: Vec2) {
  swing = vec2(@facing.x * 0.11, 0.04) * @stride
  legs = min(
    capsule(at, vec2(-0.08, -0.22), vec2(-0.09, -0.05) + swing, 0.055),
    capsule(at, vec2(0.08, -0.22), vec2(0.09, -0.05) - swing, 0.055),
  )
  sketch.outline(legs, 0.02)
  sketch.fill(legs, @hide.mix(soot, smoothstep(-0.09, -0.06, at.y) * 0.7))
}

fn Figure.draw_trunk(self, edit sketch: Sketch, at: Vec2) {
  mirrored = vec2(at.x.abs(), at.y)
  hand = vec2(0.27, -0.3 + @stride * shading.sign(at.x) * 0.04)
  arms = capsule(mirrored, vec2(0.17, -0.5), hand, 0.05)
  tunic = box(at - vec2(0, -0.38), vec2(0.22 + (at.y + 0.38) * 0.15, 0.23), 0.1)
  sketch.outline(min(arms, tunic))
  sketch.fill(arms, @hide)
  sketch.fill(tunic, @tunic * (1 - saturate(at.x * 1.2 + 0.05)))
  sketch.fill(max(tunic, (at.y + 0.235).abs() - 0.016), ivory, 0.55)
}

// `at` is measured from the middle of his head.
fn Figure.draw_head(self, edit sketch: Sketch, at: Vec2) {
  mirrored = vec2(at.x.abs(), at.y)
  skull = min(oval(at, vec2(0.19, 0.17)), oval(mirrored - vec2(0.22, 0.01), vec2(0.085, 0.045)))

  // A horn is what's left of one disk when another is cut out of it.
  horns = max((at - vec2(0, -0.28)).length() - 0.27, 0.26 - (at - vec2(0, -0.39)).length())
  sketch.outline(min(skull, horns), 0.025)

  // Little else shows in a crowd, so his horns and his hood are dyed like his tunic.
  sketch.fill(horns, @tunic)
  sketch.fill(skull, @tunic * (0.62 - at.y * 1.2))

  // His face is hidden while he walks north.
  if @facing.y > -0.7 {
    face = at - vec2(@facing.x * 0.07, 0)
    sketch.fill(oval(face - vec2(0, 0.02), vec2(0.135, 0.115)), @hide * (1.15 - at.y * 1.5))
    draw_face(edit sketch, face, @facing.x)
  }
}

fn draw_face(edit sketch: Sketch, at: Vec2, turn: F32) {
  eye = vec2(at.x.abs() - 0.075, at.y + 0.035)
  sketch.fill(eye.length() - 0.036, ivory)
  sketch.fill((eye - vec2(-0.004, 0.004)).length() - 0.023, soot)

  nose = at - vec2(turn * 0.04, 0.1)
  sketch.fill(((nose - vec2(0, 0.07)).length() - 0.04).abs() - 0.011, brass)
  sketch.fill(oval(nose, vec2(0.13, 0.08)), muzzle)
  sketch.fill(vec2(nose.x.abs() - 0.05, nose.y).length() - 0.018, soot, 0.8)
}
