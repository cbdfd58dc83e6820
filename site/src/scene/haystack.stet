// The picture of a haystack and its pennant. It's drawn in cells, from the middle of its base.
import shading { Quad, Rgb, Rgba, Vec2, noise, rgb, saturate, sin, smoothstep, sqrt, vec2 }
import ../rules/grid { Cell }
import ../rules/hay { Stack, full_stack }
import ./lens { Drawn, Lens, Sketch, capsule, color_of, middle_of, oval }
import ./spotlight { Spotlight, brightness_if }

const straw = rgb(0.95, 0.6, 0.12)
const old_straw = rgb(0.36, 0.15, 0.025)
const wood = rgb(0.6, 0.45, 0.28)

// `bulk` is 1.0 for a full stack, and shrinks as it's eaten.
pub data Haystack { base: Vec2, bulk: F32, pennant: Rgb, brightness: F32, opacity: F32 = 1 }

pub fn base_in(cell: Cell) -> Vec2 { middle_of(cell) + vec2(0, 0.3) }

pub fn Haystack.of(stack: Stack, spotlight: Spotlight) -> Haystack {
  Haystack {
    base: base_in(stack.place),
    bulk: 0.55 + 0.45 * sqrt(F32(stack.portions) / F32(full_stack)),
    pennant: color_of(stack.dye),
    brightness: brightness_if(spotlight.lights_hay_at(stack.place)),
  }
}

pub Haystack is Drawn {
  fn quad(self) -> Quad { Quad.rectangle(@base - vec2(0, 0.7), vec2(1.8, 2.1), 0) }

  fn color_at(self, place: Vec2, view: Lens) -> Rgba {
    at = place - @base
    var sketch = Sketch { pixel: view.pixel }
    sketch.fill(oval(at - vec2(0.04, 0.03), vec2(0.68, 0.22) * @bulk), shading.black, 0.45)
    @draw_pennant(edit sketch, at + vec2(0, 0.9 * @bulk + 0.62), view.time)
    @draw_hay(edit sketch, at / @bulk)
    (sketch.color.rgb() * @brightness).with_alpha(sketch.color.a) * @opacity
  }
}

// `at` is measured from the top of the pole.
fn Haystack.draw_pennant(self, edit sketch: Sketch, at: Vec2, time: F32) {
  pole = capsule(at, Vec2.zero(), vec2(0, 0.8), 0.022)
  ripple = sin(at.x * 8 - time * 4 + @base.x)
  along = saturate(at.x / 0.72)
  cloth =
    max((at.y - 0.24 - ripple * 0.05 * along).abs() - 0.22 * (1 - along), max(-at.x, at.x - 0.72))
  sketch.outline(min(pole, cloth), 0.035)
  sketch.fill(cloth, @pennant * (0.9 + ripple * 0.15))
  sketch.fill(pole, wood)
}

// The stack is a dome that's thatched in three ragged tiers, with straws that fan out from the top.
fn Haystack.draw_hay(self, edit sketch: Sketch, at: Vec2) {
  fan = at.x / max(at.y + 1.15, 0.05)
  straws = noise(vec2(fan * 26, at.y * 3))
  dome = (distance_to_dome(at) + (straws - 0.5) * 0.04) * @bulk
  tier = shading.fract((at.y + at.x * at.x * 0.55 + straws * 0.09) * 3 + 0.45)
  light = 0.72 - at.x * 0.55 + (straws - 0.5) * 0.55 - smoothstep(0.35, 0, tier) * 0.4
  sketch.outline(dome, 0.035)
  sketch.fill(dome, old_straw.mix(straw, saturate(light)))
}

// The distance to the outline of a full stack.
pub fn distance_to_dome(at: Vec2) -> F32 {
  crown = oval(at, vec2(0.56 + min(at.y, 0) * 0.1, 0.92))
  max(crown, at.y - 0.15 + at.x * at.x * 0.35)
}
