// The paving inside the labyrinth, and the sea around it.
import shading { Rgb, Vec2, floor, fract, noise, rgb, sin, smoothstep, vec2 }
import ./lens { Lens, box, coverage, maze_size }

const moonlight = rgb(0.011, 0.012, 0.028)

// The distance to the foot of the outer wall, which is negative inside it.
pub fn distance_to_shore(at: Vec2) -> F32 { box(at - maze_size / 2, maze_size / 2, 0) }

// `light` is what the rumors shine on this spot.
pub fn color_at(at: Vec2, light: Rgb, view: Lens) -> Rgb {
  offshore = distance_to_shore(at)
  if offshore > 0 { sea(at, offshore, view) } else { (moonlight + light) * paving(at, view) }
}

// How much light the flagstones give back. Each row of them is set off from the last.
fn paving(at: Vec2, view: Lens) -> F32 {
  row = floor(at.y * 4)
  stones = vec2(at.x * 3 + row * 0.37, at.y * 4)
  mortar = box(stones.map(fract) - 0.5, vec2(0.47, 0.46), 0.16)
  detail = smoothstep(0.06, 0.012, view.pixel)
  stone = 0.85 + noise(stones.map(floor) * 5.7) * 0.3
  1 + (stone * (0.65 + 0.35 * coverage(mortar, 0.05 + view.pixel * 3)) - 1) * (0.3 + 0.7 * detail)
}

// Rows of little waves, as they're painted on Cretan pots, and a line of surf along the wall.
fn sea(at: Vec2, offshore: F32, view: Lens) -> Rgb {
  row = floor(at.y * 1.4)
  crest = sin(at.x * 2.6 + row * 2.1 + view.time * 0.5).abs() * 0.3
  line = coverage((fract(at.y * 1.4) - 0.35 - crest).abs() / 1.4 - 0.012, view.pixel * 1.5)
  patches = smoothstep(0.5, 0.8, noise(vec2(at.x * 0.5 + view.time * 0.07, row * 3.1)))
  tide = 0.34 + sin(view.time * 0.7 + at.x * 0.6 + at.y * 0.8) * 0.05
  surf = smoothstep(0.09, 0, (offshore - tide).abs()) * noise(at * 1.5 + view.time * 0.2)
  rgb(0.004, 0.007, 0.021) + rgb(0.014, 0.03, 0.065) * (line * patches + surf * 0.8)
}
