// A bright line or ring that's drawn over the world, to point something out.
import shading { Quad, Rgb, Rgba, Vec2, vec2, white }
import ./lens { Drawn, Lens, Sketch, capsule }

const half_width: F32 = 0.055

// What's drawn is the outline at `radius` from the line, so a radius of 0.0 gives the line itself.
pub data Stroke { from: Vec2, to: Vec2, radius: F32 = 0, color: Rgb = white }

pub fn ring(middle: Vec2, radius: F32, color: Rgb = white) -> Stroke {
  Stroke { from: middle, to: middle, radius, color }
}

pub Stroke is Drawn {
  fn quad(self) -> Quad {
    Quad.rectangle(@from.mix(@to, 0.5), (@to - @from).abs() + (@radius + 0.15) * 2, 0)
  }

  fn color_at(self, place: Vec2, view: Lens) -> Rgba {
    distance = capsule(place, @from, @to, @radius).abs() - min(half_width, view.pixel * 2)
    var sketch = Sketch { pixel: view.pixel }

    // A line has no dark edge, since that would show where it joins the next.
    if @radius > 0 { sketch.outline(distance, view.pixel) }
    sketch.fill(distance, @color)
    sketch.color
  }
}
