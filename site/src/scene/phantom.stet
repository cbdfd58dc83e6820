// The outline of a haystack that's no longer there. It stays for as long as anyone believes in it.
import shading { Quad, Rgb, Rgba, Vec2, black, saturate, sin, sqrt, vec2 }
import ../life/rumors { Rumor }
import ./haystack
import ./lens { Drawn, Lens, Sketch, color_of }

// `strength` grows with the number of believers, up to 1.0.
pub data Phantom { base: Vec2, color: Rgb, strength: F32 }

pub fn of_rumors(rumors: [Rumor]) -> List<Phantom> {
  rumors.filter(rumor => rumor.is_outdated()).map(rumor => Phantom {
    base: haystack.base_in(rumor.topic.place),
    color: color_of(rumor.topic.dye),
    strength: saturate(0.1 + sqrt(F32(rumor.believers) / 60)),
  })
}

pub Phantom is Drawn {
  fn quad(self) -> Quad { Quad.square(@base - vec2(0, 0.38), 0.75) }

  fn color_at(self, place: Vec2, view: Lens) -> Rgba {
    at = place - @base
    dome = haystack.distance_to_dome(at)
    dashes = sin((at.y + 0.3).atan2(at.x) * 11 + view.time * 2) * 0.04 - 0.022
    var sketch = Sketch { pixel: view.pixel }

    // From far away, it needs a dark backing to stand out from the crowd.
    sketch.fill(dome - 0.08, black, (0.45 + 0.43 * saturate(view.pixel * 40)) * @strength)
    sketch.fill(dome, @color, 0.02 * @strength)
    sketch.fill(max(dome.abs() - 0.035, dashes), @color, @strength)
    sketch.color
  }
}
