// Looks at the picture, and judges its colors.
import shading
import test_tabs { BrowserTab, TestColor, css, wait }
import ../rules/dye { Dye }
import ../rules/grid { Cell }
import ./driving { on_canvas }
import ./places { Place, within }

// Lets the page draw, so that `color_at` has a picture to look at.
pub fn draw(tab: BrowserTab) {
  tab.set_gpu_drawing(true)
  wait(500ms)
  tab.set_gpu_drawing(false)
}

pub fn color_at(tab: BrowserTab, place: Place) -> TestColor {
  (across, down) = on_canvas(tab, place)
  tab.color_at(css("canvas"), across, down)
}

pub fn brightness(color: TestColor) -> Int { Int(max(color.r, max(color.g, color.b))) }

// The top of a wall is a pale gray.
pub fn is_stone(color: TestColor) -> Bool {
  lowest = min(color.r, min(color.g, color.b))
  lowest > 100 and max(color.r, max(color.g, color.b)) - lowest < 45
}

pub fn is_straw(color: TestColor) -> Bool {
  color.r > 170 and color.r > color.g + 20 and color.g > color.b + 40
}

pub fn is_chalk(color: TestColor) -> Bool { min(color.r, min(color.g, color.b)) > 225 }

// Whether a color has the hue of a dye, however brightly it's lit.
pub fn is_dyed(color: TestColor, dye: Dye) -> Bool {
  seen = hue(Int(color.r), Int(color.g), Int(color.b))
  (red, green, blue) = dye.channels()
  wanted = hue(red, green, blue)
  seen.length() > 25.0 and seen.normalize_or_zero().dot(wanted.normalize_or_zero()) > 0.95
}

// A color's place on the color wheel, where gray is at the middle.
fn hue(r: Int, g: Int, b: Int) -> shading.Vec2 {
  shading.vec2(F32(2 * r - g - b) / 2, F32(g - b) * 0.866)
}

// The outline is dashed, so this looks at several points along its foot.
pub fn has_outline(tab: BrowserTab, cell: Cell, dye: Dye, brighter_than: Int = 150) -> Bool {
  [-0.24, -0.16, -0.08, 0.0, 0.08, 0.16, 0.24]
    .map(dx => color_at(tab, within(cell, 0.5 + dx, 0.93)))
    .any(color => is_dyed(color, dye) and brightness(color) > brighter_than)
}

// Looks for the white frame on each side of the slate, which hangs `shift` cells to the east.
pub fn has_signpost(tab: BrowserTab, cell: Cell, shift: F64 = 0.0) -> Bool {
  (x, y) = within(cell, 0.5 + shift, 0.25)
  [(-0.73, 0.0), (0.73, 0.0), (0.0, -0.6), (0.0, 0.6)].all(
    ((dx, dy)) => is_chalk(color_at(tab, (x + dx, y + dy)))
  )
}
