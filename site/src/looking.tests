// Helpers for the tests that open the page and look at the picture.
import shading
import test_tabs { BrowserTab, TestColor, css, in_row, open_blank_tab, role, wait }
import ./life/names
import ./life/world { World }
import ./rules/dye { Dye }
import ./rules/grid { Cell }
import ./rules/samples { at }
import ./scene/figures
import ./scene/lens { middle_of }

// Drawing is slow on a test's GPU, so it's turned off between looks.
pub fn open_page(has_touch: Bool = false) -> BrowserTab {
  tab = open_blank_tab()
  tab.add_gpu()
  if has_touch { tab.add_touch_screen() }
  tab.resize(1170, 590)
  tab.set_frame_rate(4)
  tab.set_gpu_drawing(false)
  tab.visit("/")
  tab
}

// Lets the page draw, so that `color_at` has a picture to look at.
pub fn draw(tab: BrowserTab) {
  tab.set_gpu_drawing(true)
  wait(500ms)
  tab.set_gpu_drawing(false)
}

// Where a place in the labyrinth is on the canvas, while all of it shows. The picture is 43.5 cells
// by 29.5, and is centered.
pub fn on_canvas(tab: BrowserTab, x: F64, y: F64) -> (F64, F64) {
  canvas = tab.bounding_box(css("canvas"))
  cell = min(canvas.width / 43.5, canvas.height / 29.5)
  (canvas.width / 2.0 + (x - 21.0) * cell, canvas.height / 2.0 + (y - 14.0) * cell)
}

pub fn color_at(tab: BrowserTab, x: F64, y: F64) -> TestColor {
  (across, down) = on_canvas(tab, x, y)
  tab.color_at(css("canvas"), across, down)
}

// The top of a wall is a pale gray.
pub fn is_stone(color: TestColor) -> Bool {
  lowest = min(color.r, min(color.g, color.b))
  lowest > 100 and max(color.r, max(color.g, color.b)) - lowest < 45
}

// Whether a color has the hue of a dye, however brightly it's lit.
pub fn is_dyed(color: TestColor, dye: Dye) -> Bool {
  seen = hue(Int(color.r), Int(color.g), Int(color.b))
  (red, green, blue) = dye.channels()
  wanted = hue(red, green, blue)
  seen.length() > 25.0 and seen.normalize_or_zero().dot(wanted.normalize_or_zero()) > 0.95
}

// A color's place on the color wheel, where gray is at the middle.
fn hue(r: Int, g: Int, b: Int) -> shading.Vec2 {
  shading.vec2(F32(2 * r - g - b) / 2, F32(g - b) * 0.866)
}

pub fn is_straw(color: TestColor) -> Bool {
  color.r > 170 and color.r > color.g + 20 and color.g > color.b + 40
}

// The page's world always starts the same, so a test can run its own alongside.
pub fn world_after(time: Duration) -> World {
  var world = World.new(1)
  for _ in 0..time.ms() / 50 { world.step() }
  world
}

pub fn brightness(color: TestColor) -> Int { Int(max(color.r, max(color.g, color.b))) }

// Whether no haystack is near a place, and no minotaur could be covering it, but for `apart_from`.
pub fn is_in_view(world: World, x: F64, y: F64, apart_from: Size? = none) -> Bool {
  spot = shading.vec2(F32(x), F32(y))
  for who in 0..world.herd.bodies.size {
    chest = figures.place_of(world, who, 0) - shading.vec2(0, 0.25)
    if who != apart_from and (chest - spot).length() < 0.4 { return false }
  }

  world.labyrinth.hay.stacks.all(stack => (middle_of(stack.place) - spot).length() > 2)
}

// Some minotaurs whom nothing hides.
pub fn loners(world: World) -> List<Size> {
  var found = List<Size>()
  for who in 0..300 {
    feet = figures.place_of(world, who, 0)
    if is_in_view(world, F64(feet.x), F64(feet.y) - 0.17, apart_from: who) { found.push(who) }
  }

  found
}

pub fn point_at(tab: BrowserTab, place: (F64, F64)) {
  (across, down) = on_canvas(tab, place.0, place.1)
  tab.point_at(css("canvas"), across, down)
}

pub fn drag(tab: BrowserTab, from: (F64, F64), to: (F64, F64)) {
  point_at(tab, from)
  tab.pointer_down()
  point_at(tab, to)
  tab.pointer_up()
}

pub fn tap(tab: BrowserTab, place: (F64, F64)) { drag(tab, place, place) }

// Asks a minotaur while the world is paused.
pub fn ask(tab: BrowserTab, world: World, who: Size) {
  feet = figures.place_of(world, who, 0)
  tab.click("Ask")
  tap(tab, (F64(feet.x), F64(feet.y) - 0.2))
}

pub fn named(name: Str) -> Size {
  List.filled_by(2400, who => who).first_where(who => names.name_of(who) == name)
    else panic("nobody has that name")
}

// A rumor's row in the list, such as "Saffron 215 suppers left 337".
pub fn row_of(tab: BrowserTab, name: Str) -> Text { tab.texts(in_row(name, css("button")))[0] }

pub fn stacks(tab: BrowserTab) -> Int { tab.count(css(".rumor:not(.outdated)")) }

// If it wouldn't, this starts a new labyrinth.
pub fn would_ask_first(tab: BrowserTab) -> Bool {
  tab.click(role(:button, "New labyrinth"))
  tab.is_visible("Keep this one")
}

pub fn believers_in(world: World, place: Cell) -> List<Size> {
  var found = List<Size>()
  for who, mind in world.labyrinth.minds {
    if mind.story?.sighting.place == place { found.push(who) }
  }

  found
}

// The outline is dashed, so this looks at several points along its foot.
pub fn has_outline(tab: BrowserTab, place: Cell, dye: Dye) -> Bool {
  [-0.24, -0.16, -0.08, 0.0, 0.08, 0.16, 0.24]
    .map(dx => color_at(tab, F64(place.x) + 0.5 + dx, F64(place.y) + 0.93))
    .any(color => is_dyed(color, dye) and brightness(color) > 150)
}

pub fn is_chalk(color: TestColor) -> Bool { min(color.r, min(color.g, color.b)) > 225 }

// Looks for the white frame on each side of the slate, which hangs `shift` cells to the east.
pub fn has_signpost(tab: BrowserTab, place: Cell, shift: F64 = 0.0) -> Bool {
  (x, y) = (F64(place.x) + 0.5 + shift, F64(place.y) + 0.25)
  [(-0.73, 0.0), (0.73, 0.0), (0.0, -0.6), (0.0, 0.6)].all(
    ((dx, dy)) => is_chalk(color_at(tab, x + dx, y + dy))
  )
}

// Hurrying gets there in a quarter of the frames.
pub fn paused_at(time: Duration, has_touch: Bool = false) -> BrowserTab {
  tab = open_page(has_touch)
  tab.click("Hurry")
  wait(time / 4)
  tab.click("Pause")
  tab
}

// At 5 s, a signpost is planted in the Saffron stack's cell, and that's taken away.
pub fn after_saffron_has_gone() -> BrowserTab {
  tab = paused_at(5s)
  tab.click("Hurry")
  tab.click("Signs")
  tap(tab, (21.5, 14.5))
  tab.click("Hay")
  drag(tab, (21.5, 14.5), (0.5, 0.5))
  tab
}

pub fn go_on_for(tab: BrowserTab, time: Duration) {
  tab.click("Pause")
  wait(time)
  tab.click("Pause")
}

// What the page's world should be by now, if it went on from `after_saffron_has_gone`.
pub fn world_without_saffron(time: Duration) -> World {
  var world = world_after(5s)
  expect world.plant(at(21, 14)) and world.move_stack(at(21, 14), at(0, 0))
  for _ in 0..time.ms() / 50 { world.step() }
  world
}
