// The scene that tests of bad news start from, on the page and in its twin.
import test_tabs { BrowserTab }
import ../life/world { World }
import ../rules/samples { at }
import ./driving { drag, paused_at, tap }
import ./twin { world_after }

// At 5 s, a signpost is planted in the Saffron stack's cell, and that's taken away.
pub fn after_saffron_has_gone() -> BrowserTab {
  tab = paused_at(5s)
  tab.click("Hurry")
  tab.click("Signs")
  tap(tab, (21.5, 14.5))
  tab.click("Hay")
  drag(tab, (21.5, 14.5), (0.5, 0.5))
  tab
}

// What the page's world should be by now, if it went on from `after_saffron_has_gone`.
pub fn world_without_saffron(time: Duration) -> World {
  var world = world_after(5s)
  expect world.plant(at(21, 14)) and world.move_stack(at(21, 14), at(0, 0))
  for _ in 0..time.ms() / 50 { world.step() }
  world
}
