// Takes the GPU away, and looks at what comes back.
import test_tabs { BrowserTab, TestColor, open_tab, wait }
import ./rules/carving
import ./rules/dye { Dye }
import ./rules/grid
import ./testing/driving { go_on_for, open_page, paused_at, pick_out, tap }
import ./testing/looking { brightness, color_at, draw, is_dyed, is_straw }
import ./testing/places { Place, thread_in, within }
import ./testing/reading { all_time }
import ./testing/saffron { after_saffron_has_gone }
import ./testing/twin { is_in_view, world_after }

with test_tabs

test "a browser without WebGPU is told so" {
  tab = open_tab("/")
  wait(100ms)
  expect tab.is_visible("This page needs WebGPU.")
}

test "the world is kept while the GPU is away, and is drawn again when it's back" {
  set_time_limit(480s)
  tab = open_page()
  wait(1s)
  tap(tab, (3.5, 2.5))
  tab.lose_gpu(missing_for: 3s)
  wait(3s)
  expect tab.is_visible("This page needs WebGPU.")
  wait(3s)
  draw(tab)
  expect is_straw(color_at(tab, (3.4, 2.55)))
}

// ## During a pause

fn lose_gpu_for_a_while(tab: BrowserTab) {
  tab.lose_gpu(missing_for: 1s)
  wait(6s)
}

test "the threads of all five rumors come back with the GPU, during a pause" {
  set_time_limit(720s)
  tab = paused_at(20s)
  world = world_after(20s)
  var threads = List<(Place, Dye)>()
  for mind in world.labyrinth.minds {
    story = mind.story else continue
    threads.push((thread_in(mind.at), story.sighting.dye))
  }

  // Others may stand on a thread, and their tunics would pass for it.
  clear = threads.filter(((place, _)) => is_in_view(world, place))
  draw(tab)
  lit = clear.filter(((place, dye)) => is_thread_of(color_at(tab, place), dye))
  expect Set.of(lit.map(thread => thread.1)).size == 5

  lose_gpu_for_a_while(tab)
  draw(tab)
  expect tab.attribute("Pause", "aria-pressed") == "true" and all_time(tab).suppers == 657
  expect lit.filter(((place, dye)) => not is_thread_of(color_at(tab, place), dye)) == []
}

fn is_thread_of(floor: TestColor, dye: Dye) -> Bool {
  is_dyed(floor, dye) and brightness(floor) > 70
}

// A spot in every seventh cell. These miss all that moves in a pause: the darts on the threads, the
// pennants, the outlines and the sea.
fn still_spots(tab: BrowserTab) -> List<TestColor> {
  grid.all_cells()
    .filter(cell => (cell.x + cell.y * 3) % 7 == 3)
    .filter(cell => carving.courtyards.all(stack => stack.distance_to(cell) > 1))
    .map(cell => color_at(tab, within(cell, 0.75, 0.82)))
}

// By now the light is fading where Saffron's believers have been turned back, and the world alone
// couldn't say how far that has got. A phone's view starts closer than this one.
test "losing the GPU during a pause changes nothing in the picture or on the page" {
  set_time_limit(720s)
  (width, height, picked) = each((390, 780, "Mint"), (1170, 590, "Saffron"))
  tab = after_saffron_has_gone()
  go_on_for(tab, 3s)
  pick_out(tab, picked)
  tab.resize(width, height)
  wait(1s)
  draw(tab)
  (page, picture) = (tab.screen(), still_spots(tab))

  lose_gpu_for_a_while(tab)
  draw(tab)
  expect tab.screen() == page
  expect still_spots(tab) == picture
}
