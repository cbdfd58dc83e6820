// Takes the GPU away during a pause, and compares the picture that comes back.
import test_tabs { BrowserTab, TestColor, css, wait }
import ./looking { brightness, color_at, draw, is_dyed, paused_at, world_after }
import ./rules/dye { Dye }

with test_tabs

fn lose_gpu_for_a_while(tab: BrowserTab) {
  tab.lose_gpu(missing_for: 1s)
  wait(6s)
}

test "the threads of all five rumors come back with the GPU, during a pause" {
  set_time_limit(720s)
  tab = paused_at(20s)
  world = world_after(20s)
  var threads = List<(F64, F64, Dye)>()
  for mind in world.labyrinth.minds {
    story = mind.story else continue
    threads.push((F64(mind.at.x) + 0.5, F64(mind.at.y) + 0.57, story.sighting.dye))
  }

  // Others may stand on a thread, and their tunics would pass for it.
  clear = threads.filter(((x, y, _)) => looking.is_in_view(world, x, y))
  draw(tab)
  lit = clear.filter(((x, y, dye)) => is_lit(color_at(tab, x, y), dye))
  expect Set.of(lit.map(thread => thread.2)).size == 5

  lose_gpu_for_a_while(tab)
  draw(tab)
  expect tab.attribute("Pause", "aria-pressed") == "true" and tab.texts(css(".total"))[0] == "657"
  expect lit.filter(((x, y, dye)) => not is_lit(color_at(tab, x, y), dye)) == []
}

fn is_lit(floor: TestColor, dye: Dye) -> Bool { is_dyed(floor, dye) and brightness(floor) > 70 }
