import test_tabs { BrowserTab, css, open_tab, wait }
import ./life/totals { Totals }
import ./life/world { World }
import ./rules/grid { Cell }
import ./rules/samples { at }
import ./testing/driving { ask, drag, open_page, paused_at, pick_out, tap }
import ./testing/looking { brightness, color_at, draw, has_outline, is_dyed, is_straw }
import ./testing/places { thread_in, tunic_of, within }
import ./testing/reading { all_time, no_idea }
import ./testing/twin { believers_in, is_in_view, is_loner, loners, world_after }

const saffron = Topic { place: Cell { x: 0, y: 0 }, dye: :saffron }
const lapis = Topic { place: Cell { x: 1, y: 0 }, dye: :lapis }
const second_lapis = Topic { place: Cell { x: 2, y: 0 }, dye: :lapis, number: 2 }

fn believed(counts: [(Topic, Int)]) -> List<Rumor> {
  counts.map(((topic, believers)) => Rumor { topic, believers })
}

test "a band sits on the ones before it, and a rumor's share on those before it in its band" {
  history = [
    believed([(saffron, 100), (lapis, 20)]),
    believed([(saffron, 300), (lapis, 10), (second_lapis, 40)]),
  ]
  expect band_of(:lapis, history) == "0,2280 1,2050 1,2100 0,2300"
  expect share_of(second_lapis, history) == "0,2280 1,2050 1,2090 0,2280"
}

test "a rumor's share has none of an earlier one's, even with the same name and place" {
  later = Topic { ..lapis, since: 30 }
  expect share_of(later, [believed([(lapis, 20)]), believed([(later, 5)])])
    == "0,2400 1,2395 1,2400 0,2400"
}

test "the board counts each rumor's believers and hay, and the herd's totals" with test_tabs {
  set_time_limit(480s)
  tab = open_page()
  wait(5s)
  labyrinth = world_after(5s).labyrinth
  stacks = labyrinth.hay.stacks
  expect tab.texts(css(".rumor .name")) == ["Saffron", "Lapis", "Poppy", "Mint", "Orchid"]
  expect tab.texts(css(".rumor .detail")) == stacks.map(stack => "{stack.portions} suppers left")
  expect tab.texts(css(".rumor .count"))
    == stacks.map(stack => "{labyrinth.minds.count(mind => mind.story?.sighting.dye == stack.dye)}")

  uninformed = labyrinth.minds.count(mind => mind.story is none)
  expect all_time(tab) == Totals { suppers: labyrinth.hay.eaten } and no_idea(tab) == uninformed
  expect tab.is_visible("None at the moment.")
}

test "a moved stack's rumor is listed as gone, grows older, and wastes trips" with test_tabs {
  set_time_limit(480s)
  tab = open_page()
  wait(5s)
  drag(tab, (21.5, 14.5), (0.5, 0.5))
  wait(6s)
  expect tab.texts(css("[aria-label=\"Hay that's gone\"] .name")) == ["Saffron"]
  expect tab.texts(css(".outdated .detail")) == ["last seen 6 s ago"]
  expect all_time(tab).wasted_trips > 10
}

test "the board is right before the world has begun to run" with test_tabs {
  tab = open_tab("/")
  expect tab.count(css(".rumor")) == 5 and all_time(tab) == Totals {} and no_idea(tab) == 2400
}

// Each row under a heading, as its name, its detail and its believers.
fn rows(tab: BrowserTab, heading: Str) -> List<(Text, Text, Text)> {
  list = "[aria-label=\"{heading}\"]"
  (details, counts) = (tab.texts(css("{list} .detail")), tab.texts(css("{list} .count")))
  var found = List<(Text, Text, Text)>()
  for k, name in tab.texts(css("{list} .name")) { found.push((name, details[k], counts[k])) }
  found
}

test "a stack that's moved away and back takes up its old rumor" with test_tabs {
  set_time_limit(480s)
  tab = paused_at(5s)
  at_first = rows(tab, "Hay that's there")
  drag(tab, (21.5, 14.5), (0.5, 0.5))
  expect rows(tab, "Hay that's gone") == [("Saffron", "last seen just now", "337")]
  expect rows(tab, "Hay that's there").has(("Lime", "215 suppers left", "0"))

  drag(tab, (0.5, 0.5), (21.5, 14.5))
  expect rows(tab, "Hay that's gone") == []
  expect rows(tab, "Hay that's there") == at_first
  expect at_first[0] == ("Saffron", "215 suppers left", "337")
  draw(tab)
  expect is_dyed(color_at(tab, (21.7, 13.55)), :saffron)
}

fn believers(tab: BrowserTab, heading: Str) -> Text {
  rows(tab, heading).map(((name, _, count)) => "{name} {count}").join(", ")
}

test "at 170 s the board has its totals, and two rumors of one color have different names"
    with test_tabs {
  set_time_limit(720s)
  tab = paused_at(170s)
  expect believers(tab, "Hay that's there") == "Saffron II 462, Mint II 382, Orchid 403, Sky II 167"
  expect believers(tab, "Hay that's gone")
    == "Poppy II 289, Amber II 88, Rose 9, Violet 36, Sky 14, Lime 4, Lapis 21, Mint 13"

  // This checks the order and the spelling that `all_time` and `last_minute` rely on.
  expect tab.texts(css(".totals dt")) == ["Suppers", "Wasted trips", "Turned back", "No idea"]
  expect tab.texts(css(".total")) == ["3,348", "1,514", "0", "512"]
  expect tab.texts(css(".recent")) == ["993 last min", "942 last min", "0 last min"]

  world = world_after(170s)
  ask(tab, world, believers_in(world, at(25, 26))[0])
  expect tab.texts(css("blockquote b")) == ["Mint II"]
}

test "a stack that's added under an old rumor takes its name, and tells nobody" with test_tabs {
  set_time_limit(720s)
  tab = paused_at(170s)
  tap(tab, (33.5, 5.5))
  expect rows(tab, "Hay that's there")[1..3]
    == [("Mint", "240 suppers left", "13"), ("Mint II", "65 suppers left", "382")]

  world = world_after(170s)
  faithful = believers_in(world, at(33, 5))
  expect faithful.size == 13
  for who in faithful {
    ask(tab, world, who)
    expect tab.texts(css("blockquote b")) == ["Mint"]
    expect tab.has_text(css("blockquote"), " 2 min ago")
  }
}

// ## Picking out a rumor

fn pressed(tab: BrowserTab) -> List<Text> { tab.texts(css(".rumor[aria-pressed=true] .name")) }

fn has_bright_tunic(tab: BrowserTab, world: World, who: Size) -> Bool {
  brightness(color_at(tab, tunic_of(world, who))) > 130
}

test "pressing a rumor puts everyone else in the shade, until it's pressed again" with test_tabs {
  set_time_limit(720s)
  tab = open_page()
  wait(4s)
  tab.click(css(".rumor .name", text: "Mint"))
  draw(tab)
  world = world_after(4500ms)
  is_mint = loners(world)[..30].map(who => world.labyrinth.minds[who].story?.sighting.dye == :mint)
  is_bright = loners(world)[..30].map(who => has_bright_tunic(tab, world, who))
  expect is_bright == is_mint and is_mint.has(true)
  expect tab.count(css(".chart .shaded")) == 10 and tab.count(css(".chart polygon")) == 11
  tab.click(css(".rumor .name", text: "Mint"))
  expect tab.count(css(".chart .shaded")) == 0
}

// Up to three believers in a place, whom nothing hides.
fn witnesses(world: World, place: Cell) -> List<Size> {
  var found = believers_in(world, place).filter(who => is_loner(world, who))
  found.truncate(3)
  found
}

// How bright the brightest of a rumor's threads is, of the first few that nothing hides.
fn threads(tab: BrowserTab, world: World, place: Cell) -> Int {
  var found = List<Int>()
  for who in believers_in(world, place) {
    mind = world.labyrinth.minds[who]
    heading = mind.story?.next_step() else continue
    thread = thread_in(mind.at, heading)
    if found.size < 4 and world.herd.crowd.in_cell(mind.at) == [who] and is_in_view(world, thread) {
      found.push(brightness(color_at(tab, thread)))
    }
  }

  found.max() else panic("they're all hidden")
}

test "pressing one of two rumors of a color picks out that one alone" with test_tabs {
  set_time_limit(720s)
  tab = paused_at(170s)
  world = world_after(170s)
  (old_mint, new_mint) = (at(33, 5), at(25, 26))
  for (name, picked) in [("Mint", old_mint), ("Mint II", new_mint)] {
    pick_out(tab, name)
    expect pressed(tab) == [name]
    draw(tab)
    for place in [old_mint, new_mint] {
      expect not witnesses(world, place).is_empty()
      for who in witnesses(world, place) {
        expect has_bright_tunic(tab, world, who) == (place == picked)
      }
    }

    expect has_outline(tab, old_mint, :mint) == (picked == old_mint)
    expect (threads(tab, world, new_mint) > 80) == (picked == new_mint)
  }
}

// How many believers the one unshaded part of the chart has at its right-hand end.
fn lit_share(tab: BrowserTab) -> Int {
  points = tab.attribute(css(".chart polygon:not(.shaded)"), "points") else ""
  heights =
    points.split(' ').list().map(point => point.cut(',').1?.to_int() else panic("no height"))
  heights[heights.size / 2] - heights[heights.size / 2 - 1]
}

test "every row picks out its own believers, hay and share of the chart, and no others"
    with test_tabs {
  set_time_limit(720s)
  tab = paused_at(170s)
  world = world_after(170s)
  listed = rumors.tally(world.labyrinth)
  sampled = listed.map(rumor => witnesses(world, rumor.topic.place).first())
  for picked in listed {
    pick_out(tab, picked.topic.name())
    draw(tab)
    for k, rumor in listed {
      (place, is_picked) = (rumor.topic.place, rumor == picked)
      if sampled[k] is some(who) { expect has_bright_tunic(tab, world, who) == is_picked }
      if not rumor.is_outdated() {
        expect is_straw(color_at(tab, within(place, 0.4, 0.65))) == is_picked
      } else if rumor.topic.dye == picked.topic.dye {
        expect has_outline(tab, place, rumor.topic.dye) == is_picked
      }
    }

    expect pressed(tab) == [picked.topic.name()] and lit_share(tab) == picked.believers
  }
}

test "when the rumor that's picked out leaves the list, no other of its color is" with test_tabs {
  set_time_limit(720s)
  tab = paused_at(170s)
  tap(tab, (15.5, 20.5))
  pick_out(tab, "Lime II")
  expect tab.count(css(".chart .shaded")) > 0
  drag(tab, (15.5, 20.5), (15.5, 23.5))
  expect tab.is_visible("Lime") and not tab.is_visible("Lime II")
  expect pressed(tab) == [] and tab.count(css(".chart .shaded")) == 0
}
