// Compares the notices and warnings with a plain model of the README's rules. The model wipes out
// a rumor's bad news as soon as the rumor ends, where the labyrinth only leaves it out when asked.
import random { Rng }
import ./dye { Dye }
import ./grid { Cell, Heading }
import ./labyrinth { Labyrinth }
import ./maze { edge_of }
import ./samples { at, yard }

const side = 3
const population = 24

data News { place: Cell, at: Int }
data Post { place: Cell, notices: List<News> = [] }

// A letdown that isn't to be chalked is none, but still counts as one of his four.
data Memory { letdowns: List<News?> = [], warning: News? = none }

data Model {
  posts: List<Post> = [],
  memories: List<Memory>,
  turned_back: Int = 0,
  crowded_out: Int = 0,
}

fn beats(news: News?, labyrinth: Labyrinth, who: Size) -> Bool {
  (some(told), some(story)) = (news, labyrinth.minds[who].story) else return false
  story.sighting.place == told.place and story.sighting.seen_at <= told.at
}

fn has_newer_story(news: News, labyrinth: Labyrinth, who: Size) -> Bool {
  labyrinth.minds[who].story is some(story)
    and story.sighting.place == news.place
    and story.sighting.seen_at > news.at
}

fn Model.check_story(edit self, edit labyrinth: Labyrinth, who: Size) {
  place = labyrinth.minds[who].story?.sighting.place else return
  fault = labyrinth.check_story(who) else return
  edit letdowns = @memories[who].letdowns
  letdowns.push(if fault == :hay_gone { News { place, at: labyrinth.now } } else { none })
  if letdowns.size > 4 { _ = letdowns.remove(0) }
}

fn Model.chalk(edit self, who: Size, post: Size) {
  for letdown in @memories[who].letdowns {
    news = letdown else continue
    var kept = List<News>()
    for notice in (@posts[post].notices + [news]).sorted_by(notice => -notice.at) {
      if kept.any(other => other.place == notice.place) { continue }
      if kept.size < 4 { kept.push(notice) } else { @crowded_out += 1 }
    }

    @posts[post].notices = kept
  }
}

// Returns whether he's turned back.
fn Model.be_warned(edit self, labyrinth: Labyrinth, who: Size, news: News?) -> Bool {
  if not beats(news, labyrinth, who) { return false }
  @memories[who].warning = news
  @turned_back += 1
  true
}

fn Model.read_post(edit self, labyrinth: Labyrinth, who: Size, post: Size) -> Bool {
  for notice in copy @posts[post].notices {
    if @be_warned(labyrinth, who, notice) { return true }
  }

  newest = @posts[post].notices.first() else return false
  if newest.at > (@memories[who].warning?.at else -1)
      and not has_newer_story(newest, labyrinth, who) {
    @memories[who].warning = newest
  }

  false
}

fn Model.visit(edit self, edit labyrinth: Labyrinth, who: Size, post: Size) {
  is_in_reach = labyrinth.maze.are_in_reach(labyrinth.minds[who].at, @posts[post].place)
  if is_in_reach { @chalk(who, post) }
  labyrinth.chalk(who, post)
  believed = labyrinth.minds[who].story
  is_turned_back = is_in_reach and @read_post(labyrinth, who, post)
  expect (labyrinth.read_signpost(who, post) is not none) == is_turned_back
  expect labyrinth.minds[who].story == (if is_turned_back { none } else { believed })
}

fn Model.meet(edit self, edit labyrinth: Labyrinth, a: Size, b: Size) {
  is_in_reach = labyrinth.maze.are_in_reach(labyrinth.minds[a].at, labyrinth.minds[b].at)
  (of_a, of_b) = (@memories[a].warning, @memories[b].warning)
  expected =
    (is_in_reach and @be_warned(labyrinth, a, of_b), is_in_reach and @be_warned(labyrinth, b, of_a))
  (dropped_by_a, dropped_by_b) = labyrinth.warn(a, b)
  expect (dropped_by_a is not none, dropped_by_b is not none) == expected
  @compare(labyrinth)

  is_refused = beats(@memories[b].warning, labyrinth, a)
  expect labyrinth.minds[b].is_warned_off(labyrinth.minds[a].story?.sighting) == is_refused
  if b % 3 != 1 { expect not (labyrinth.tell(a, b) and is_refused) }
}

// Forgets what has to be forgotten, and then checks all that's left.
fn Model.compare(edit self, labyrinth: Labyrinth) {
  listed = labyrinth.hay.stacks.map(stack => stack.place)
    + labyrinth.minds.filter_map(mind => mind.story?.sighting.place)
  for edit post in @posts { post.notices.retain(news => listed.has(news.place)) }
  for who in 0..population {
    edit memory = @memories[who]
    for edit letdown in memory.letdowns {
      if letdown is some(news) and not listed.has(news.place) { letdown = none }
    }

    if memory.warning is some(news)
        and (not listed.has(news.place) or has_newer_story(news, labyrinth, who)) {
      memory.warning = none
    }

    expect memory.warning
      == labyrinth.warning_of(who).map(held => News { place: held.topic.place, at: held.at })
  }

  expect @posts == labyrinth.signposts.map(post => Post {
    place: post.place,
    notices: labyrinth.as_shown(post).notices
      .map(notice => News { place: notice.topic.place, at: notice.at }),
  })
}

fn any_cell(edit rng: Rng) -> Cell { at(rng.below(side), rng.below(side)) }

// As in the world, the hay is only changed once a tick's turns are over.
fn Model.meddle(edit self, edit labyrinth: Labyrinth, edit rng: Rng) {
  (cell, dye) = (any_cell(edit rng), Dye.all[rng.below(2)])
  match rng.below(12) {
    0 => if @posts.any(post => post.place == cell) {
      labyrinth.pull_up(cell)
      @posts.retain(post => post.place != cell)
    } else {
      expect labyrinth.plant(cell) == (@posts.size < 3)
      if @posts.size < 3 { @posts.push(Post { place: cell }) }
    }
    1 | 2 => if edge_of(cell, if rng.chance(0.5) { :north } else { :west }) is some(edge) {
      labyrinth.set_open(edge, rng.chance(0.7))
    }
    3 => if labyrinth.hay.stacks.size < 2 { _ = labyrinth.deliver_stack(cell, dye) }
    else => if rng.choice(labyrinth.hay.stacks) is some(stack) {
      _ = labyrinth.move_stack(stack.place, cell, dye)
    }
  }

  labyrinth.tick()
}

// Everyone's deeds are mixed up together, in an order that no herd would keep. Only a third of
// them check their stories, and another third listen to none, so that many old rumors last.
fn played(seed: Int, has_couriers: Bool = false) -> Model {
  var rng = random.new(seed)
  var labyrinth =
    Labyrinth.new(yard(side, side), List.filled_by(population, _ => any_cell(edit rng)))
  var model = Model { memories: List.filled(population, Memory {}) }
  for _ in 0..4000 {
    who = rng.below(population)
    match rng.below(12) {
      0 | 1 => model.meddle(edit labyrinth, edit rng)
      2 | 3 => model.check_story(edit labyrinth, who - who % 3)
      4 | 5 => if who % 3 == 0 or labyrinth.minds[who].story is none {
        _ = labyrinth.look_for_hay(who)
      }
      6 => if has_couriers and rng.chance(0.5) {
        labyrinth.carry(who, any_cell(edit rng))
      } else {
        _ = labyrinth.walk(who, Heading.all[rng.below(4)])
      }
      7..=9 => for post in 0..model.posts.size {
        model.visit(edit labyrinth, who, post)
        model.compare(labyrinth)
      }
      else => model.meet(edit labyrinth, who, rng.below(population))
    }

    model.compare(labyrinth)
  }

  model
}

test "whoever does what, the notices and warnings agree with the model" (seed: u16) {
  set_time_limit(120s)
  _ = played(seed)
}

test "they agree with it when minotaurs are carried about too" (seed: u16) {
  set_time_limit(120s)
  _ = played(seed, has_couriers: true)
}

test "the model's games do turn minotaurs back, and fill signposts up" {
  set_time_limit(120s)
  games = [1, 2, 3, 4, 5].map(seed => played(seed))
  expect games.sum(game => game.turned_back) > 100 and games.sum(game => game.crowded_out) > 50
}
