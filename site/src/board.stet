// The list of rumors, with a chart of how they've risen and fallen.
import ./life/bulletin { Bulletin, history_seconds }
import ./life/rumors { Rumor }
import ./life/world { herd_size }
import ./play
import ./rules/clock { Tick }
import ./rules/dye { Dye }
import ./rules/topic { Topic }
import ./wording

pub view Board(bulletin: Bulletin) {
  live standing = bulletin.rumors.filter(rumor => not rumor.is_outdated())
  live outdated =
    bulletin.rumors.filter(rumor => rumor.is_outdated()).sorted_by(rumor => -(rumor.seen_at else 0))

  <section class="board">
    <h2>"The last two minutes"</h2>
    <Chart history={bulletin.history}/>
    <dl class="totals">
      <Total title="Suppers" count={bulletin.totals.suppers} recent={bulletin.last_minute.suppers}/>
      <Total
        title="Wasted trips"
        count={bulletin.totals.wasted_trips}
        recent={bulletin.last_minute.wasted_trips}
      />
      <Total
        title="Turned back"
        count={bulletin.totals.turned_back}
        recent={bulletin.last_minute.turned_back}
      />
      <Total title="No idea" count={bulletin.uninformed}/>
    </dl>
    <RumorList title="Hay that's there" rumors={@standing} now={bulletin.now}/>
    <RumorList title="Hay that's gone" rumors={@outdated} now={bulletin.now}/>
  </section>
}

view Total(title: Str, count: Int, recent: Int? = none) {
  <div>
    <dt>{title}</dt>
    <dd class="total">{count.with_commas()}</dd>
    if recent is some(lately) { <dd class="recent">"{lately.with_commas()} last min"</dd> }
  </div>
}

view RumorList(title: Str, rumors: List<Rumor>, now: Tick) {
  <h2>{title} <span>"Believers"</span></h2>
  <ul class="rumors" aria-label={title}>
    for rumor in rumors key rumor.topic.place.index() {
      <li><RumorRow rumor={rumor} now={now}/></li>
    }
  </ul>
  if rumors.is_empty() { <p class="none">"None at the moment."</p> }
}

view RumorRow(rumor: Rumor, now: Tick) {
  (red, green, blue) = rumor.topic.dye.channels()

  <button
    aria-pressed={play.spotlight.on == rumor.topic}
    on.click={play.toggle_spotlight(rumor.topic)}
    class="rumor plain"
    class.outdated={rumor.is_outdated()}
    style.color="rgb({red} {green} {blue})"
  >
    <span class="share" style.width="{min(rumor.believers * 200 / herd_size, 100)}%"></span>
    <span class="dome"></span>
    <span class="name">{rumor.topic.name()}</span>
    <span class="detail">
      if rumor.is_outdated() {
        "last seen {wording.time_since(rumor.seen_at else now, now)}"
      } else {
        "{rumor.portions.with_noun("supper", "suppers")} left"
      }
    </span>
    <span class="count">{rumor.believers.with_commas()}</span>
  </button>
}

// Each dye is a band, and the bands are stacked. The full height is the whole herd. A rumor that's
// picked out has its own share of its band drawn on top.
view Chart(history: List<List<Rumor>>) {
  <svg
    class="chart"
    viewBox="0 0 {history_seconds} {herd_size}"
    preserveAspectRatio="none"
    role="img"
    aria-label="How many have believed each rumor over the last two minutes"
  >
    for dye in Dye.all {
      <Band dye={dye} points={band_of(dye, history)} is_shaded={play.spotlight.on is not none}/>
    }
    if play.spotlight.on is some(picked) {
      <Band dye={picked.dye} points={share_of(picked, history)} is_shaded={false}/>
    }
  </svg>
}

view Band(dye: Dye, points: Str, is_shaded: Bool) {
  (red, green, blue) = dye.channels()

  <polygon class.shaded={is_shaded} fill="rgb({red} {green} {blue})" points={points}/>
}

fn band_of(dye: Dye, history: [List<Rumor>]) -> Text {
  outline(history, topic => Int(topic.dye) < Int(dye), topic => topic.dye == dye)
}

fn share_of(picked: Topic, history: [List<Rumor>]) -> Text {
  outline(history, topic => topic.rank() < picked.rank(), topic => topic == picked)
}

// The outline of some rumors' believers, which sit on those of the rumors under them. It goes along
// its top from left to right, and back along its bottom.
fn outline(
  history: [List<Rumor>],
  is_under: fn(Topic) -> Bool,
  is_within: fn(Topic) -> Bool,
) -> Text {
  var top = List<Text>(), bottom = List<Text>()
  for x, rumors in history {
    base = herd_size - rumors.sum(rumor => if is_under(rumor.topic) { rumor.believers } else { 0 })
    height = rumors.sum(rumor => if is_within(rumor.topic) { rumor.believers } else { 0 })
    top.push("{x},{base - height}")
    bottom.push("{x},{base}")
  }

  (top + bottom.reversed()).join(" ")
}
