// The card that shows the answer of the minotaur who was asked the way. It floats over the
// labyrinth, since the panel has no room for it.
import icons { Icon }
import ./life/interview { Directions, Interview }
import ./play
import ./rules/clock { Tick }
import ./rules/grid { Heading }
import ./wording

table arrow(heading: Heading) -> Str {
  :north => "↑"
  :east  => "→"
  :south => "↓"
  :west  => "←"
}

pub view Card(answer: Interview) {
  <section class="answer" class.low={play.is_answer_low} aria-label="His answer">
    <header>
      <hgroup><h2>{answer.name}</h2><p>{wording.doing(answer.activity)}</p></hgroup>
      <button
        class="ghost icon small"
        aria-label="Follow him"
        data-tip="Follow him"
        aria-pressed={play.is_following}
        on.click={play.toggle_following()}
      >
        <Icon name={icons.locate_fixed}/>
      </button>
      <button
        class="ghost icon small"
        aria-label="Let him be"
        data-tip="Let him be"
        on.click={play.dismiss()}
      >
        <Icon name={icons.x}/>
      </button>
    </header>
    match answer.directions {
      some(directions) => <Answer directions={directions} now={answer.now}/>
      none => <blockquote>"“So sorry, I've no idea. I was about to ask you.”"</blockquote>
    }
  </section>
}

view Answer(directions: Directions, now: Tick) {
  (red, green, blue) = directions.topic.dye.channels()

  <blockquote>
    "“There's hay under the "
    <b style.color="rgb({red} {green} {blue})">{directions.topic.name()}</b>
    " pennant. {wording.source(directions.retellings)} {wording.time_since(directions.seen_at, now)}.”"
  </blockquote>
  <ol class="legs" aria-label="His directions">
    for index, leg in directions.legs key index {
      <li aria-label="{leg.steps} {leg.heading.name}">"{arrow(leg.heading)}{leg.steps}"</li>
    }
    if directions.legs.is_empty() { <li>"right here"</li> }
  </ol>
  <p class="verdict" class.wrong={directions.verdict != :sound}>
    {wording.verdict(directions.verdict)}
  </p>
}
