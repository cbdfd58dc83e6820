// What the minotaur or the signpost that was asked has to say. It floats over the page, since the
// panel has no room for it.
import icons { Icon }
import ./camera
import ./floating { Floating, FloatingPrompt }
import ./life/interview { Directions, Interview }
import ./play
import ./rules/clock { Tick }
import ./rules/grid { Heading }
import ./rules/signpost { Notice, Signpost }
import ./rules/topic { Topic }
import ./wording

table arrow(heading: Heading) -> Str {
  :north => "↑"
  :east  => "→"
  :south => "↓"
  :west  => "←"
}

pub view Card(answer: Interview) {
  <Floating label="His answer">
    <header>
      <h2>{answer.name}</h2>
      <button
        id="carry"
        class="carry small"
        data-tip="Carry him"
        data-tip-keys="C"
        on.click={play.prepare_to_carry()}
      >
        <Icon name={icons.hand}/>"Carry him"
      </button>
      <button
        class="ghost icon small"
        aria-label="Follow him"
        data-tip="Follow him"
        aria-pressed={camera.is_following}
        on.click={camera.toggle_following()}
      >
        <Icon name={icons.locate_fixed}/>
      </button>
      <Dismiss label="Let him be"/>
    </header>
    <p class="doing">{wording.doing(answer.activity)}</p>
    match answer.directions {
      some(directions) => <Answer directions={directions} now={answer.now}/>
      none => <blockquote>"“So sorry, I've no idea. I was about to ask you.”"</blockquote>
    }
    if answer.warning is some(warning) {
      <p class="warning-held">"His warning: " <BadNews notice={warning} now={answer.now}/></p>
    }
  </Floating>
}

// This stands in for his answer while he's to be carried. Taps go through it, to the cells below.
pub view Prompt(answer: Interview) {
  <FloatingPrompt>
    <p>"Choose a cell for {answer.name}."</p>
    if answer.directions is not none {
      <small>"Away from his route, he'll forget his story."</small>
    }
  </FloatingPrompt>
}

pub view SignpostCard(post: Signpost, now: Tick) {
  <Floating label="What the signpost says">
    <header>
      <h2>"A signpost"</h2>
      <Dismiss label="Stop reading"/>
    </header>
    if post.notices.is_empty() {
      <p>"It's blank."</p>
    } else {
      <ol class="notices">
        for notice in post.notices key notice.topic.place.index() {
          <li><BadNews notice={notice} now={now}/></li>
        }
      </ol>
    }
  </Floating>
}

view Dismiss(label: Str) {
  <button
    id="dismiss"
    class="ghost icon small"
    aria-label={label}
    data-tip={label}
    on.click={play.dismiss()}
  >
    <Icon name={icons.x}/>
  </button>
}

view BadNews(notice: Notice, now: Tick) {
  "No hay at "
  <Name topic={notice.topic}/>
  ", {wording.time_since(notice.at, now)}"
}

view Name(topic: Topic) {
  (red, green, blue) = topic.dye.channels()

  <b style.color="rgb({red} {green} {blue})">{topic.name()}</b>
}

view Answer(directions: Directions, now: Tick) {
  <blockquote>
    "“There's hay under the "
    <Name topic={directions.topic}/>
    " pennant. {wording.source(directions.retellings)} {wording.time_since(directions.seen_at, now)}.”"
  </blockquote>
  <ol class="legs" aria-label="His directions">
    for index, leg in directions.legs key index {
      <li aria-label="{leg.steps} {leg.heading.name}">"{arrow(leg.heading)}{leg.steps}"</li>
    }
    if directions.legs.is_empty() { <li>"right here"</li> }
  </ol>
  <p class="verdict" class.wrong={directions.verdict != :sound}>
    {wording.verdict(directions.verdict)}
  </p>
}
