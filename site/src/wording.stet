// Puts the world's facts into words.
import ./hand/hand { Refusal }
import ./life/body { Activity }
import ./life/interview { Verdict }
import ./rules/clock { Tick, ticks_per_second }
import ./rules/hay { most_stacks }
import ./rules/signpost { most_signposts }

pub fn time_since(then: Tick, now: Tick) -> Text {
  seconds = (now - then) / ticks_per_second
  if seconds < 1 { return "just now" }
  if seconds < 120 { "{seconds} s ago" } else { "{seconds / 60} min ago" }
}

pub fn source(retellings: Int) -> Text {
  match retellings {
    0 => "I saw it myself"
    1 => "A fellow told me he saw it"
    2 => "A friend of a friend saw it"
    else => "It's come through {retellings} of us, and was seen"
  }
}

pub fn doing(activity: Activity) -> Str {
  match activity {
    :strolling => "Not hungry, and out for a stroll"
    :searching => "Hungry and lost"
    :following => "Hungry, and following directions"
    :eating(_) => "Having supper"
    :sulking(_, :hay_gone) => "Came all this way for nothing"
    :sulking(_, :wall_in_the_way) => "Sure that this wall wasn't here"
  }
}

pub table verdict(truth: Verdict) -> Str {
  :sound      => "He's right, for now."
  :hay_gone   => "He doesn't know that it's gone."
  :walled_off => "He doesn't know about the new wall."
}

pub fn refusal(why: Refusal) -> Text {
  match why {
    :too_many_stacks => "There's only room for {most_stacks} haystacks. Try moving one."
    :too_many_signposts =>
      "There's only room for {most_signposts} signposts. Tap one to pull it up."
  }
}
