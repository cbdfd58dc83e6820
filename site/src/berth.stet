// Where an answer goes, so as to be inside the window and out of the way. It keeps to a few
// corners, called berths, since it would be hard to read or to press if it walked about with
// whoever gave it. floating.stet measures the page, and does as this file says.
//
// There are two steps. `usual_after` picks the corner that's away from the speaker, and that's all
// that a prompt needs. `Layout.choose` then finds an answer another, if it doesn't fit there.

// An answer or a prompt keeps this far from the sides of the window and of the picture.
pub const margin = 8

// Where the panel is below the picture, the zoom buttons take this much of the picture's foot.
pub const zoom_buttons_height = 44

// An answer keeps this far from its speaker and from Pause.
const gap = 4

// An answer in a left corner never reaches farther across the picture than this.
const answer_reach = 400.0

// Each step leaves some slack, or an answer would hop to and fro. Its usual berth stays the same
// while the speaker is between these shares of the way down the picture, and it only goes back
// there with this much height to spare.
const upper_line: F32 = 0.42
const lower_line: F32 = 0.48
const spare_height = 24

// It's in whole CSS pixels.
pub data Box { left: Int, top: Int, right: Int, bottom: Int }

pub fn Box.around(left: F64, top: F64, right: F64, bottom: F64) -> Box {
  Box {
    left: left.floor().to_int_clamped(),
    top: top.floor().to_int_clamped(),
    right: right.ceil().to_int_clamped(),
    bottom: bottom.ceil().to_int_clamped(),
  }
}

pub fn Box.height(self) -> Int { @bottom - @top }

spec fn Box.has(self, x: Int, y: Int) -> Bool { @left <= x < @right and @top <= y < @bottom }

fn Box.overlaps(self, other: Box) -> Bool {
  claim every x: Int, y: Int {
    if @has(x, y) and other.has(x, y) { result }
  }

  max(@left, other.left) < min(@right, other.right)
    and max(@top, other.top) < min(@bottom, other.bottom)
}

// These are the picture's top left, bottom left and top right, and the foot of the panel.
pub type Berth = high | low | across | over_panel

// An answer in one of these stands on the bottom of its room, and grows upward.
pub fn Berth.is_standing(self) -> Bool { self is :low | :over_panel }

// ## The usual berth

// It's the picture's top left or bottom left, and lasts from one answer to the next. The speaker's
// middle is `across` pixels from the picture's left, and a share of the way `down` it.
pub fn usual_after(before: Berth, across: F64, down: F32) -> Berth {
  if across > answer_reach { return before }
  if down < upper_line { :low } else if down > lower_line { :high } else { before }
}

// ## Finding room

// What an answer has to fit among, from the window's top left corner, and its own size when it's
// whole. `transport` is the row of buttons that has Pause, and `speaker` is whoever gave it.
pub data Layout { window: Box, picture: Box, transport: Box, speaker: Box, width: Int, height: Int }

// The space that an answer may take up in a berth. It has no height if something is in the way.
pub fn Layout.room(self, berth: Berth) -> Box {
  claim not result.overlaps(@speaker) and not result.overlaps(@transport)
  claim result.right - result.left == @width
  claim if @has_space() and result.height() > 0 {
    @window.left <= result.left
      and result.right <= @window.right
      and @window.top <= result.top
      and result.bottom <= @window.bottom
  }

  left = match berth {
    :high | :low => @picture.left + margin
    :across => @window.right - margin - @width
    :over_panel => @window.left + margin
  }

  bottom = match berth {
    :low if @picture.bottom < @window.bottom => @picture.bottom - zoom_buttons_height - margin
    :over_panel => min(@transport.top - gap, @window.bottom - margin)
    else => @window.bottom - margin
  }

  Box { left, top: @window.top + margin, right: left + @width, bottom }
    .cut_short(@speaker, berth)
    .cut_short(@transport, berth)
}

// Whether the picture is in the window, and is wide enough for an answer and a margin of 8 on each
// side. That's written out as 16, so that a slip in `margin` can't excuse the claims that use this.
spec fn Layout.has_space(self) -> Bool {
  @width > 0 and @window.left <= @picture.left and @picture.left + @width + 16 <= @window.right
}

fn Box.cut_short(self, obstacle: Box, berth: Berth) -> Box {
  if not @overlaps(obstacle) { return self }
  if berth.is_standing() {
    Box { ..self, top: min(obstacle.bottom + gap, @bottom) }
  } else {
    Box { ..self, bottom: max(obstacle.top - gap, @top) }
  }
}

// How much of an answer's height shows in a berth.
fn Layout.showing(self, berth: Berth) -> Int { min(@room(berth).height(), @height) }

// An answer takes its usual berth if it fits there. Otherwise it stays where it is, unless another
// berth would show it whole, or show a good deal more of it.
pub fn Layout.choose(self, usual: Berth, current: Berth?) -> Berth {
  claim every berth: Berth {
    if @room(berth).height() >= @height { @room(result).height() >= @height }
  }

  // There's room for its name, its buttons and a line, whether the panel is below the picture or
  // beside it. The smallest windows leave 172 and 180 pixels clear of a signpost at its largest.
  spec is_below = @picture.left == @window.left and @transport.top <= @window.bottom
  spec is_beside = @picture.bottom == @window.bottom and @transport.right <= @picture.left
  claim if @has_space()
      and @speaker.height() >= 0
      and ((is_below and @transport.top - @window.top - @speaker.height() >= 172)
        or (is_beside and @window.height() - @speaker.height() >= 180)) {
    @room(result).height() >= min(@height, 60)
  }

  if @room(usual).height() >= @height + spare_height { return usual }
  staying = current else usual
  var best = staying
  for berth in Berth.all {
    if @showing(berth) > @showing(best) { best = berth }
  }

  is_worth_moving = @showing(best) == @height or @showing(best) * 4 > @showing(staying) * 5
  if is_worth_moving { best } else { staying }
}
