// Says when each thing happens in the animation. Times are in milliseconds.
import markup

// A step starts with time to read its caption, and ends with time to see what it did.
pub const reading_time = 1400
const resting_time = 900
const time_per_bead = 40

// A stretch of time, which includes its start but not its end.
pub data Span { start: Int, end: Int }

pub data Timeline {
  // When each step's caption is shown.
  steps: List<Span>,
  // When each bead is laid.
  beads: List<Int>,
  // When the last step is over.
  end: Int,
}

// `counts` has the number of beads that each step lays.
pub fn Timeline.of(counts: [Size]) -> Timeline {
  var times = Timeline { steps: [], beads: [], end: 0 }
  for count in counts {
    start = times.end
    for i in 0..count { times.beads.push(start + reading_time + i * time_per_bead) }
    times.end = start + reading_time + count * time_per_bead + resting_time
    times.steps.push(Span { start, end: times.end })
  }

  times
}

// An animation that runs for this long, and then starts again.
pub data Reel { length: Int }

// Html takes no data in an animation's attributes. Only numbers go in here, so it's safe.
fn Reel.switch(self, span: Span) -> Html {
  start = (F64(span.start) / F64(@length)).to_fixed(6)
  end = (F64(span.end) / F64(@length)).to_fixed(6)
  markup.any_html(
    "<animate attributeName='display' values='none;inline;none' keyTimes='0;{start};{end}' "
      + "calcMode='discrete' dur='{@length}ms' repeatCount='indefinite'/>"
  )
}

// Shows something only during a span.
pub fn Reel.show(self, span: Span, content: Html) -> Html {
  "<g display='none'>{@switch(span)}{content}</g>"
}

// Like `show`, but a viewer that can't animate shows it too.
pub fn Reel.show_in_still(self, span: Span, content: Html) -> Html {
  "<g>{@switch(span)}{content}</g>"
}
