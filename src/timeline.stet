// One meter's marks, prepared so that the work for a period is only that of the steps within it.

import ./amount { Amount, zero }
import ./bounds { Bounds }
import ./leg { Leg }
import ./meter { Meter }
import ./span { Span }
import ./step { Mark, Step }
import ./stint { Stint }
import ./tally { Tally, advance }

internal type Timeline {
  meter: Meter,
  // These include an opening and a closing from outside the span.
  marks: List<Mark>,
  internal readonly span: Span,
  // The largest and the smallest fraction that the meter can be hiding at each mark. Both come from
  // counting as little as possible, in the earlier steps or in the later ones.
  saved: List<i128>,
  reserved: List<i128>,
}

internal fn Timeline.new(stint: Stint) -> Timeline {
  run = stint.run
  var marks = copy run.marks
  if stint.closing is some(mark) { marks.push(mark) }
  span = Span { start: run.first().at, end: run.last().at }
  (saved, reserved) = (saved_at_each(run.meter, marks), reserved_at_each(run.meter, marks))
  Timeline { meter: run.meter, marks, span, saved, reserved }
}

fn saved_at_each(meter: Meter, marks: [Mark]) -> List<i128> {
  largest = meter.max_rate.parts_per_unit() - 1
  var saved = List.filled(marks.size, largest)
  for i in 0..marks.size - 1 {
    saved[i + 1] = min(saved[i] + slack(meter, marks[i], marks[i + 1]), largest)
  }

  saved
}

fn reserved_at_each(meter: Meter, marks: [Mark]) -> List<i128> {
  var reserved = List.filled(marks.size, i128(0))
  for i in reverse 0..marks.size - 1 {
    reserved[i] = max(reserved[i + 1] - slack(meter, marks[i], marks[i + 1]), 0)
  }

  reserved
}

// The parts of a unit that the rate allows in a step, beyond its least amount. It's negative if the
// step has to draw on the hidden fraction.
fn slack(meter: Meter, from: Mark, to: Mark) -> i128 {
  rate = meter.max_rate
  rate.parts_between(from.at, to.at) - Step { meter, from, to }.least() * rate.parts_per_unit()
}

// What the meter counted in the part of a period when it was in service.
internal fn Timeline.amount(self, period: Span) -> Amount {
  span = period.clipped_to(@span)
  if span.start == span.end { return zero }

  first = @marks.partition_point(mark => mark.at <= span.start) - 1
  last = @marks.partition_point(mark => mark.at < span.end) - 1
  var least: i128 = 0, estimate: i128 = 0
  for i in first..last + 1 {
    leg = @leg(i)
    own = span.clipped_to(leg.span())
    least += leg.least(own)
    estimate += leg.estimate(own)
  }

  Amount { bounds: Bounds { least, most: @most(span, first, last) }, estimate }
}

// The span starts in leg `first`, and ends in leg `last`.
// The legs can't all count their most at once, since they compete for the hidden fraction.
fn Timeline.most(self, span: Span, first: Int, last: Int) -> i128 {
  var leaders: List<Tally> = if first < last {
    @leg(first).leaders_from(span.start)
  } else {
    [Tally { total: 0, fraction: @saved[first] }]
  }

  for i in first + 1..last { leaders = advance(leaders, @leg(i).step) }

  leg = @leg(last)
  var most: i128 = 0
  for leader in leaders {
    if Leg { ..leg, saved: leader.fraction }.most(span.clipped_to(leg.span())) is some(rest) {
      most = max(most, leader.total + rest)
    }
  }

  most
}

fn Timeline.leg(self, i: Int) -> Leg {
  step = Step { meter: @meter, from: @marks[i], to: @marks[i + 1] }
  Leg { step, saved: @saved[i], reserved: @reserved[i + 1] }
}
