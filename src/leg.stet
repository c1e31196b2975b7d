// What a meter can count in part of a step.

import ./span { Span }
import ./step { Step }
import ./tally { Tally }

// A step, and all that the meter's other steps have to say about it: the largest fraction that the
// earlier ones can leave it, and the fraction that it has to leave for the later ones.
internal data Leg { step: Step, saved: i128, reserved: i128 }

internal fn Leg.span(self) -> Span { Span { start: @step.from.at, end: @step.to.at } }

// The least that the meter counts in a span within the leg. It counts as little as it can in the
// whole step, and as much of that as it can before the span and after it.
internal fn Leg.least(self, span: Span) -> i128 {
  max(@step.least() - @limit_until(span.start) - @limit_since(span.end), 0)
}

internal fn Leg.estimate(self, span: Span) -> i128 {
  @estimate_by(span.end) - @estimate_by(span.start)
}

// The step's least amount is spread evenly, unless that would leave too much for the time to come.
fn Leg.estimate_by(self, at: Moment) -> i128 {
  amount = @step.least()
  if at == @step.to.at { return amount }

  (elapsed, whole) = ((at - @step.from.at).micros(), (@step.to.at - @step.from.at).micros())
  even = amount.mul_div(elapsed, whole, :floor) else panic("a moment is outside its leg")
  max(even, amount - @limit_since(at))
}

// The most that the meter counts in a span within the leg. It's none if the saved fraction is too
// small for the step.
internal fn Leg.most(self, span: Span) -> i128? {
  limit = @limit(@span(), @saved - @reserved)
  at_limit = @most_of(try @step.most(limit), span)

  // Counting the limit can take the hidden fraction, which the span could have had instead.
  amount = @step.most(limit - 1) else return at_limit
  max(at_limit, @most_of(amount, span))
}

// The most of the step's amount that can fall within the span.
fn Leg.most_of(self, amount: i128, span: Span) -> i128 {
  by_end = min(amount, @limit_until(span.end))
  by_start = max(amount - @limit_since(span.start), 0)
  min(by_end - by_start, @limit(span, @unit() - 1))
}

// The tallies that could end up highest, for a period that starts in this leg and goes on past it.
// As in `advance`, a fraction can be saved by staying under a limit. Here there are two of those:
// the whole step's, and that of its part in the period.
internal fn Leg.leaders_from(self, start: Moment) -> List<Tally> {
  rest = Span { start, end: @step.to.at }
  (limit, rest_limit) = (@limit(@span(), @saved), @limit(rest, @unit() - 1))
  var leaders = List<Tally>()
  for step_cap in [limit - 1, limit] {
    for rest_cap in [rest_limit - 1, rest_limit] {
      amount = @step.most(step_cap) else continue
      if @tally_from(start, amount, min(amount, rest_cap)) is some(tally) { leaders.push(tally) }
    }
  }

  leaders.sorted_by(tally => (tally.total, tally.fraction))
}

// The tally at the end of the leg, if `total` of the step's amount can come after `start`.
fn Leg.tally_from(self, start: Moment, amount: i128, total: i128) -> Tally? {
  if total < 0 or amount - total > @limit_until(start) { return none }

  rate = @step.meter.max_rate
  at_start = @saved + rate.parts_between(@step.from.at, start) - (amount - total) * @unit()
  at_end = min(at_start, @unit() - 1) + rate.parts_between(start, @step.to.at) - total * @unit()
  Tally { total, fraction: min(at_end, @unit() - 1) }
}

fn Leg.limit_until(self, at: Moment) -> i128 {
  @limit(Span { start: @step.from.at, end: at }, @saved)
}

fn Leg.limit_since(self, at: Moment) -> i128 {
  @limit(Span { start: at, end: @step.to.at }, @unit() - 1 - @reserved)
}

// The most that the rate lets the meter count in a span, if its fraction may fall by `spare`.
fn Leg.limit(self, span: Span, spare: i128) -> i128 {
  (spare + @step.meter.max_rate.parts_between(span.start, span.end)).floor_div(@unit())
}

fn Leg.unit(self) -> i128 { @step.meter.max_rate.parts_per_unit() }
