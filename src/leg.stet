// What a meter can count in part of a step.

part proofs/leg

import ./span { Span }
import ./step { Step }
import ./tally { Tally, reaches }
import ./spec/estimate { rise }
import ./spec/history { can_count }
import ./spec/passage { Split, can_pass, least_amount, parts }

// A step, and all that the meter's other steps have to say about it: the largest fraction that the
// earlier ones can leave it, and the fraction that it has to leave for the later ones.
internal data Leg { step: Step, saved: i128, reserved: i128 }

internal fn Leg.span(self) -> Span { Span { start: @step.from.at, end: @step.to.at } }

// The least that the meter counts in a span within the leg. It counts as little as it can in the
// whole step, and as much of that as it can before the span and after it.
internal fn Leg.least(self, span: Span) -> i128 {
  proved require @is_passable() and @holds(span)

  claim @is_least(result, span)

  proof least_passes(self, span)
  max(@step.least() - @limit_until(span.start) - @limit_since(span.end), 0)
}

internal fn Leg.estimate(self, span: Span) -> i128 {
  proved require @is_passable() and @holds(span)

  claim result == @estimated(span.end) - @estimated(span.start)
  claim can_pass(@step, span, @needed(), result, @reserved)

  (by_start, by_end) = (@estimate_by(span.start), @estimate_by(span.end))
  proof estimate_passes(self, span)
  by_end - by_start
}

// The step's least amount is spread evenly, unless that would leave too much for the time to come.
fn Leg.estimate_by(self, at: Moment) -> i128 {
  proved require @step.from.at <= at <= @step.to.at

  claim result == @estimated(at)

  amount = @step.least()
  prove amount == least_amount(@step.meter, @step.from, @step.to)
  if at == @step.to.at { return amount }

  (elapsed, whole) = ((at - @step.from.at).micros(), (@step.to.at - @step.from.at).micros())
  even = amount.mul_div(elapsed, whole, :floor) else panic("a moment is outside its leg")
  max(even, amount - @limit_since(at))
}

// The most that the meter counts in a span within the leg. It's none if the saved fraction is too
// small for the step.
internal fn Leg.most(self, span: Span) -> i128? {
  proved require @has_fractions() and @holds(span)

  claim if result is some(most) { can_pass(@step, span, @saved, most, @reserved) }
  claim every split: Split {
    if split.fits(@step, span, @saved, @reserved) { result is some(most) and split.within <= most }
  } by {
    is_within_limits(self, span, split)
  }

  proof limits_agree(self, span)
  limit = @step_limit()
  at_limit = @most_of(try @step.most(limit), span)

  // Counting the limit can take the hidden fraction, which the span could have had instead.
  amount = @step.most(limit - 1) else return at_limit
  max(at_limit, @most_of(amount, span))
}

// The most of the step's amount that can fall within the span. It's inline so that its two calls
// share their limits.
inline fn Leg.most_of(self, amount: i128, span: Span) -> i128 {
  proved require @has_fractions() and @holds(span)
  proved require can_count(@step.meter, @step.from, @step.to, amount) and amount <= @step_limit()

  claim can_pass(@step, span, @saved, result, @reserved)

  by_end = min(amount, @limit_until(span.end))
  by_start = max(amount - @limit_since(span.start), 0)
  most = min(by_end - by_start, @limit(span, @unit() - 1))
  proof limits_agree(self, span)
  proof is_within_limits(self, span, Split {
    before: by_start,
    within: most,
    after: amount - by_start - most,
  })

  most
}

// The tallies that could end up highest, for a period that starts in this leg and goes on past it.
// As in `advance`, a fraction can be saved by staying under a limit. Here there are two of those:
// the whole step's, and that of its part in the period.
internal fn Leg.leaders_from(self, start: Moment) -> List<Tally> {
  proved require @has_fractions() and @step.from.at <= start <= @step.to.at

  claim every leader in result { @leads_to(leader, start) }
  claim @is_led_by(result, start)

  limit = @limit(@span(), @saved)
  rest_limit = @limit(Span { start, end: @step.to.at }, @unit() - 1)
  candidates = [
    @tally_from(start, limit - 1, rest_limit - 1),
    @tally_from(start, limit - 1, rest_limit),
    @tally_from(start, limit, rest_limit - 1),
    @tally_from(start, limit, rest_limit),
  ]

  leaders = candidates.filter_map(tally => tally)
  prove @is_led_by(leaders, start)
  leaders.sorted_by(tally => (tally.total, tally.fraction))
}

// The tally of a meter that counts the most it can, up to one cap in the whole step and up to
// another from `start` on. It's none if the rest doesn't fit before `start`.
fn Leg.tally_from(self, start: Moment, step_cap: i128, rest_cap: i128) -> Tally? {
  spec rest = Span { start, end: @step.to.at }
  spec unit = @step.meter.max_rate.per.micros()
  spec step_parts = @saved + parts(@step.meter.max_rate, @step.from.at, @step.to.at)
  spec rest_parts = unit - 1 + parts(@step.meter.max_rate, start, @step.to.at)

  proved require @has_fractions() and @step.from.at <= start <= @step.to.at
  proved require step_cap <= step_parts / unit and rest_cap <= rest_parts / unit

  claim if result is some(tally) { @leads_to(tally, start) }
  claim every split: Split {
    every left: Int {
      if split.fits(@step, rest, @saved, left)
          and step_cap == max(split.amount(), step_parts / unit - 1)
          and rest_cap == max(split.within, rest_parts / unit - 1) {
        result is some(tally) and tally.total >= split.within and tally.fraction >= left
      }
    }
  } by {
    is_within_limits(Leg { ..self, reserved: 0 }, rest, split)
    prove split.fits(@step, rest, @saved, 0)
    prove (step_cap + 1) * unit <= step_parts or step_cap == split.amount()
    prove (rest_cap + 1) * unit <= rest_parts or rest_cap == split.within
    prove result is not none
  }

  proof limits_agree(Leg { ..self, reserved: 0 }, rest)
  amount = try @step.most(step_cap)
  total = min(amount, rest_cap)
  if total < 0 or amount - total > @limit_until(start) { return none }

  rate = @step.meter.max_rate
  at_start = @saved + rate.parts_between(@step.from.at, start) - (amount - total) * @unit()
  at_end = min(at_start, @unit() - 1) + rate.parts_between(start, @step.to.at) - total * @unit()
  tally = Tally { total, fraction: min(at_end, @unit() - 1) }
  prove Split { before: amount - total, within: total, after: 0 }.fits(
    @step, rest, @saved, tally.fraction,
  )
  tally
}

// The most that the whole step can count while all the others can still be explained.
internal fn Leg.step_limit(self) -> i128 { @limit(@span(), @saved - @reserved) }

fn Leg.limit_until(self, at: Moment) -> i128 {
  @limit(Span { start: @step.from.at, end: at }, @saved)
}

fn Leg.limit_since(self, at: Moment) -> i128 {
  @limit(Span { start: at, end: @step.to.at }, @unit() - 1 - @reserved)
}

// The most that the rate lets the meter count in a span, if its fraction may fall by `spare`.
fn Leg.limit(self, span: Span, spare: i128) -> i128 {
  (spare + @step.meter.max_rate.parts_between(span.start, span.end)).floor_div(@unit())
}

fn Leg.unit(self) -> i128 { @step.meter.max_rate.parts_per_unit() }
