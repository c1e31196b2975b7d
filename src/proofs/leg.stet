part of leg

internal spec fn Leg.holds(self, span: Span) -> Bool {
  @step.from.at <= span.start and span.end <= @step.to.at
}

internal spec fn Leg.has_fractions(self) -> Bool {
  0 <= @saved < @step.meter.max_rate.per.micros()
    and 0 <= @reserved < @step.meter.max_rate.per.micros()
}

// The smallest fraction that the meter can start with.
internal spec fn Leg.needed(self) -> Int {
  rate = @step.meter.max_rate
  max(@step.least() * rate.per.micros() + @reserved - parts(rate, @step.from.at, @step.to.at), 0)
}

internal spec fn Leg.is_passable(self) -> Bool { @has_fractions() and @needed() <= @saved }

// Whether this is the least that can fall within the span. If that starts with the leg, it doesn't
// depend on the saved fraction.
internal spec fn Leg.is_least(self, least: Int, span: Span) -> Bool {
  can_pass(@step, span, @saved, least, @reserved)
    and (span.start > @step.from.at or can_pass(@step, span, @needed(), least, @reserved))
    and every split: Split {
      if split.fits(@step, span, @saved, @reserved) { least <= split.within }
    }
}

// Whether the meter can end the leg with this tally, if that counts from `start`.
internal spec fn Leg.leads_to(self, tally: Tally, start: Moment) -> Bool {
  require start <= @step.to.at

  can_pass(@step, Span { start, end: @step.to.at }, @saved, tally.total, tally.fraction)
}

// Whether one of the tallies keeps up with anything that it could do.
internal spec fn Leg.is_led_by(self, leaders: [Tally], start: Moment) -> Bool {
  require start <= @step.to.at

  every split: Split {
    every left: Int {
      if split.fits(@step, Span { start, end: @step.to.at }, @saved, left) {
        reaches(leaders, split.within, left)
      }
    }
  }
}

// Restates a split's limits in whole units.
proof fn is_within_limits(leg: Leg, span: Span, split: Split) {
  require leg.has_fractions() and leg.holds(span)

  spec is_within = can_count(leg.step.meter, leg.step.from, leg.step.to, split.amount())
    and split.before >= 0
    and split.within >= 0
    and split.after >= 0
    and split.before <= leg.limit_until(span.start)
    and split.before + split.within <= leg.limit_until(span.end)
    and split.amount() <= leg.limit(leg.span(), leg.saved - leg.reserved)
    and split.within <= leg.limit(span, leg.unit() - 1)
    and split.within + split.after <= leg.limit_since(span.start)
    and split.after <= leg.limit_since(span.end)

  claim split.fits(leg.step, span, leg.saved, leg.reserved) == is_within

  (rate, unit) = (leg.step.meter.max_rate, leg.step.meter.max_rate.per.micros())
  (from, to, spare) = (leg.step.from.at, leg.step.to.at, unit - 1 - leg.reserved)
  divides(split.before, leg.saved + parts(rate, from, span.start), unit)
  divides(split.before + split.within, leg.saved + parts(rate, from, span.end), unit)
  divides(split.amount(), leg.saved - leg.reserved + parts(rate, from, to), unit)
  divides(split.within, unit - 1 + parts(rate, span.start, span.end), unit)
  divides(split.within + split.after, spare + parts(rate, span.start, to), unit)
  divides(split.after, spare + parts(rate, span.end, to), unit)
}

proof fn divides(count: Int, total: Int, unit: Int) {
  require unit > 0

  claim (count <= total.floor_div(unit)) == (count * unit <= total)
}

proof fn rounds(whole: Int, one: Int, other: Int, unit: Int) {
  require unit > 0

  claim if whole + unit - 1 <= one + other {
    whole.floor_div(unit) <= one.floor_div(unit) + other.floor_div(unit)
  }
}

proof fn rounds_twice(whole: Int, own: Int, one: Int, other: Int, unit: Int) {
  require unit > 0 and whole + own == one + other

  claim whole.floor_div(unit) + own.floor_div(unit) - 1
    <= one.floor_div(unit) + other.floor_div(unit)

  (a, b) = (whole.floor_div(unit), own.floor_div(unit))
  prove a * unit <= whole and b * unit <= own
}

// The limits on overlapping stretches differ from their sums only by rounding.
proof fn limits_agree(leg: Leg, span: Span) {
  require leg.has_fractions() and leg.holds(span)

  spec whole = leg.limit(leg.span(), leg.saved - leg.reserved)
  spec own = leg.limit(span, leg.unit() - 1)

  claim own >= 0
  claim 0 <= leg.limit_until(span.start) <= leg.limit_until(span.end)
  claim 0 <= leg.limit_since(span.end) <= leg.limit_since(span.start)
  claim whole <= leg.limit_until(span.start) + leg.limit_since(span.start)
  claim whole <= leg.limit_until(span.end) + leg.limit_since(span.end)
  claim leg.limit_since(span.start) <= own + leg.limit_since(span.end)
  claim whole + own - 1 <= leg.limit_until(span.end) + leg.limit_since(span.start)

  (rate, unit) = (leg.step.meter.max_rate, leg.step.meter.max_rate.per.micros())
  (from, to, spare) = (leg.step.from.at, leg.step.to.at, unit - 1 - leg.reserved)
  all = leg.saved - leg.reserved + parts(rate, from, to)
  inner = unit - 1 + parts(rate, span.start, span.end)
  until_start = leg.saved + parts(rate, from, span.start)
  until_end = leg.saved + parts(rate, from, span.end)
  since_start = spare + parts(rate, span.start, to)
  since_end = spare + parts(rate, span.end, to)
  rounds(all, until_start, since_start, unit)
  rounds(all, until_end, since_end, unit)
  rounds(since_start, inner, since_end, unit)
  rounds_twice(all, inner, until_end, since_start, unit)
}

// What the estimate has reached, of the step's least amount.
internal spec fn Leg.estimated(self, at: Moment) -> Int {
  rise(@step.meter, @step.from, @step.to, @reserved, at)
}

proof fn least_passes(leg: Leg, span: Span) {
  require leg.is_passable() and leg.holds(span)

  spec amount = leg.step.least()
  spec before = min(amount, leg.limit_until(span.start))
  spec after = min(amount - before, leg.limit_since(span.end))
  spec split = Split { before, within: amount - before - after, after }

  claim split.fits(leg.step, span, leg.saved, leg.reserved)
  claim if span.start == leg.step.from.at { split.fits(leg.step, span, leg.needed(), leg.reserved) }
}

proof fn estimate_passes(leg: Leg, span: Span) {
  require leg.is_passable() and leg.holds(span)

  spec by_start = leg.estimated(span.start)
  spec by_end = leg.estimated(span.end)

  claim can_pass(leg.step, span, leg.needed(), by_end - by_start, leg.reserved)

  // This names the split that `can_pass` asks for.
  split = Split { before: by_start, within: by_end - by_start, after: leg.step.least() - by_end }
  estimate_keeps_up(leg, span.start)
  estimate_keeps_up(leg, span.end)
  estimate_keeps_to_rate(leg, span)
  prove split.fits(leg.step, span, leg.needed(), leg.reserved)
}

// What the even pace has reached.
spec fn Leg.even(self, at: Moment) -> Int {
  (from, to) = (@step.from.at.micros(), @step.to.at.micros())
  if from == to { @step.least() } else { @step.least() * (at.micros() - from) / (to - from) }
}

// The least from which the meter can still finish.
spec fn Leg.late(self, at: Moment) -> Int {
  rate = @step.meter.max_rate
  spare = rate.per.micros() - 1 - @reserved
  @step.least() - (spare + parts(rate, at, @step.to.at)).floor_div(rate.per.micros())
}

spec fn Leg.needs_fraction(self) -> Bool {
  rate = @step.meter.max_rate
  @step.least() * rate.per.micros() > parts(rate, @step.from.at, @step.to.at)
}

// The estimate is the larger of the two. The even pace only leads if it keeps to the rate.
proof fn is_even_or_late(leg: Leg, at: Moment) {
  require leg.is_passable() and leg.step.from.at <= at <= leg.step.to.at

  spec rate = leg.step.meter.max_rate
  spec unit = rate.per.micros()
  spec amount = leg.step.least()
  spec position = amount * unit + leg.reserved - parts(rate, at, leg.step.to.at)

  claim leg.estimated(at) == max(leg.even(at), leg.late(at))
  claim leg.late(at) * unit <= position < leg.late(at) * unit + unit
  claim 0 <= leg.even(at) <= amount and leg.late(at) <= amount
  claim leg.needs_fraction() or leg.even(at) * unit <= parts(rate, leg.step.from.at, at)
  claim if leg.needs_fraction() { leg.even(at) <= leg.late(at) }

  (from, to) = (leg.step.from.at.micros(), leg.step.to.at.micros())
  if from < to {
    spreads_evenly(amount, rate.amount, unit, at.micros() - from, at.micros() - from, to - from)
  }
}

proof fn estimate_keeps_up(leg: Leg, at: Moment) {
  require leg.is_passable() and leg.step.from.at <= at <= leg.step.to.at

  spec rate = leg.step.meter.max_rate
  spec unit = rate.per.micros()
  spec rest = leg.step.least() - leg.estimated(at)

  claim leg.estimated(at) >= 0 and rest >= 0
  claim leg.estimated(at) * unit <= leg.needed() + parts(rate, leg.step.from.at, at)
  claim rest * unit + leg.reserved < unit + parts(rate, at, leg.step.to.at)

  is_even_or_late(leg, at)
}

proof fn estimate_keeps_to_rate(leg: Leg, span: Span) {
  require leg.is_passable() and leg.holds(span)

  spec rate = leg.step.meter.max_rate
  spec unit = rate.per.micros()
  spec within = leg.estimated(span.end) - leg.estimated(span.start)

  claim within >= 0 and within * unit < unit + parts(rate, span.start, span.end)

  (from, to) = (leg.step.from.at.micros(), leg.step.to.at.micros())
  (first, second) = (span.start.micros() - from, span.end.micros() - from)
  is_even_or_late(leg, span.start)
  is_even_or_late(leg, span.end)
  if from < to {
    spreads_evenly(leg.step.least(), rate.amount, unit, first, second, to - from)
    takes_larger(
      leg.even(span.start),
      leg.even(span.end),
      leg.late(span.start),
      leg.late(span.end),
      unit,
      parts(rate, span.start, span.end),
    )
  }
}

// If two totals keep to a limit, so does whichever is larger.
proof fn takes_larger(one: Int, one_later: Int, two: Int, two_later: Int, unit: Int, limit: Int) {
  require unit > 0 and one <= one_later and two <= two_later
  require one_later <= two_later or (one_later - one) * unit < unit + limit
  require (two_later - two) * unit < unit + limit

  spec within = max(one_later, two_later) - max(one, two)

  claim within >= 0 and within * unit < unit + limit
}

// An even pace keeps to the rate if the whole amount does without the hidden fraction. Otherwise
// it's never ahead of a meter that finishes at full speed.
proof fn spreads_evenly(amount: Int, speed: Int, unit: Int, first: Int, second: Int, whole: Int) {
  require amount >= 0 and speed >= 0 and unit > 0 and whole > 0 and 0 <= first <= second <= whole

  spec early = amount * first / whole
  spec late = amount * second / whole

  claim 0 <= early <= late <= amount
  claim if amount * unit <= speed * whole { late * unit <= speed * second }
  claim if amount * unit <= speed * whole {
    (late - early) * unit < unit + speed * (second - first)
  }

  claim if amount * unit > speed * whole { (amount - early) * unit >= speed * (whole - first) } by {
    prove (amount - early) * whole >= amount * (whole - first)
  }
}

// A leg can be passed with nothing in a span of no length, and in no other way.
internal proof fn can_idle(leg: Leg, span: Span) {
  require leg.is_passable() and leg.holds(span) and span.start == span.end

  claim can_pass(leg.step, span, leg.saved, 0, leg.reserved)

  amount = leg.step.least()
  before = min(amount, leg.limit_until(span.start))
  is_within_limits(leg, span, Split { before, within: 0, after: amount - before })
}
