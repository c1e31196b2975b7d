// One meter's marks, with the fractions that it can be hiding at each. Those are all that one step
// needs to know of the others, so the work for an interval or a period is only that of its own
// steps.

part proofs/timeline

import ./amount { Amount, zero }
import ./bounds { Bounds }
import ./interval { Interval, describe }
import ./leg { Leg, can_idle }
import ./meter { Meter }
import ./span { Span }
import ./step { Mark, Step }
import ./stint { Stint }
import ./tally { Tally, advance, come_from, follows, reaches }
import ./spec/billing { is_amount_of_one }
import ./spec/estimate {
  estimate_of, head_start, hidden_at, hides_no_less, running_total, spare_parts, spends_slack,
  starts_flat,
}
import ./spec/history { Event, explains, is_unexplained }
import ./spec/passage {
  Course, Move, Passage, Progress, Split, arrives_at_first, arrives_with_less, can_pass, counted,
  least_amount, parts, step_back, step_forward,
}
import ./spec/record { Record }

internal type Timeline {
  meter: Meter,
  // These include an opening and a closing from outside the span.
  marks: List<Mark>,
  internal readonly span: Span,
  // The largest and the smallest fraction that the meter can be hiding at each mark. Both come from
  // counting as little as possible, in the earlier steps or in the later ones.
  saved: List<i128>,
  reserved: List<i128>,
  internal readonly record: ProofOnly<Record>,
}
  claim @meter == @record.meter and @marks == @record.all_marks()
  claim @record.marks.first()?.at == @span.start and @record.marks.last()?.at == @span.end
  claim are_saved(@saved, @meter, @marks, @marks.size - 1)
  claim are_reserved(@reserved, @meter, @marks, 0)
  claim leave_room(@saved, @reserved, @meter) and are_in_order(@meter, @marks)
  claim @marks.size > 0 and @marks[0].at <= @span.start and @span.end <= @marks[@marks.size - 1].at

internal fn Timeline.new(stint: Stint) -> Timeline {
  claim result.record == stint.record()

  (meter, marks) = (stint.meter, stint.all_marks())
  span = Span { start: stint.first().at, end: stint.last().at }
  (saved, reserved) = fractions_at_each(meter, marks)
  proof has_room(meter, marks, saved, reserved)
  Timeline { meter, marks, span, saved, reserved, record: proof_only(stint.record()) }
}

// The saved fractions are worked out forward, and the reserved ones backward.
fn fractions_at_each(meter: Meter, marks: [Mark]) -> (List<i128>, List<i128>) {
  proved require marks.size > 0

  claim are_saved(result.0, meter, marks, marks.size - 1)
  claim are_reserved(result.1, meter, marks, 0)

  // Each step's slack waits in `reserved` for the way back, since it's slow to work out twice.
  largest = meter.max_rate.parts_per_unit() - 1
  var saved = List.filled(marks.size, largest), reserved = List.filled(marks.size, i128(0))
  for i in 0..marks.size - 1 {
    // The saved fractions are done up to this mark, and the slacks up to the step before it.
    invariant are_saved(saved, meter, marks, i) and are_slacks(reserved, meter, marks, i)
    invariant reserved[marks.size - 1] == 0

    reserved[i] = slack(meter, marks[i], marks[i + 1])
    saved[i + 1] = min(saved[i] + reserved[i], largest)
  }

  for i in reverse 0..marks.size - 1 {
    invariant are_slacks(reserved, meter, marks, i) and are_reserved(reserved, meter, marks, i)

    reserved[i] = max(reserved[i + 1] - reserved[i], 0)
  }

  (saved, reserved)
}

// The parts of a unit that the rate allows in a step, beyond its least amount. It's negative if the
// step has to draw on the hidden fraction.
fn slack(meter: Meter, from: Mark, to: Mark) -> i128 {
  claim result == spare_parts(meter, from, to)

  rate = meter.max_rate
  rate.parts_between(from.at, to.at) - Step { meter, from, to }.least() * rate.parts_per_unit()
}

// The explanations from each of a stint's marks to the next.
internal fn intervals_of(stint: Stint, counter: Str) -> List<Interval> {
  claim result.size == stint.marks.size - 1
  claim every i, interval in result { interval.covers(stint.record(), i) }
  claim describe(result, [stint.record()])

  timeline = Timeline(stint)
  start = if stint.previous is none { 0 } else { 1 }
  List.filled_by(stint.marks.size - 1, i => timeline.interval(counter, start + i))
}

fn Timeline.interval(self, counter: Str, i: Int) -> Interval {
  proved require 0 <= i < @marks.size - 1

  claim result.from == @marks[i] and result.to == @marks[i + 1]
  claim every history: [Event] {
    if explains(history, @meter, @marks) { result.lists(history[i]) }
  } by {
    hides_no_more(history, @meter, @marks, @saved, i)
    hides_no_less(history, @meter, @marks, i + 1)
  }

  leg = @leg(i)
  explanations = leg.step.explanations(leg.step_limit())
  Interval { counter, from: leg.step.from, to: leg.step.to, explanations }
}

// What the meter counted in the part of a period when it was in service.
internal fn Timeline.amount(self, period: Span) -> Amount {
  claim is_amount_of_one(result, @record, period)

  span = period.clipped_to(@span)
  if span.start == span.end {
    proof has_nothing(self, span)
    return zero
  }

  first = @marks.partition_point(mark => mark.at <= span.start) - 1
  last = @marks.partition_point(mark => mark.at < span.end) - 1
  least = @least(span, first, last)
  bounds = Bounds { least, most: @most(span, first, last, least) }
  Amount { bounds, estimate: @estimate(span, first, last) }
}

// The span starts in leg `first`, and ends in leg `last`.
fn Timeline.least(self, span: Span, first: Int, last: Int) -> i128 {
  proved require @locates(span, first, last)

  claim @course(span).can_use(result)
  claim every passages: [Passage] {
    if @course(span).allows(passages) { result <= counted(passages) }
  }

  proof starts_at_zero(self, span, first)
  var least: i128 = 0
  for i in first..last + 1 {
    // Unlike their most, the legs can all count their least at once.
    invariant @is_least(span, i, least)

    leg = @leg(i)
    more = leg.least(span.clipped_to(leg.span()))
    proof stays_least(self, span, i, least, more)
    least += more
  }

  proof ends_least(self, span, last + 1, least)
  least
}

fn Timeline.estimate(self, span: Span, first: Int, last: Int) -> i128 {
  proved require @locates(span, first, last)

  claim result == estimate_of(@course(span)) and @course(span).can_use(result)

  proof starts_at_zero(self, span, first)
  proof adds_no_estimate(self, span, 0, first)
  var estimate: i128 = 0
  for i in first..last + 1 {
    invariant estimate == @estimate_before(span, i) and @can_reach(span, i, estimate)

    leg = @leg(i)
    more = leg.estimate(span.clipped_to(leg.span()))
    proof step_forward(@course(span), i, estimate, @reserved[i], more, leg.reserved)
    proof adds_estimate(self, span, i)
    estimate += more
  }

  proof can_finish(self, span, last + 1, estimate)
  proof adds_no_estimate(self, span, last + 1, @marks.size - 1)
  estimate
}

// The legs can't all count their most at once, since they compete for the hidden fraction.
fn Timeline.most(self, span: Span, first: Int, last: Int, least: i128) -> i128 {
  proved require @locates(span, first, last) and @course(span).can_use(least)

  claim @course(span).can_use(result)
  claim every passages: [Passage] {
    if @course(span).allows(passages) { counted(passages) <= result }
  }

  leaders = @leaders(span, first, last)
  leg = @leg(last)
  own = span.clipped_to(leg.span())
  var most = least
  for leader in leaders {
    rest = Leg { ..leg, saved: leader.fraction }.most(own) else continue
    proof can_end(self, span, last, leader, rest)
    most = max(most, leader.total + rest)
  }

  proof ends_most(self, span, last, leaders, most)
  most
}

// The tallies that could still end up highest, as the last leg starts.
fn Timeline.leaders(self, span: Span, first: Int, last: Int) -> List<Tally> {
  proved require @locates(span, first, last)

  claim are_leaders(result, @course(span), last)

  if first == last {
    proof leads_alone(self, span, first)
    return [Tally { total: 0, fraction: @saved[first] }]
  }

  var leaders = @leg(first).leaders_from(span.start)
  proof lead_from_start(self, span, first, leaders)
  for i in first + 1..last {
    invariant are_leaders(leaders, @course(span), i)

    spec before = leaders
    leaders = advance(leaders, @leg(i).step)
    proof keep_leading(@course(span), i, before, leaders)
  }

  leaders
}

fn Timeline.leg(self, i: Int) -> Leg {
  proved require 0 <= i < @marks.size - 1

  claim result == @leg_with(i, @saved[i], @reserved[i + 1])
  claim result.is_passable() and result.needed() == @reserved[i]

  proof links_fractions(self, i)
  step = Step { meter: @meter, from: @marks[i], to: @marks[i + 1] }
  Leg { step, saved: @saved[i], reserved: @reserved[i + 1] }
}
