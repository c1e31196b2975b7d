part of timeline

spec fn are_saved(saved: [i128], meter: Meter, marks: [Mark], count: Int) -> Bool {
  largest = meter.max_rate.per.micros() - 1
  saved.size == marks.size
    and 0 <= count < marks.size
    and saved[0] == largest
    and every i in 0..count {
      saved[i + 1] == min(saved[i] + spare_parts(meter, marks[i], marks[i + 1]), largest)
    }
}

spec fn are_reserved(reserved: [i128], meter: Meter, marks: [Mark], first: Int) -> Bool {
  reserved.size == marks.size
    and 0 <= first < marks.size
    and every i in first..marks.size { reserved[i] == head_start(meter, marks, i) }
}

spec fn are_slacks(slacks: [i128], meter: Meter, marks: [Mark], count: Int) -> Bool {
  slacks.size == marks.size
    and 0 <= count < marks.size
    and every i in 0..count { slacks[i] == spare_parts(meter, marks[i], marks[i + 1]) }
}

spec fn are_in_order(meter: Meter, marks: [Mark]) -> Bool {
  (every mark in marks { mark.suits(meter) }) and every j in 0..marks.size {
    every i in 0..=j { marks[i].at <= marks[j].at }
  }
}

spec fn leave_room(saved: [i128], reserved: [i128], meter: Meter) -> Bool {
  saved.size == reserved.size
    and every i in 0..saved.size { 0 <= reserved[i] <= saved[i] < meter.max_rate.per.micros() }
}

// Whatever explains the marks hides a fraction between the two at each of them.
proof fn has_room(meter: Meter, marks: [Mark], saved: [i128], reserved: [i128]) {
  require marks.size > 0 and not is_unexplained(meter, marks)
  require are_saved(saved, meter, marks, marks.size - 1) and are_reserved(reserved, meter, marks, 0)

  claim are_in_order(meter, marks) and leave_room(saved, reserved, meter)

  prove every history: [Event] {
    if explains(history, meter, marks) { leave_room(saved, reserved, meter) }
  } by {
    prove every i in 0..marks.size {
      0 <= reserved[i] <= saved[i] < meter.max_rate.per.micros()
    } by {
      hides_no_more(history, meter, marks, saved, i)
      hides_no_less(history, meter, marks, i)
    }
  }
}

proof fn hides_no_more(history: [Event], meter: Meter, marks: [Mark], saved: [i128], i: Int) {
  require explains(history, meter, marks) and are_saved(saved, meter, marks, marks.size - 1)
  require 0 <= i < marks.size

  claim hidden_at(history, i) <= saved[i] < meter.max_rate.per.micros()

  if i > 0 {
    hides_no_more(history, meter, marks, saved, i - 1)
    spends_slack(history[i - 1], meter, marks[i - 1], marks[i])
  }
}

spec fn Timeline.course(self, span: Span) -> Course {
  Course { meter: @meter, marks: @marks, period: span }
}

// The leg from a mark, with other fractions.
spec fn Timeline.leg_with(self, i: Int, saved: i128, reserved: i128) -> Leg {
  require 0 <= i < @marks.size - 1

  Leg { step: Step { meter: @meter, from: @marks[i], to: @marks[i + 1] }, saved, reserved }
}

// How the fractions at a leg's two ends are related.
proof fn links_fractions(timeline: Timeline, i: Int) {
  require 0 <= i < timeline.marks.size - 1

  spec saved = timeline.saved
  spec reserved = timeline.reserved
  spec leg = timeline.leg_with(i, saved[i], reserved[i + 1])

  claim leg.is_passable() and leg.needed() == reserved[i]
  claim timeline.leg_with(i, saved[i], saved[i + 1]).is_passable()
  claim timeline.leg_with(i, reserved[i], reserved[i + 1]).is_passable()

  prove leg.step.least() == least_amount(timeline.meter, timeline.marks[i], timeline.marks[i + 1])
}

// Whatever the meter does in a leg, it draws on its fraction at least as the least amount does.
proof fn steps_back(timeline: Timeline, span: Span, i: Int, total: Int, left: Int) {
  spec course = timeline.course(span)

  require 0 <= i < timeline.marks.size - 1 and course.arrives(i + 1, total, left)

  claim any move: Move { course.goes_on(i, move, total, left) }
  claim every move: Move {
    if course.goes_on(i, move, total, left) {
      left <= move.saved + spare_parts(timeline.meter, timeline.marks[i], timeline.marks[i + 1])
        and (course.span(i).start < course.span(i).end or move.split.within == 0)
    }
  } by {
    step = course.step(i)
    prove step.least() == least_amount(step.meter, step.from, step.to)
  }

  step_back(course, i, total, left)
}

// Whether none of the span is before this mark.
spec fn Timeline.is_ahead(self, span: Span, i: Int) -> Bool {
  0 <= i < @marks.size and (span.start == span.end or @marks[i].at <= span.start)
}

proof fn can_start(timeline: Timeline, span: Span, i: Int) {
  require timeline.is_ahead(span, i)

  spec course = timeline.course(span)

  claim course.arrives(i, 0, timeline.saved[i])

  if i == 0 {
    arrives_at_first(course, 0, timeline.saved[0])
  } else {
    (saved, left) = (timeline.saved[i - 1], timeline.saved[i])
    can_start(timeline, span, i - 1)
    links_fractions(timeline, i - 1)
    can_idle(timeline.leg_with(i - 1, saved, left), course.span(i - 1))
    step_forward(course, i - 1, 0, saved, 0, left)
  }
}

proof fn saves_no_more(timeline: Timeline, span: Span, i: Int, total: Int, fraction: Int) {
  spec course = timeline.course(span)

  require 0 <= i < timeline.marks.size and course.arrives(i, total, fraction)

  claim fraction <= timeline.saved[i] and (total == 0 or not timeline.is_ahead(span, i))

  if i > 0 {
    steps_back(timeline, span, i - 1, total, fraction)
    prove every move: Move {
      if course.goes_on(i - 1, move, total, fraction) {
        fraction <= timeline.saved[i] and (total == 0 or not timeline.is_ahead(span, i))
      }
    } by {
      saves_no_more(timeline, span, i - 1, total - move.split.within, move.saved)
    }
  }
}

// Once the span is over, a total fits just if the meter has kept the reserved fraction.
proof fn can_finish(timeline: Timeline, span: Span, i: Int, total: Int) {
  require 0 <= i < timeline.marks.size and span.end <= timeline.marks[i].at
  decreases timeline.marks.size - i

  spec course = timeline.course(span)
  spec needed = timeline.reserved[i]

  claim course.arrives(i, total, needed) == course.can_use(total)

  if i < timeline.marks.size - 1 {
    left = timeline.reserved[i + 1]
    can_finish(timeline, span, i + 1, total)
    if course.arrives(i, total, needed) {
      links_fractions(timeline, i)
      can_idle(timeline.leg_with(i, needed, left), course.span(i))
      step_forward(course, i, total, needed, 0, left)
    } else if course.arrives(i + 1, total, left) {
      steps_back(timeline, span, i, total, left)
    }
  }
}

proof fn has_nothing(timeline: Timeline, span: Span) {
  require span.start == span.end

  spec course = timeline.course(span)

  claim course.has_extremes(0, 0)

  last = timeline.marks.size - 1
  can_start(timeline, span, last)
  prove every passages: [Passage] {
    if course.allows(passages) { counted(passages) == 0 }
  } by {
    saves_no_more(timeline, span, last, counted(passages), 0)
  }
}

// Whether the span starts in leg `first` and ends in leg `last`.
spec fn Timeline.locates(self, span: Span, first: Int, last: Int) -> Bool {
  0 <= first <= last < @marks.size - 1
    and @marks[first].at <= span.start < @marks[first + 1].at
    and @marks[last].at < span.end <= @marks[last + 1].at
}

// Whether the meter can get to a mark with this total, and still go on.
spec fn Timeline.can_reach(self, span: Span, i: Int, total: Int) -> Bool {
  0 <= i < @marks.size and @course(span).arrives(i, total, @reserved[i])
}

// Whether it can't do so with less.
spec fn Timeline.is_least(self, span: Span, i: Int, least: Int) -> Bool {
  @can_reach(span, i, least) and every other: Progress {
    if @can_reach(span, i, other.total) { least <= other.total }
  }
}

proof fn starts_at_zero(timeline: Timeline, span: Span, i: Int) {
  require timeline.is_ahead(span, i)

  claim timeline.is_least(span, i, 0)

  can_start(timeline, span, i)
  prove every other: Progress {
    if timeline.can_reach(span, i, other.total) { other.total == 0 }
  } by {
    saves_no_more(timeline, span, i, other.total, timeline.reserved[i])
  }
}

proof fn stays_least(timeline: Timeline, span: Span, i: Int, least: Int, more: Int) {
  spec course = timeline.course(span)

  require 0 <= i < timeline.marks.size - 1 and timeline.is_least(span, i, least)
  require span.start < timeline.marks[i + 1].at
  require timeline.leg_with(i, timeline.saved[i], timeline.reserved[i + 1])
    .is_least(more, course.span(i))

  claim timeline.is_least(span, i + 1, least + more)

  (saved, needed, left) = (timeline.saved[i], timeline.reserved[i], timeline.reserved[i + 1])
  links_fractions(timeline, i)
  if timeline.is_ahead(span, i) {
    can_start(timeline, span, i)
    saves_no_more(timeline, span, i, least, needed)
    step_forward(course, i, least, saved, more, left)
  } else {
    step_forward(course, i, least, needed, more, left)
  }

  prove every other: Progress {
    if timeline.can_reach(span, i + 1, other.total) { least + more <= other.total }
  } by {
    steps_back(timeline, span, i, other.total, left)
    prove every move: Move {
      if course.goes_on(i, move, other.total, left) { least + more <= other.total }
    } by {
      before = Progress { total: other.total - move.split.within, fraction: needed }
      saves_no_more(timeline, span, i, before.total, move.saved)
      arrives_with_less(course, i, before.total, move.saved, needed)
      prove timeline.can_reach(span, i, before.total)
    }
  }
}

proof fn ends_least(timeline: Timeline, span: Span, i: Int, least: Int) {
  require timeline.is_least(span, i, least) and span.end <= timeline.marks[i].at

  spec course = timeline.course(span)

  claim course.can_use(least)
  claim every passages: [Passage] {
    if course.allows(passages) { least <= counted(passages) }
  } by {
    other = Progress { total: counted(passages), fraction: 0 }
    can_finish(timeline, span, i, other.total)
  }
}

// Whether the meter can get to a mark with each of the tallies, and with nothing better.
spec fn are_leaders(leaders: [Tally], course: Course, i: Int) -> Bool {
  (every leader in leaders { course.arrives(i, leader.total, leader.fraction) })
    and every other: Progress {
      if course.arrives(i, other.total, other.fraction) {
        reaches(leaders, other.total, other.fraction)
      }
    }
}

proof fn leads_alone(timeline: Timeline, span: Span, i: Int) {
  require timeline.is_ahead(span, i)

  spec course = timeline.course(span)

  claim are_leaders([Tally { total: 0, fraction: timeline.saved[i] }], course, i)

  can_start(timeline, span, i)
  prove every other: Progress {
    if course.arrives(i, other.total, other.fraction) {
      other.total == 0 and other.fraction <= timeline.saved[i]
    }
  } by {
    saves_no_more(timeline, span, i, other.total, other.fraction)
  }
}

proof fn lead_from_start(timeline: Timeline, span: Span, i: Int, leaders: [Tally]) {
  require 0 <= i < timeline.marks.size - 1
  require timeline.marks[i].at <= span.start <= timeline.marks[i + 1].at <= span.end

  spec course = timeline.course(span)
  spec leg = timeline.leg_with(i, timeline.saved[i], timeline.reserved[i + 1])

  require (every leader in leaders { leg.leads_to(leader, span.start) })
    and leg.is_led_by(leaders, span.start)

  claim are_leaders(leaders, course, i + 1)

  can_start(timeline, span, i)
  prove every leader in leaders { course.arrives(i + 1, leader.total, leader.fraction) } by {
    step_forward(course, i, 0, leg.saved, leader.total, leader.fraction)
  }

  prove every other: Progress {
    if course.arrives(i + 1, other.total, other.fraction) {
      reaches(leaders, other.total, other.fraction)
    }
  } by {
    step_back(course, i, other.total, other.fraction)
    prove every move: Move {
      if course.goes_on(i, move, other.total, other.fraction) {
        reaches(leaders, other.total, other.fraction)
      }
    } by {
      saves_no_more(timeline, span, i, other.total - move.split.within, move.saved)
    }
  }
}

// The step is wholly within the period.
proof fn keep_leading(course: Course, i: Int, leaders: [Tally], next: [Tally]) {
  require course.has_step(i) and are_leaders(leaders, course, i)
  require course.period.start <= course.marks[i].at and course.marks[i + 1].at <= course.period.end

  spec step = course.step(i)

  require (every tally in leaders { follows(next, tally, step) }) and come_from(next, leaders, step)

  claim are_leaders(next, course, i + 1)

  prove every after in next { course.arrives(i + 1, after.total, after.fraction) } by {
    if leaders.first_where(tally => tally.leads_to(after, step)) is some(before) {
      within = after.total - before.total
      passes_whole(step, before, after)
      step_forward(course, i, before.total, before.fraction, within, after.fraction)
    }
  }

  prove every other: Progress {
    if course.arrives(i + 1, other.total, other.fraction) {
      reaches(next, other.total, other.fraction)
    }
  } by {
    step_back(course, i, other.total, other.fraction)
    prove every move: Move {
      if course.goes_on(i, move, other.total, other.fraction) {
        reaches(next, other.total, other.fraction)
      }
    } by {
      before = Progress { total: other.total - move.split.within, fraction: move.saved }
      if leaders.first_where(
        tally => tally.total >= before.total and tally.fraction >= before.fraction
      ) is some(leader) {
        is_followed(step, move, other.fraction, leader, next)
      }
    }
  }
}

proof fn passes_whole(step: Step, before: Tally, after: Tally) {
  require before.leads_to(after, step) and 0 <= before.fraction < step.meter.max_rate.per.micros()

  spec span = Span { start: step.from.at, end: step.to.at }
  spec within = after.total - before.total

  claim can_pass(step, span, before.fraction, within, after.fraction)

  prove Split { before: 0, within, after: 0 }.fits(step, span, before.fraction, after.fraction)
}

proof fn is_followed(step: Step, move: Move, left: Int, leader: Tally, next: [Tally]) {
  require move.split.fits(step, Span { start: step.from.at, end: step.to.at }, move.saved, left)
  require follows(next, leader, step) and move.saved <= leader.fraction

  claim reaches(next, leader.total + move.split.within, left)

  prove every event: Event {
    if event.links(step.meter, step.from, step.to) and event.amount == move.split.amount() {
      reaches(next, leader.total + move.split.within, left)
    }
  } by {
    end_fraction = if event.amount == 0 { max(left, move.saved) } else { left }
    prove leader.allows(step, Event { ..event, start_fraction: move.saved, end_fraction })
  }
}

// Whether no way through leg `i` takes the tally past `most`.
spec fn Timeline.keeps_under(self, span: Span, i: Int, tally: Tally, most: Int) -> Bool {
  require 0 <= i < @marks.size - 1

  course = @course(span)
  every split: Split {
    if split.fits(course.step(i), course.span(i), tally.fraction, @reserved[i + 1]) {
      tally.total + split.within <= most
    }
  }
}

proof fn can_end(timeline: Timeline, span: Span, i: Int, tally: Tally, rest: Int) {
  spec course = timeline.course(span)

  require 0 <= i < timeline.marks.size - 1 and span.end <= timeline.marks[i + 1].at
  require course.arrives(i, tally.total, tally.fraction)
  require can_pass(course.step(i), course.span(i), tally.fraction, rest, timeline.reserved[i + 1])

  claim course.can_use(tally.total + rest)

  step_forward(course, i, tally.total, tally.fraction, rest, timeline.reserved[i + 1])
  can_finish(timeline, span, i + 1, tally.total + rest)
}

proof fn ends_most(timeline: Timeline, span: Span, i: Int, leaders: [Tally], most: Int) {
  spec course = timeline.course(span)

  require 0 <= i < timeline.marks.size - 1 and span.end <= timeline.marks[i + 1].at
  require are_leaders(leaders, course, i)
  require every leader in leaders { timeline.keeps_under(span, i, leader, most) }

  claim every passages: [Passage] {
    if course.allows(passages) { counted(passages) <= most }
  } by {
    (total, left) = (counted(passages), timeline.reserved[i + 1])
    can_finish(timeline, span, i + 1, total)
    step_back(course, i, total, left)
    prove every move: Move {
      if course.goes_on(i, move, total, left) { total <= most }
    }
  }
}

// The estimate for the span, from the legs before a mark.
spec fn Timeline.estimate_before(self, span: Span, i: Int) -> Int {
  running_total(@meter, @marks, i, span.end) - running_total(@meter, @marks, i, span.start)
}

// Only the part of the span that's in a leg adds to the estimate there.
proof fn adds_estimate(timeline: Timeline, span: Span, i: Int) {
  require 0 <= i < timeline.marks.size - 1

  spec leg = timeline.leg_with(i, timeline.saved[i], timeline.reserved[i + 1])
  spec own = timeline.course(span).span(i)

  claim timeline.estimate_before(span, i + 1)
    == timeline.estimate_before(span, i) + leg.estimated(own.end) - leg.estimated(own.start)

  starts_flat(timeline.meter, leg.step.from, leg.step.to, leg.reserved)
}

proof fn adds_no_estimate(timeline: Timeline, span: Span, first: Int, end: Int) {
  require 0 <= first <= end < timeline.marks.size
  require timeline.is_ahead(span, end) or span.end <= timeline.marks[first].at

  claim timeline.estimate_before(span, end) == timeline.estimate_before(span, first)

  if first < end {
    adds_no_estimate(timeline, span, first, end - 1)
    adds_estimate(timeline, span, end - 1)
  }
}

internal proof fn is_idle(timeline: Timeline, period: Span) {
  require timeline.span.end < period.start or period.end < timeline.span.start

  claim is_amount_of_one(zero, timeline.record, period)

  span = period.clipped_to(timeline.span)
  has_nothing(timeline, span)
}
