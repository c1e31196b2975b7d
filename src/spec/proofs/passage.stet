part of passage

// A passage, reduced to the units before, within and after a span of its step.
pub spec data Split { before: Int, within: Int, after: Int }

pub spec fn Split.amount(self) -> Int { @before + @within + @after }

// Whether a meter that has saved one fraction can count like this, and leave at least the other.
// There's a limit from each of the four moments to each later one.
pub spec fn Split.fits(self, step: Step, span: Span, saved: Int, left: Int) -> Bool {
  (rate, unit) = (step.meter.max_rate, step.meter.max_rate.per.micros())
  (from, to) = (step.from.at, step.to.at)
  can_count(step.meter, step.from, step.to, @amount())
    and @before >= 0
    and @within >= 0
    and @after >= 0
    and 0 <= saved < unit
    and 0 <= left < unit
    and @before * unit <= saved + parts(rate, from, span.start)
    and (@before + @within) * unit <= saved + parts(rate, from, span.end)
    and @amount() * unit + left <= saved + parts(rate, from, to)
    and @within * unit < unit + parts(rate, span.start, span.end)
    and (@within + @after) * unit + left < unit + parts(rate, span.start, to)
    and @after * unit + left < unit + parts(rate, span.end, to)
}

pub spec fn can_pass(step: Step, span: Span, saved: Int, within: Int, left: Int) -> Bool {
  any split: Split {
    split.fits(step, span, saved, left) and split.within == within
  }
}

pub spec fn Course.has_step(self, i: Int) -> Bool {
  0 <= i < @marks.size - 1 < Size.max_items()
    and @marks[i].at <= @marks[i + 1].at
    and @marks[i].suits(@meter)
    and @marks[i + 1].suits(@meter)
}

pub spec fn Course.step(self, i: Int) -> Step {
  require @has_step(i)

  Step { meter: @meter, from: @marks[i], to: @marks[i + 1] }
}

// The part of the period that's in a step.
pub spec fn Course.span(self, i: Int) -> Span {
  require @has_step(i)

  clip(@period, @marks[i].at, @marks[i + 1].at)
}

// Whether the meter can get to a mark with this total in the period so far, and with at least this
// fraction.
pub spec fn Course.arrives(self, i: Int, total: Int, fraction: Int) -> Bool {
  opaque

  claim if result { 0 <= fraction < @meter.max_rate.per.micros() }

  0 <= fraction < @meter.max_rate.per.micros()
    and any passages: [Passage] { @ends_with(passages, i, total, fraction) }
}

spec fn Course.ends_with(self, passages: [Passage], i: Int, total: Int, fraction: Int) -> Bool {
  @starts_with(passages)
    and passages.size == i
    and counted(passages) == total
    and (i == 0 or fraction <= passages[i - 1].event.end_fraction)
}

// These let `every` and `any` range over numbers of any size.
pub spec data Progress { total: Int, fraction: Int }
pub spec data Move { saved: Int, split: Split }

pub proof fn arrives_at_first(course: Course, total: Int, fraction: Int) {
  require course.marks.size > 0

  claim course.arrives(0, total, fraction)
    == (total == 0 and 0 <= fraction < course.meter.max_rate.per.micros())
}

pub proof fn arrives_with_less(course: Course, i: Int, total: Int, fraction: Int, less: Int) {
  claim if course.arrives(i, total, fraction) and 0 <= less <= fraction {
    course.arrives(i, total, less)
  }
}

// The passage that hides as large a fraction as it can at every moment.
spec fn Split.eager(self, event: Event, step: Step, span: Span, saved: Int) -> Passage {
  (rate, unit) = (step.meter.max_rate, step.meter.max_rate.per.micros())
  start_fraction = min(saved + parts(rate, step.from.at, span.start) - @before * unit, unit - 1)
  end_fraction = min(start_fraction + parts(rate, span.start, span.end) - @within * unit, unit - 1)
  left = min(end_fraction + parts(rate, span.end, step.to.at) - @after * unit, unit - 1)
  Passage {
    event: Event { ..event, start_fraction: saved, end_fraction: left },
    before: @before,
    within: @within,
    start_fraction,
    end_fraction,
  }
}

pub proof fn step_forward(course: Course, i: Int, total: Int, saved: Int, within: Int, left: Int) {
  require course.has_step(i) and course.arrives(i, total, saved)
  require can_pass(course.step(i), course.span(i), saved, within, left)

  claim course.arrives(i + 1, total + within, left)

  (step, span) = (course.step(i), course.span(i))
  prove every split: Split {
    if split.fits(step, span, saved, left) and split.within == within {
      course.arrives(i + 1, total + within, left)
    }
  } by {
    prove every event: Event {
      if event.links(step.meter, step.from, step.to) and event.amount == split.amount() {
        course.arrives(i + 1, total + within, left)
      }
    } by {
      prove every passages: [Passage] {
        if course.ends_with(passages, i, total, saved) {
          course.arrives(i + 1, total + within, left)
        }
      } by {
        actual = if i == 0 { saved } else { passages[i - 1].event.end_fraction }
        add_passage(course, passages, split.eager(event, step, span, actual), left)
      }
    }
  }
}

proof fn add_passage(course: Course, passages: [Passage], next: Passage, left: Int) {
  spec i = passages.size

  require course.starts_with(passages) and course.has_step(i)
  require next.fits(course.meter, course.marks[i], course.marks[i + 1], course.period)
  require i == 0 or next.event.start_fraction == passages[i - 1].event.end_fraction
  require 0 <= left <= next.event.end_fraction

  claim course.arrives(i + 1, counted(passages) + next.within, left)

  prove course.ends_with(passages + [next], i + 1, counted(passages) + next.within, left)
}

// Whether the meter can get to a mark, and then go on by this move.
pub spec fn Course.goes_on(self, i: Int, move: Move, total: Int, left: Int) -> Bool {
  require @has_step(i)

  @arrives(i, total - move.split.within, move.saved)
    and move.split.fits(@step(i), @span(i), move.saved, left)
}

pub proof fn step_back(course: Course, i: Int, total: Int, left: Int) {
  require course.has_step(i) and course.arrives(i + 1, total, left)

  claim any move: Move { course.goes_on(i, move, total, left) }

  prove every passages: [Passage] {
    if course.ends_with(passages, i + 1, total, left) {
      any move: Move { course.goes_on(i, move, total, left) }
    }
  } by {
    last = passages[i]
    saved = last.event.start_fraction
    prove course.ends_with(passages[..i], i, total - last.within, saved)
    prove course.goes_on(i, Move { saved, split: last.split() }, total, left)
  }
}

spec fn Passage.split(self) -> Split {
  Split { before: @before, within: @within, after: @event.amount - @before - @within }
}
