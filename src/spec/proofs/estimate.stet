part of estimate

pub spec fn hidden_at(history: [Event], i: Int) -> Int {
  require 0 <= i <= history.size

  if i > 0 {
    history[i - 1].end_fraction
  } else if history.size > 0 {
    history[0].start_fraction
  } else {
    0
  }
}

pub proof fn spends_slack(event: Event, meter: Meter, from: Mark, to: Mark) {
  require event.fits(meter, from, to)

  claim event.end_fraction <= event.start_fraction + spare_parts(meter, from, to)
}

pub proof fn hides_no_less(history: [Event], meter: Meter, marks: [Mark], i: Int) {
  require explains(history, meter, marks) and 0 <= i < marks.size
  decreases marks.size - i

  claim head_start(meter, marks, i) <= hidden_at(history, i) < meter.max_rate.per.micros()

  if i < marks.size - 1 { hides_no_less(history, meter, marks, i + 1) }
}

// The total isn't raised at a mark, since the meter can get on from there.
pub proof fn starts_flat(meter: Meter, from: Mark, to: Mark, needed: Int) {
  require from.at <= to.at and needed >= 0 and least_amount(meter, from, to) >= 0
  require needed - spare_parts(meter, from, to) < meter.max_rate.per.micros()

  claim rise(meter, from, to, needed, from.at) == 0
}

// The least amounts of the first steps, added up.
pub spec fn least_total(meter: Meter, marks: [Mark], steps: Int) -> Int {
  if steps <= 0 or steps >= marks.size { return 0 }
  least_total(meter, marks, steps - 1) + least_amount(meter, marks[steps - 1], marks[steps])
}

// At a mark, the running total has the least amounts of the steps before it, and nothing else.
pub proof fn totals_least_at(history: [Event], meter: Meter, marks: [Mark], steps: Int, i: Int) {
  require explains(history, meter, marks) and 0 <= steps < marks.size and 0 <= i < marks.size

  claim running_total(meter, marks, steps, marks[i].at) == least_total(meter, marks, min(steps, i))

  if steps > 0 {
    (from, to) = (marks[steps - 1], marks[steps])
    totals_least_at(history, meter, marks, steps - 1, i)
    keeps_rising(marks, mark => mark.at.micros())
    hides_no_less(history, meter, marks, steps - 1)
    starts_flat(meter, from, to, head_start(meter, marks, steps))
  }
}

pub proof fn counts_no_less(history: [Event], meter: Meter, marks: [Mark], first: Int, last: Int) {
  require explains(history, meter, marks) and 0 <= first <= last < marks.size

  claim least_total(meter, marks, last) - least_total(meter, marks, first)
    <= used(history[first..last])

  if first < last { counts_no_less(history, meter, marks, first, last - 1) }
}

// Counts the least in each step, and hides no more than it needs to.
pub spec fn slowest_history(meter: Meter, marks: [Mark]) -> [Event] {
  require marks.size > 0

  range_list(0, marks.size - 1).map(i => slowest_event(meter, marks, i))
}

spec fn slowest_event(meter: Meter, marks: [Mark], i: Int) -> Event {
  (from, to) = (
    marks.get(i) else Mark { at: Moment.epoch(), value: none },
    marks.get(i + 1) else Mark { at: Moment.epoch(), value: none },
  )
  start = from.value else (to.value else 0)
  end = to.value else start
  Event {
    start,
    end,
    start_fraction: head_start(meter, marks, i),
    end_fraction: head_start(meter, marks, i + 1),
    amount: least_amount(meter, from, to),
    rollovers: if end < start { 1 } else { 0 },
    was_reset: end < start and meter.can_reset and from.at < to.at,
  }
}

pub proof fn slowest_explains(history: [Event], meter: Meter, marks: [Mark]) {
  require explains(history, meter, marks)

  claim explains(slowest_history(meter, marks), meter, marks)

  prove every i in 0..marks.size - 1 {
    slowest_event(meter, marks, i).fits(meter, marks[i], marks[i + 1])
  } by {
    hides_no_less(history, meter, marks, i)
  }
}

pub proof fn slowest_counts_least(meter: Meter, marks: [Mark], first: Int, last: Int) {
  require 0 <= first <= last < marks.size

  claim used(slowest_history(meter, marks)[first..last])
    == least_total(meter, marks, last) - least_total(meter, marks, first)

  if first < last { slowest_counts_least(meter, marks, first, last - 1) }
}
