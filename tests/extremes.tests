// The proofs say nothing of a call that panics, and the model's meters are too small to overflow.
// So these make every call with limits, times and values of any size.

import rolling { Counter, Meter, Rate, Reading, Replacement, Unexplained, Usage }
import ./helpers { replaced }

// A meter that was put in, and when. Its values aren't known, so they can't be too fast.
data Change { at: Moment, meter: Meter }

fn counter_with(meter: Meter, changes: [Change]) -> Counter {
  replacements = changes.map(change => Replacement { at: change.at, meter: change.meter })
  replaced(Counter("any", meter), replacements)
}

fn expect_consistent(usage: Usage) {
  intervals = usage.intervals()
  expect intervals.all(interval => not interval.explanations.is_empty())

  // Every interval can count its least at once, though not its most.
  amounts = intervals.map(interval => interval.explanations.map(one => one.amount))
  expect usage.bounds().least == amounts.filter_map(all => all.map(one => one.least).min()).sum()
  expect usage.bounds().most <= amounts.filter_map(all => all.map(one => one.most).max()).sum()
}

// Splits one counter's usage at whichever of these moments it covers.
fn expect_divisible(usage: Usage, cuts: [Moment]) {
  span = usage.coverage() else panic("a counter covers nothing")
  whole = usage.during(span.start, span.end).total
  expect whole.bounds == usage.bounds() and whole.estimate == usage.bounds().least

  length = span.end - span.start
  inner = [span.start + 1us, span.start + length / 3, span.end - length / 3, span.end - 1us] + cuts
  moments = ([span.start, span.end] + inner).filter(at => span.start <= at <= span.end).sorted()
  periods = usage.split(moments)
  expect periods.sum(period => period.total.estimate) == whole.estimate
  expect periods.all(period => period.total.bounds.has(period.total.estimate))
  expect periods.all(period => period.total.bounds.most <= whole.bounds.most)
  expect periods.sum(period => period.total.bounds.least) <= whole.bounds.least
  for i, period in periods { expect period == usage.during(moments[i], moments[i + 1]) }
}

test "any readings at all are explained, or refused with their first problem" (
  meter: Meter,
  replacements: List<Replacement>,
  given: List<Reading>,
) {
  var counter = Counter("any", meter)
  for replacement in replacements {
    counter.replace(replacement) catch _ { continue }
  }

  for readings in [given, given.sorted_by(reading => reading.at)] {
    if counter.problems(readings).first() is some(first) {
      expect counter.across(readings) fails Unexplained { counter: "any", problem }
        and problem == first
    } else {
      expect_consistent(counter.across(readings))
    }
  }
}

test "across, join and narrow agree on meters and times of any size" (
  meter: Meter,
  drawn: List<Change>,
  sights: List<Reading>,
) {
  var changes = drawn.sorted_by(change => change.at)
  changes.dedup_by(change => change.at)
  counter = counter_with(meter, changes)

  var log = List<Reading>()
  for sight in sights.sorted_by(reading => reading.at) {
    serving = changes.last_where(change => change.at <= sight.at)?.meter else meter
    reading = Reading { ..sight, value: (sight.value % serving.capacity).abs() }
    if counter.problems(log + [reading]).is_empty() { log.push(reading) }
  }

  if log.size < 2 { return }

  whole = counter.across(log)
  expect_consistent(whole)
  expect_divisible(whole, sights.map(sight => sight.at) + changes.map(change => change.at))
  expect counter.across(log[..2]).join(counter.across(log[1..])) == whole

  var narrowed = counter.between(log[0], log[log.size - 1])
  for reading in reverse log[1..log.size - 1] { narrowed = narrowed.narrow("any", reading) }
  expect narrowed == whole
}

// The longest Duration, which reaches from the first Moment to the last.
const all_time = 1us * (1 << 60)

test "every call works where all the limits are extreme at once" {
  max_rate = Rate { amount: each(0, 1, Int.max_value()), per: each(1us, all_time) }
  capacity: i128 = each(1, 2, 1 << 120)
  meter = Meter { capacity, max_rate, can_reset: each(false, true) }
  first = Reading { at: Moment.epoch() - all_time / 2, value: each(0, capacity - 1) }
  last = Reading { at: first.at + all_time, value: each(0, capacity - 1) }
  counter = counter_with(meter, [Change { at: each(first.at, first.at + 1us, last.at), meter }])
  if counter.problems([first, last]) is [problem] {
    expect counter.between(first, last) fails e and "{e}" == "any: {problem}"
    return
  }

  usage = counter.between(first, last)
  expect_consistent(usage)
  expect_divisible(usage, [])
  expect usage.join(counter.across([last])) == usage
  expect usage.narrow("any", first).bounds() == usage.bounds()

  still = Counter("still", meter).between(first, Reading { ..first, at: last.at })
  sum = usage.add(still)
  expect sum.bounds() == usage.bounds().checked_add(still.bounds())
  expect sum.during(first.at, last.at).total.bounds == sum.bounds()
  expect (sum.rollover() is :certain) == (usage.rollover() is :certain)
}
