// The proofs say nothing of a call that panics, and the model's meters are too small to overflow.
// So these make every call with limits, times and values of any size.

import rolling { Counter, Meter, Reading, Replacement, Unexplained, Usage }

// A meter that was put in, and when. Its values aren't known, so they can't be too fast.
data Change { at: Moment, meter: Meter }

fn counter_with(meter: Meter, changes: [Change]) -> Counter {
  var counter = Counter("any", meter)
  for change in changes {
    counter.replace(Replacement { at: change.at, meter: change.meter })
  }

  counter
}

fn expect_consistent(usage: Usage) {
  intervals = usage.intervals()
  expect intervals.all(interval => not interval.explanations.is_empty())

  // Every interval can count its least at once, though not its most.
  amounts = intervals.map(interval => interval.explanations.map(one => one.amount))
  expect usage.bounds().least == amounts.filter_map(all => all.map(one => one.least).min()).sum()
  expect usage.bounds().most <= amounts.filter_map(all => all.map(one => one.most).max()).sum()
}

test "any readings at all are explained, or refused with their first problem" (
  meter: Meter,
  replacements: List<Replacement>,
  given: List<Reading>,
) {
  var counter = Counter("any", meter)
  for replacement in replacements {
    counter.replace(replacement) catch _ { continue }
  }

  for readings in [given, given.sorted_by(reading => reading.at)] {
    if counter.problems(readings).first() is some(first) {
      expect counter.across(readings) fails Unexplained { counter: "any", problem }
        and problem == first
    } else {
      expect_consistent(counter.across(readings))
    }
  }
}

test "across, join and narrow agree on meters and times of any size" (
  meter: Meter,
  drawn: List<Change>,
  sights: List<Reading>,
) {
  var changes = drawn.sorted_by(change => change.at)
  changes.dedup_by(change => change.at)
  counter = counter_with(meter, changes)

  var log = List<Reading>()
  for sight in sights.sorted_by(reading => reading.at) {
    serving = changes.last_where(change => change.at <= sight.at)?.meter else meter
    reading = Reading { ..sight, value: (sight.value % serving.capacity).abs() }
    if counter.problems(log + [reading]).is_empty() { log.push(reading) }
  }

  if log.size < 2 { return }

  whole = counter.across(log)
  expect_consistent(whole)
  expect counter.across(log[..2]).join(counter.across(log[1..])) == whole

  var narrowed = counter.between(log[0], log[log.size - 1])
  for reading in reverse log[1..log.size - 1] { narrowed = narrowed.narrow("any", reading) }
  expect narrowed == whole
}
