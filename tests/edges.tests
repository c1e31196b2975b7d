// A meter's opening and closing values, where they're outside a usage's period.

import rolling { Counter, Meter, Mismatch, Rate, Reading, Replacement, Unexplained }
import ./helpers { range, too_fast }

// One digit, which ticks at most once in 10 microseconds.
const digit = Meter { capacity: 10, max_rate: Rate { amount: 1, per: 10us }, can_reset: false }
const unreplaced = Counter("digit", digit)

fn micro(n: Int) -> Moment { Moment.epoch() + 1us * n }
fn at(n: Int, value: i128) -> Reading { Reading { at: micro(n), value } }

fn opened(n: Int, value: i128, take counter: Counter = unreplaced) -> Counter {
  counter.replace(Replacement { at: micro(n), opening: value })
  counter
}

test "an opening before the period narrows the bounds" {
  expect unreplaced.between(at(1, 1), at(92, 1)).bounds() == range(0, 10)

  usage = opened(0, 0).between(at(1, 1), at(92, 1))
  expect usage.exact() == 0 and usage.rollover() == :ruled_out
}

test "across, join and narrow all refuse readings that an opening rules out" {
  counter = opened(0, 0)
  (first, middle, last) = (at(1, 1), at(2, 2), at(13, 2))
  report = Unexplained { counter: "digit", problem: too_fast(at(0, 0), middle, 2, 1) }
  expect counter.across([first, middle, last]) fails e and e == report
  expect counter.between(first, last).narrow("digit", middle) fails Unexplained(e) and e == report
  expect unreplaced.across([first, middle, last]).join(counter.across([last])) fails Unexplained(e)
    and e == report
}

test "a join keeps an opening that only one of the usages knew of" {
  stale = each(unreplaced, opened(-500, 7))
  counter = opened(0, 0, stale)
  (first, middle, last) = (at(1, 1), at(92, 1), at(93, 1))
  whole = counter.across([first, middle, last])
  expect stale.between(first, middle).join(counter.between(middle, last)) == whole
  expect counter.between(first, middle).join(stale.between(middle, last)) == whole
  expect counter.between(at(-5, 3), middle).join(stale.between(middle, last))
    == counter.across([at(-5, 3), middle, last])
}

test "usages that disagree on an opening don't join" {
  later = opened(0, 0).between(at(50, 1), at(60, 1))
  earlier = each(
    unreplaced.between(at(-1, 1), at(50, 1)),
    opened(0, 1).between(at(-1, 1), at(50, 1)),
    opened(0, 1).between(at(40, 1), at(50, 1)),
    opened(-1, 1).between(at(-2, 1), at(50, 1)),
  )

  expect earlier.join(later) fails Mismatch { counter: "digit", reason: :different_meters }
}

test "a later replacement doesn't hide a disagreement on an opening" {
  later = opened(0, 0).between(at(50, 1), at(60, 1))
  counter = opened(20, 1, each(unreplaced, opened(-500, 7), opened(0, 1)))
  earlier = counter.between(at(each(-1, 1), 1), at(50, 1))
  expect earlier.join(later) fails Mismatch { counter: "digit", reason: :different_meters }
}

fn closed(n: Int, value: i128) -> Counter {
  var counter = unreplaced
  counter.replace(Replacement { at: micro(n), closing: value })
  counter
}

test "a closing after the period narrows the bounds" {
  expect unreplaced.between(at(0, 0), at(91, 0)).bounds() == range(0, 10)

  usage = closed(92, 1).between(at(0, 0), at(91, 0))
  expect usage.exact() == 0 and usage.rollover() == :ruled_out
}

test "across, join and narrow all refuse readings that a closing rules out" {
  counter = closed(13, 2)
  (first, middle, last) = (at(0, 0), at(11, 0), at(12, 1))
  report = Unexplained { counter: "digit", problem: too_fast(middle, at(13, 2), 2, 1) }
  expect counter.across([first, middle, last]) fails e and e == report
  expect counter.between(first, last).narrow("digit", middle) fails Unexplained(e) and e == report
  expect counter.between(first, at(1, 0))
      .join(unreplaced.across([at(1, 0), middle, last])) fails Unexplained(e)
    and e == report
}

test "a join keeps a closing that only one of the usages knew of" {
  counter = closed(92, 1)
  (first, middle, last) = (at(0, 0), at(91, 0), at(91, 0))
  whole = counter.across([first, middle, last])
  expect unreplaced.between(first, middle).join(counter.between(middle, last)) == whole
  expect counter.between(first, middle).join(unreplaced.between(middle, last)) == whole
}

test "usages that disagree on a closing don't join" {
  earlier = closed(50, 1).between(at(0, 1), at(10, 1))
  later = each(
    unreplaced.between(at(10, 1), at(50, 1)),
    closed(50, 2).between(at(10, 1), at(20, 1)),
    closed(50, 2).between(at(10, 1), at(60, 1)),
    closed(51, 1).between(at(10, 1), at(20, 1)),
  )

  expect earlier.join(later) fails Mismatch { counter: "digit", reason: :different_meters }
}
