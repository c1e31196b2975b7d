// Joins of usages whose meters have one rate, written in different ways.

import rolling { Counter, Meter, Mismatch, Rate, Replacement, Usage }
import ../helpers { at, dial, hour, join_halves, replaced }

fn limited_to(amount: Int, per: Duration) -> Counter {
  Counter("gas", Meter { ..dial, max_rate: Rate { amount, per } })
}

const readings = [at(0, 0), at(1, 50), at(2, 100)]

test "60 an hour joins 1 a minute" {
  usage = join_halves(limited_to(60, 1h), limited_to(1, 1m), readings)
  expect usage.exact() == 100
  expect "{usage.during(hour(0) + 30m, hour(0) + 90m)}" == "40 to 60, estimate 50"
}

test "61 an hour doesn't" {
  expect join_halves(limited_to(61, 1h), limited_to(1, 1m), readings) fails Mismatch {
    counter: "gas",
    reason: :different_meters,
  }
}

type Positive = Int where 1 <= it <= 1 << 29

// A meter is replaced just before these usages, and again just after. Returns their join, or none
// if it's refused, where each gives one of those three meters a rate of its own.
fn join_with(position: Int, earlier: Rate, later: Rate) -> Usage? {
  usage_with(position, earlier, 1, 2).join(usage_with(position, later, 2, 3)) catch Mismatch {
    reason: :different_meters,
    ..,
  } {
    none
  }
}

fn usage_with(position: Int, max_rate: Rate, start: Int, end: Int) -> Usage {
  var meters = [dial; 3]
  meters[position] = Meter { ..dial, max_rate, can_reset: true }
  replacements = [
    Replacement { at: hour(0), meter: meters[1] },
    Replacement { at: hour(4), meter: meters[2] },
  ]

  replaced(Counter("gas", meters[0]), replacements)
    .across(List.filled_by(end + 1 - start, i => at(start + i, 0)))
}

test "it makes no difference how a rate is written, for any meter that a usage knows" (
  amount: u32,
  micros: Positive,
  one: Positive,
  other: Positive,
) {
  position = each(0..3)
  (earlier, later) = (
    Rate { amount: Int(amount) * one, per: 1us * (micros * one) },
    Rate { amount: Int(amount) * other, per: 1us * (micros * other) },
  )
  expect join_with(position, earlier, later) == usage_with(position, earlier, 1, 3)
  expect usage_with(position, earlier, 1, 3) == usage_with(position, later, 1, 3)
}

test "rates join just if they allow the same" (earlier: Rate, later: Rate) {
  allow_the_same =
    i128(earlier.amount) * later.per.micros() == i128(later.amount) * earlier.per.micros()
  expect (join_with(each(0..3), earlier, later) is not none) == allow_the_same
}

test "every rate of 0 is the same, and the largest rates are still told apart" {
  expect join_with(1, Rate { amount: 0, per: 1h }, Rate { amount: 0, per: 7us }) is not none

  (amount, per) = (Int.max_value(), 1us * (1 << 60))
  expect join_with(1, Rate { amount, per }, Rate { amount: amount - 1, per }) is none
  expect join_with(1, Rate { amount, per }, Rate { amount, per: per - 1us }) is none
}
