// Joins by `extend`, which changes a usage where it's stored.

import rolling { Counter, Meter, Mismatch, Rate, Reading, Span, TooLarge, Unexplained, Usage }
import ../helpers { at, dial, expect_extends_as_joined, gas, largest_halves, too_fast }

const slow_water = Counter("water", Meter { ..dial, max_rate: Rate { amount: 1, per: 1h } })

fn second(n: Int, value: i128) -> Reading { Reading { at: Moment.from_seconds(n), value } }

fn seconds(start: Int, end: Int) -> Span {
  Span { start: Moment.from_seconds(start), end: Moment.from_seconds(end) }
}

// Both counters, over the second after `start`.
fn both(start: Int, from: i128, gas_to: i128, water_to: i128) -> Usage {
  gas.between(second(start, from), second(start + 1, gas_to))
    .add(slow_water.between(second(start, from), second(start + 1, water_to)))
}

test "a refusal by one counter leaves them all as they were, ready for the next join" {
  var table = Map.of_pairs([("house", both(0, 0, 1, 1))])
  expect table["house"].exact() == 2

  expect table["house"].extend(both(1, 1, 1, 2)) fails Unexplained {
    counter: "water",
    problem: :too_fast(_),
  }

  expect table["house"] == both(0, 0, 1, 1) and table["house"].coverage() == seconds(0, 1)

  table["house"].extend(both(1, 1, 1, 1))
  expect table["house"].exact() == 2 and table["house"].coverage() == seconds(0, 2)
}

test "each kind of mismatch leaves a stored usage as it was" {
  later = each(
    Usage.zero(),
    gas.between(at(1, 50), at(2, 60)).add(slow_water.across([at(1, 0)])),
    gas.between(at(1, 51), at(2, 60)),
    Counter("gas", Meter { ..dial, can_reset: true }).between(at(1, 50), at(2, 60)),
  )

  earlier = gas.between(at(0, 0), at(1, 50))
  expect earlier.join(later) fails Mismatch(_)
  expect_extends_as_joined(earlier, later)
}

test "a total that doesn't fit leaves a stored usage as it was" {
  (early, late) = largest_halves()
  expect early.join(late) fails TooLarge {}
  expect_extends_as_joined(early, late)
}

test "a stretch that's too fast is reported across the seam, and changes nothing" {
  daily = Counter("gas", Meter { ..dial, max_rate: Rate { amount: 1, per: 24h } })
  var stored = daily.across([at(0, 5), at(1, 5), at(2, 6)])
  later = daily.across([at(2, 6), at(3, 6), at(4, 7)])
  report = Unexplained { counter: "gas", problem: too_fast(at(1, 5), at(4, 7), 2, 1) }
  expect stored.join(later) fails Unexplained(e) and e == report
  expect stored.extend(later) fails Unexplained(e) and e == report
  expect stored.exact() == 1 and stored.intervals().size == 2
}
