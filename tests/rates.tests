// One rate, written in different ways.

import rolling { Counter, Meter, Mismatch, Rate, Usage }
import ./helpers { at, dial, hour }

fn limited_to(amount: Int, per: Duration) -> Meter {
  Meter { ..dial, max_rate: Rate { amount, per } }
}

fn join_halves(earlier: Meter, later: Meter) -> Usage {
  Counter("gas", earlier)
    .between(at(0, 0), at(1, 50))
    .join(Counter("gas", later).between(at(1, 50), at(2, 100)))
}

test "60 an hour joins 1 a minute" {
  usage = join_halves(limited_to(60, 1h), limited_to(1, 1m))
  expect usage.exact() == 100
  expect "{usage.during(hour(0) + 30m, hour(0) + 90m)}" == "40 to 60, estimate 50"
}

test "61 an hour doesn't" {
  expect join_halves(limited_to(61, 1h), limited_to(1, 1m)) fails Mismatch {
    counter: "gas",
    reason: :different_meters,
  }
}
