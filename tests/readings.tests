import rolling { Counter, Meter, Rate, Reading, Unexplained }
import ./helpers { at, dial, gas, range, too_fast }

test "a difference is exact when only one amount fits" {
  expect gas.between(at(0, 100), at(1, 150)).exact() == 50
  expect gas.between(at(0, 990), at(1, 40)).exact() == 50
  expect gas.between(at(0, 990), at(0, 990)).exact() == 0
  expect gas.across([at(0, 990)]).exact() == 0
}

test "a long gap may hide whole turns" {
  usage = gas.between(at(0, 100), at(24, 150))
  expect usage.exact() is none
  expect "{usage}" == "50 to 2050"
}

test "a reset explains a fall that a rollover can't" {
  resetting = Counter("gas", Meter { ..dial, can_reset: true })
  expect resetting.between(at(0, 500), at(1, 40)).bounds() == range(40, 100)
  expect gas.between(at(0, 500), at(1, 40)) fails Unexplained {
    counter: "gas",
    problem: :too_fast(_),
  }
}

test "every bad reading in a log is reported as it was given" {
  log = [at(0, 0), at(1, -1), at(2, 50), at(3, 700), at(4, 90), at(5, 1000), at(6, 95), at(6, 96)]
  expect gas.problems(log) == [
    :out_of_range(at(1, -1)),
    :out_of_range(at(5, 1000)),
    too_fast(at(2, 50), at(3, 700), 650, 100),
    too_fast(at(3, 700), at(4, 90), 390, 100),
    too_fast(at(6, 95), at(6, 96), 1, 0),
  ]
}

test "readings that only fit a pair at a time are reported" {
  daily = Counter("gas", Meter { ..dial, max_rate: Rate { amount: 1, per: 24h } })
  expect daily.problems([at(0, 5), at(1, 5), at(2, 6), at(3, 7)])
    == [too_fast(at(1, 5), at(3, 7), 2, 1)]
}

test "readings aren't sorted, and there has to be one" {
  expect gas.problems([at(1, 50), at(0, 10)]) == [:out_of_order(at(1, 50), at(0, 10))]
  expect gas.across([]) fails Unexplained { problem: :no_readings, .. }
}

test "a report names the counter and the readings" {
  report = Unexplained { counter: "gas", problem: too_fast(at(0, 500), at(1, 40), 540, 100) }
  expect "{report}"
    == "gas: getting from 500 at 1970-01-01T00:00:00.000Z to 40 at "
      + "1970-01-01T01:00:00.000Z takes at least 540, but the rate allows 100"
}

test "a 64-bit counter rolls over" {
  bytes = Counter("bytes", Meter { ..dial, capacity: 1 << 64 })
  expect bytes.between(at(0, u64.max_value()), at(1, 9)).exact() == 10
}

test "the fastest rate over the longest time doesn't overflow" {
  max_rate = Rate { amount: Int.max_value(), per: 1us }
  first = Reading { at: Moment.epoch() - 1us * (1 << 59), value: 0 }
  last = Reading { at: Moment.epoch() + 1us * (1 << 59), value: 0 }
  smallest = Counter("smallest", Meter { capacity: 1, max_rate, can_reset: each(false, true) })
  expect smallest.between(first, last).bounds() == range(0, i128(Int.max_value()) << 60)

  largest = Counter("largest", Meter { capacity: 1 << 120, max_rate, can_reset: false })
  expect largest.between(first, last).bounds() == range(0, 7 << 120)
}
