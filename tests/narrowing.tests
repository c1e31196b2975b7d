import rolling { Counter, Meter, Mismatch, Rate, Replacement, Unexplained }
import ./helpers { at, dial, explained, gas, hour, range, replaced, replacement, water }

test "an extra reading settles whether there was a rollover" {
  usage = gas.between(at(0, 100), at(12, 150))
  expect usage.bounds() == range(50, 1050)

  quiet = usage.narrow("gas", at(6, 120))
  expect quiet.exact() == 50 and quiet.rollover() == :ruled_out

  busy = usage.narrow("gas", at(6, 650))
  expect busy.exact() == 1050 and busy.rollover() == :certain
}

test "an extra reading narrows just its own counter in a sum" {
  sum = gas.between(at(0, 100), at(12, 150)).add(water.between(at(0, 500), at(2, 30)))
  expect explained(sum.narrow("water", at(1, 520))) == [
    "counted up (exactly 50) or rolled over once (exactly 1050)",
    "counted up (exactly 20)",
    "reset (30 to 100)",
  ]
}

test "an extra reading goes to the meter that was in service" {
  usage = replaced(gas, [Replacement { at: hour(2) }]).between(at(0, 500), at(4, 30))
  expect usage.bounds() == range(0, 400)
  expect usage.narrow("gas", at(1, 510)).bounds() == range(10, 310)
  expect usage.narrow("gas", at(2, 10)).bounds() == range(20, 220)
}

test "halves that could each hold a rollover don't widen the bounds" {
  slow = Counter("slow", Meter { ..dial, capacity: 10, max_rate: Rate { amount: 1, per: 2h } })
  usage = slow.between(at(0, 0), at(38, 0))
  expect usage.bounds() == range(0, 10)
  expect usage.narrow("slow", at(19, 0)).bounds() == range(0, 10)
}

test "an extra reading that doesn't belong or doesn't fit is reported" {
  usage = gas.between(at(0, 100), at(2, 150))
  expect usage.narrow("water", at(1, 120)) fails Mismatch { counter: "water", reason: :missing }
  outside = at(each(-1, 3), 120)
  expect usage.narrow("gas", outside) fails Mismatch(e)
    and e == Mismatch { counter: "gas", reason: :outside_period(outside) }
  expect usage.narrow("gas", at(1, 1000)) fails Unexplained(e)
    and e == Unexplained { counter: "gas", problem: :out_of_range(at(1, 1000)) }

  expect usage.narrow("gas", each(at(1, 90), at(0, 101), at(2, 151))) fails Unexplained {
    problem: :too_fast(_),
    ..,
  }
}

test "narrowing goes by what was recorded when the usage was made" {
  (first, extra, last) = (at(0, 100), at(10, 20), at(12, 150))
  current = replaced(gas, [replacement(9, 300)])
  expect gas.between(first, last).narrow("gas", extra).exact() == 1050
  expect current.between(first, last).narrow("gas", extra).exact() == 350
}
