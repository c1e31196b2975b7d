// Which usages join, and what a join gives, where no replacement is in question.

import rolling { Counter, Meter, Mismatch, Rate, TooLarge, Unexplained, Usage }
import ../helpers { at, dial, gas, largest_halves, water }

test "usages join end to end" {
  joined = gas.between(at(0, 900), at(1, 990)).join(gas.between(at(1, 990), at(2, 40)))
  expect joined.exact() == 140
  expect joined == gas.across([at(0, 900), at(1, 990), at(2, 40)])
}

test "a gap, an overlap or another value at the seam is refused" {
  start = each(at(3, 50), at(1, 50), at(2, 51))
  expect gas.between(at(0, 0), at(2, 50)).join(gas.between(start, at(4, 90))) fails Mismatch(e)
    and e == Mismatch { counter: "gas", reason: :not_end_to_end(at(2, 50), start) }
}

test "only the same counters with the same meters join" {
  first = gas.between(at(0, 0), at(1, 50))
  second = gas.between(at(1, 50), at(2, 60))
  other = water.between(at(1, 50), at(2, 60))
  expect first.join(second.add(other)) fails Mismatch { counter: "water", reason: :missing }
  expect first.add(other).join(second) fails Mismatch { counter: "water", reason: :missing }

  impostor = Counter("gas", Meter { ..dial, capacity: 100 })
  expect first.join(impostor.between(at(1, 50), at(2, 60))) fails Mismatch {
    counter: "gas",
    reason: :different_meters,
  }
}

test "usages that are too fast together don't join" {
  daily = Counter("gas", Meter { ..dial, max_rate: Rate { amount: 1, per: 24h } })
  expect daily.between(at(0, 5), at(1, 6))
    .join(daily.between(at(1, 6), at(2, 7))) fails Unexplained {
      counter: "gas",
      problem: :too_fast(_),
    }
}

test "it doesn't matter whether usages are added or joined first" {
  early_gas = gas.between(at(0, 900), at(1, 990))
  late_gas = gas.between(at(1, 990), at(30, 40))
  early_water = water.between(at(0, 500), at(2, 30))
  late_water = water.between(at(2, 30), at(3, 35))
  expect early_gas.add(early_water).join(late_water.add(late_gas))
    == early_water.join(late_water).add(early_gas.join(late_gas))
}

test "a join names a counter that only the later usage has, or else the first that's in the way" {
  early_gas = gas.between(at(0, 0), at(1, 10))
  early_water = Counter("water", dial).between(at(0, 0), at(1, 10))
  (gas_first, water_first) = (early_gas.add(early_water), early_water.add(early_gas))
  later = gas.between(at(1, 11), at(2, 20))
  expect gas_first.join(later) fails Mismatch { counter: "gas", reason: :not_end_to_end(_, _) }
  expect water_first.join(later) fails Mismatch { counter: "water", reason: :missing }

  oil = Counter("oil", dial).between(at(1, 0), at(2, 5))
  expect each(gas_first, water_first).join(each(later.add(oil), oil.add(later))) fails Mismatch {
    counter: "oil",
    reason: :missing,
  }
}

test "usages of no counters join" { expect Usage.zero().join(Usage.zero()).exact() == 0 }

test "a join whose total doesn't fit is refused" {
  (early, late) = largest_halves()
  expect early.join(late) fails TooLarge {}
}
