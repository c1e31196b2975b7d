// Joins of usages that were made before and after a replacement was corrected.

import rolling { Counter, Meter, Mismatch, Replacement }
import ./helpers { at, dial, different_meters, gas, join_halves, replaced, replacement }

// A counter whose first meter had a capacity of 1,020, and was replaced by a dial at hour 2.
const downsized = replaced(Counter("gas", Meter { ..dial, capacity: 1020 }), [
  Replacement { ..replacement(2, 50), meter: dial },
])

test "a replacement whose time was corrected isn't counted twice" {
  readings = [at(0, 0), at(3, 80), at(5, 10)]
  mistaken = replaced(gas, [replacement(2, 100)])
  corrected = replaced(gas, [replacement(4, 100)])
  expect join_halves(mistaken, corrected, readings) fails Mismatch(e) and e == different_meters
  expect join_halves(corrected, corrected, readings).exact() == 110
}

test "a replacement that was moved past both periods isn't counted" {
  readings = [at(0, 0), at(3, 80), at(5, 90)]
  mistaken = replaced(gas, [replacement(2, 100)])
  corrected = replaced(gas, [replacement(6, 100)])
  expect join_halves(mistaken, corrected, readings) fails Mismatch(e) and e == different_meters
  expect join_halves(corrected, corrected, readings).exact() == 90
}

test "a closing that was corrected or filled in is noticed after its replacement" {
  readings = [at(0, 100), at(3, 10), at(5, 60)]
  mistaken = replaced(gas, [replacement(2, each(some(150), none))])
  corrected = replaced(gas, [replacement(2, 250)])
  expect join_halves(mistaken, corrected, readings) fails Mismatch(e) and e == different_meters
  expect join_halves(corrected, corrected, readings).exact() == 210
}

test "a corrected opening is noticed before its replacement" {
  readings = [at(0, 100), at(1, 120), at(3, 10)]
  original = replaced(gas, [replacement(2, 150)])
  changed = replaced(gas, [replacement(2, 150, opening: 5)])
  expect join_halves(original, changed, readings) fails Mismatch(e) and e == different_meters
  expect join_halves(original, original, readings).exact() == 60
}

test "a corrected capacity is noticed after its meter was replaced" {
  readings = [at(0, 950), at(3, 10), at(5, 60)]
  mistaken = replaced(gas, [replacement(2, 50)])
  expect join_halves(mistaken, downsized, readings) fails Mismatch(e) and e == different_meters
  expect join_halves(downsized, downsized, readings).exact() == 180
}

test "a counter that's described with only its new meter doesn't join a usage of the old one" {
  expect join_halves(downsized, gas, [at(0, 950), at(3, 10), at(5, 60)]) fails Mismatch(e)
    and e == different_meters
  expect join_halves(downsized, gas, [at(2, 0), at(3, 10), at(5, 60)]).exact() == 60
}

test "a replacement that was only recorded later is no correction" {
  once = replaced(gas, [replacement(2, 150)])
  twice = replaced(once, [replacement(4, 40)])
  expect join_halves(once, twice, [at(0, 100), at(3, 10), at(5, 25)]).exact() == 115
  expect join_halves(once, gas, [at(0, 100), at(3, 10), at(5, 60)]).exact() == 110
}

test "a withdrawn replacement is kept, since it may just not have been recorded yet" {
  readings = [at(0, 100), at(3, 100), at(5, 200)]
  expect join_halves(replaced(gas, [replacement(2, 150)]), gas, readings).exact() == 250
}

test "narrowing goes by what was recorded when the usage was made" {
  (first, extra, last) = (at(0, 100), at(10, 20), at(12, 150))
  current = replaced(gas, [replacement(9, 300)])
  expect gas.between(first, last).narrow("gas", extra).exact() == 1050
  expect current.between(first, last).narrow("gas", extra).exact() == 350
}

test "a stored usage remembers a replacement to come, though it's extended by one that doesn't" {
  current = replaced(gas, [replacement(4, 200)])
  var stored = current.between(at(0, 0), at(1, 50))
  stored.extend(gas.between(at(1, 50), at(2, 100)))
  expect stored.exact() == 100

  expect stored.extend(gas.between(at(2, 100), at(5, 250))) fails Mismatch(e)
    and e == different_meters

  stored.extend(current.between(at(2, 100), at(5, 30)))
  expect stored.exact() == 230
}
