// Joins of usages that were made before and after a replacement was corrected or withdrawn.

import rolling { Counter, Meter, Mismatch, Replacement }
import ../helpers {
  at, at_micro, dial, different_meters, digit, gas, join_halves, micro, replaced, replacement,
}

// A counter whose first meter had a capacity of 1,020, and was replaced by a dial at hour 2.
const downsized = replaced(Counter("gas", Meter { ..dial, capacity: 1020 }), [
  Replacement { ..replacement(2, 50), meter: dial },
])

test "a replacement whose time was corrected isn't counted twice" {
  readings = [at(0, 0), at(3, 80), at(5, 10)]
  mistaken = replaced(gas, [replacement(2, 100)])
  corrected = replaced(gas, [replacement(4, 100)])
  expect join_halves(mistaken, corrected, readings) fails Mismatch(e) and e == different_meters
  expect join_halves(corrected, corrected, readings).exact() == 110
}

test "a replacement that was moved past both periods isn't counted" {
  readings = [at(0, 0), at(3, 80), at(5, 90)]
  mistaken = replaced(gas, [replacement(2, 100)])
  corrected = replaced(gas, [replacement(6, 100)])
  expect join_halves(mistaken, corrected, readings) fails Mismatch(e) and e == different_meters
  expect join_halves(corrected, corrected, readings).exact() == 90
}

test "a closing that was corrected or filled in is noticed after its replacement" {
  readings = [at(0, 100), at(3, 10), at(5, 60)]
  mistaken = replaced(gas, [replacement(2, each(some(150), none))])
  corrected = replaced(gas, [replacement(2, 250)])
  expect join_halves(mistaken, corrected, readings) fails Mismatch(e) and e == different_meters
  expect join_halves(corrected, corrected, readings).exact() == 210
}

test "a corrected opening is noticed before its replacement" {
  readings = [at(0, 100), at(1, 120), at(3, 10)]
  original = replaced(gas, [replacement(2, 150)])
  changed = replaced(gas, [replacement(2, 150, opening: 5)])
  expect join_halves(original, changed, readings) fails Mismatch(e) and e == different_meters
  expect join_halves(original, original, readings).exact() == 60
}

test "a corrected capacity is noticed after its meter was replaced" {
  readings = [at(0, 950), at(3, 10), at(5, 60)]
  mistaken = replaced(gas, [replacement(2, 50)])
  expect join_halves(mistaken, downsized, readings) fails Mismatch(e) and e == different_meters
  expect join_halves(downsized, downsized, readings).exact() == 180
}

test "a counter that's described with only its new meter doesn't join a usage of the old one" {
  expect join_halves(downsized, gas, [at(0, 950), at(3, 10), at(5, 60)]) fails Mismatch(e)
    and e == different_meters
  expect join_halves(downsized, gas, [at(2, 0), at(3, 10), at(5, 60)]).exact() == 60
}

test "a withdrawn replacement is kept, since it may just not have been recorded yet" {
  readings = [at(0, 100), at(3, 100), at(5, 200)]
  expect join_halves(replaced(gas, [replacement(2, 150)]), gas, readings).exact() == 250
}

test "usages that disagree on an opening don't join" {
  recorded = Replacement { at: micro(0), opening: 0 }
  later = replaced(digit, [recorded]).between(at_micro(50, 1), at_micro(60, 1))
  other_value = replaced(digit, [Replacement { ..recorded, opening: 1 }])
  other_time = replaced(digit, [Replacement { at: micro(-1), opening: 1 }])
  (counter, start) = each((digit, -1), (other_value, -1), (other_value, 40), (other_time, -2))
  earlier = counter.between(at_micro(start, 1), at_micro(50, 1))
  expect earlier.join(later) fails Mismatch { counter: "digit", reason: :different_meters }
}

test "a later replacement doesn't hide a disagreement on an opening" {
  recorded = Replacement { at: micro(0), opening: 0 }
  later = replaced(digit, [recorded]).between(at_micro(50, 1), at_micro(60, 1))
  before = each(
    digit,
    replaced(digit, [Replacement { at: micro(-500), opening: 7 }]),
    replaced(digit, [Replacement { ..recorded, opening: 1 }]),
  )

  counter = replaced(before, [Replacement { at: micro(20), opening: 1 }])
  earlier = counter.between(at_micro(each(-1, 1), 1), at_micro(50, 1))
  expect earlier.join(later) fails Mismatch { counter: "digit", reason: :different_meters }
}

test "usages that disagree on a closing don't join" {
  recorded = Replacement { at: micro(50), closing: 1 }
  earlier = replaced(digit, [recorded]).between(at_micro(0, 1), at_micro(10, 1))
  other_value = replaced(digit, [Replacement { ..recorded, closing: 2 }])
  other_time = replaced(digit, [Replacement { ..recorded, at: micro(51) }])
  (counter, end) = each((digit, 50), (other_value, 20), (other_value, 60), (other_time, 20))
  later = counter.between(at_micro(10, 1), at_micro(end, 1))
  expect earlier.join(later) fails Mismatch { counter: "digit", reason: :different_meters }
}
