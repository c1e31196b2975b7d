// Joins of usages that were made before and after a replacement was corrected.

import rolling { Counter, Meter, Mismatch, Reading, Replacement, Usage }
import ./helpers { at, dial, hour }

const different_meters = Mismatch { counter: "gas", reason: :different_meters }

fn gas(n: Int, closing: i128?, opening: i128 = 0, old_meter: Meter = dial) -> Counter {
  var counter = Counter("gas", old_meter)
  counter.replace(Replacement { at: hour(n), closing, opening, meter: dial })
  counter
}

fn join_halves(earlier: Counter, later: Counter, readings: [Reading; 3]) -> Usage {
  earlier.between(readings[0], readings[1]).join(later.between(readings[1], readings[2]))
}

test "a replacement whose time was corrected isn't counted twice" {
  readings = [at(0, 0), at(3, 80), at(5, 10)]
  expect join_halves(gas(2, 100), gas(4, 100), readings) fails Mismatch(e) and e == different_meters
  expect join_halves(gas(4, 100), gas(4, 100), readings).exact() == 110
}

test "a replacement that was moved past both periods isn't counted" {
  readings = [at(0, 0), at(3, 80), at(5, 90)]
  expect join_halves(gas(2, 100), gas(6, 100), readings) fails Mismatch(e) and e == different_meters
  expect join_halves(gas(6, 100), gas(6, 100), readings).exact() == 90
}

test "a closing that was corrected or filled in is noticed after its replacement" {
  readings = [at(0, 100), at(3, 10), at(5, 60)]
  mistaken = gas(2, each(some(150), none))
  expect join_halves(mistaken, gas(2, 250), readings) fails Mismatch(e) and e == different_meters
  expect join_halves(gas(2, 250), gas(2, 250), readings).exact() == 210
}

test "a corrected opening is noticed before its replacement" {
  readings = [at(0, 100), at(1, 120), at(3, 10)]
  expect join_halves(gas(2, 150), gas(2, 150, opening: 5), readings) fails Mismatch(e)
    and e == different_meters
  expect join_halves(gas(2, 150), gas(2, 150), readings).exact() == 60
}

test "a corrected capacity is noticed after its meter was replaced" {
  readings = [at(0, 950), at(3, 10), at(5, 60)]
  corrected = gas(2, 50, old_meter: Meter { ..dial, capacity: 1020 })
  expect join_halves(gas(2, 50), corrected, readings) fails Mismatch(e) and e == different_meters
  expect join_halves(corrected, corrected, readings).exact() == 180
}

test "a replacement that was only recorded later is no correction" {
  var current = gas(2, 150)
  current.replace(Replacement { at: hour(4), closing: 40, opening: 0 })
  expect join_halves(gas(2, 150), current, [at(0, 100), at(3, 10), at(5, 25)]).exact() == 115

  unreplaced = Counter("gas", dial)
  expect join_halves(gas(2, 150), unreplaced, [at(0, 100), at(3, 10), at(5, 60)]).exact() == 110
}

test "a withdrawn replacement is kept, since it may just not have been recorded yet" {
  readings = [at(0, 100), at(3, 100), at(5, 200)]
  expect join_halves(gas(2, 150), Counter("gas", dial), readings).exact() == 250
}

test "narrowing goes by what was recorded when the usage was made" {
  (first, extra, last) = (at(0, 100), at(10, 20), at(12, 150))
  expect Counter("gas", dial).between(first, last).narrow("gas", extra).exact() == 1050
  expect gas(9, 300).between(first, last).narrow("gas", extra).exact() == 350
}

test "a counter that's described with only its new meter doesn't join a usage of the old one" {
  replaced = gas(2, 50, old_meter: Meter { ..dial, capacity: 1020 })
  later = Counter("gas", dial).between(at(3, 10), at(5, 60))
  expect replaced.between(at(0, 950), at(3, 10)).join(later) fails Mismatch(e)
    and e == different_meters
  expect replaced.between(at(2, 0), at(3, 10)).join(later).exact() == 60
}

test "a stored usage remembers a replacement to come, though it's extended by one that doesn't" {
  (replaced, unreplaced) = (gas(4, 200), Counter("gas", dial))
  var stored = replaced.between(at(0, 0), at(1, 50))
  stored.extend(unreplaced.between(at(1, 50), at(2, 100)))
  expect stored.exact() == 100

  expect stored.extend(unreplaced.between(at(2, 100), at(5, 250))) fails Mismatch(e)
    and e == different_meters

  stored.extend(replaced.between(at(2, 100), at(5, 30)))
  expect stored.exact() == 230
}
