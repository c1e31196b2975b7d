// Counters whose meters were replaced, within a usage's period or outside it.

import rolling { Explanation, Interval, Mark, Meter, Rate, Replacement, Unexplained }
import ./helpers {
  at, at_micro, dial, digit, explained, gas, hour, micro, range, replaced, too_fast,
}

const recorded = Replacement { at: hour(2), closing: 560, opening: 3 }

test "a replacement with both of its values keeps the amount exact" {
  usage = replaced(gas, [recorded]).between(at(1, 500), at(3, 43))
  expect usage.exact() == 100
  expect usage.rollover() == :ruled_out
  expect explained(usage) == ["counted up (exactly 60)", "replaced", "counted up (exactly 40)"]
}

test "a replacement's interval goes from its closing to its opening, and counts nothing" {
  expect replaced(gas, [recorded]).between(at(1, 500), at(3, 43)).intervals()[1] == Interval {
    counter: "gas",
    from: Mark { at: hour(2), value: 560 },
    to: Mark { at: hour(2), value: 3 },
    explanations: [Explanation { cause: :replaced, amount: range(0, 0) }],
  }
}

test "a value that wasn't written down leaves bounds" {
  no_closing = replaced(gas, [Replacement { ..recorded, closing: none }])
  expect no_closing.between(at(1, 500), at(3, 43)).bounds() == range(40, 140)

  no_opening = replaced(gas, [Replacement { ..recorded, opening: none }])
  expect no_opening.between(at(1, 500), at(3, 43)).bounds() == range(60, 160)
}

test "a meter that was never read still counts" {
  counter = replaced(gas, [recorded, Replacement { at: hour(3), closing: 53, opening: 0 }])
  expect counter.between(at(1, 500), at(4, 7)).exact() == 60 + 50 + 7
}

test "each meter has its own limits, which the next one inherits" {
  larger = Meter { ..dial, capacity: 10_000, max_rate: Rate { amount: 2000, per: 1h } }
  counter = replaced(gas, [Replacement { ..recorded, meter: larger }, Replacement { at: hour(9) }])
  expect counter.between(at(1, 500), at(3, 1503)).exact() == 1560
  expect counter.between(at(10, 9000), at(11, 500)).exact() == 1500
  expect counter.problems([at(1, 1503)]) == [:out_of_range(at(1, 1503))]
}

test "a reading at the moment of a replacement is of the new meter" {
  counter = replaced(gas, [recorded])
  expect counter.between(at(1, 500), at(2, 3)).exact() == 60
  expect counter.between(at(2, 3), at(3, 43)).exact() == 40
  expect counter.problems([at(1, 500), at(2, 560)]) == [too_fast(at(2, 3), at(2, 560), 557, 0)]
}

test "a replacement outside the period adds nothing, but the readings have to agree with it" {
  counter = replaced(gas, [recorded])
  expect counter.between(at(0, 490), at(1, 500)).exact() == 10
  expect counter.between(at(3, 43), at(4, 50)).exact() == 7
  expect counter.problems([at(0, 90), at(1, 100)]) == [too_fast(at(1, 100), at(2, 560), 460, 100)]
  expect counter.problems([at(3, 600), at(4, 610)]) == [too_fast(at(2, 3), at(3, 600), 597, 100)]
}

test "the problems of every meter are listed, oldest meter first" {
  expect replaced(gas, [recorded]).problems([at(0, 100), at(1, -1), at(3, 600), at(4, 1000)]) == [
    :out_of_range(at(1, -1)),
    too_fast(at(0, 100), at(2, 560), 460, 200),
    :out_of_range(at(4, 1000)),
    too_fast(at(2, 3), at(3, 600), 597, 100),
  ]
}

test "a bad replacement is refused, and changes nothing" {
  var counter = replaced(gas, [recorded])
  expect counter.replace(Replacement { at: hour(each(1, 2)) }) fails :not_after_previous(_)
  expect counter.replace(Replacement { at: hour(3), closing: 1000 }) fails :out_of_range(_)
  expect counter.replace(Replacement { at: hour(3), opening: -1 }) fails :out_of_range(_)
  expect counter.between(at(1, 500), at(4, 43)).exact() == 100
}

test "the old meter's last value, given as a reading, makes a false certain rollover" {
  counter = replaced(gas, [Replacement { at: hour(24), closing: 700 }])
  mistaken = counter.across([at(20, 600), at(24, 700), at(28, 20)])
  expect mistaken.exact() == 420 and mistaken.rollover() == :certain

  usage = counter.between(at(20, 600), at(28, 20))
  expect usage.bounds() == range(100, 500) and usage.rollover() == :possible
}

test "usages are equal just if they know the same of the nearest replacements" {
  nearest = Replacement { at: hour(2), closing: 150, opening: 0 }
  older = Replacement { at: hour(0), closing: 7, opening: 0 }
  usage = replaced(gas, [nearest]).between(at(3, 10), at(4, 20))
  corrected = replaced(gas, [Replacement { ..nearest, closing: 250 }]).between(at(3, 10), at(4, 20))
  with_older = replaced(gas, [older, nearest]).between(at(3, 10), at(4, 20))
  expect [usage, corrected, with_older].all(one => one.exact() == 10)
  expect corrected != usage and with_older == usage
}

test "an opening before the period narrows the bounds" {
  expect digit.between(at_micro(1, 1), at_micro(92, 1)).bounds() == range(0, 10)

  counter = replaced(digit, [Replacement { at: micro(0), opening: 0 }])
  usage = counter.between(at_micro(1, 1), at_micro(92, 1))
  expect usage.exact() == 0 and usage.rollover() == :ruled_out
}

test "across, join and narrow all refuse readings that an opening rules out" {
  counter = replaced(digit, [Replacement { at: micro(0), opening: 0 }])
  (first, middle, last) = (at_micro(1, 1), at_micro(2, 2), at_micro(13, 2))
  report = Unexplained { counter: "digit", problem: too_fast(at_micro(0, 0), middle, 2, 1) }
  expect counter.across([first, middle, last]) fails e and e == report
  expect counter.between(first, last).narrow("digit", middle) fails Unexplained(e) and e == report
  expect digit.across([first, middle, last]).join(counter.across([last])) fails Unexplained(e)
    and e == report
}

test "a closing after the period narrows the bounds" {
  expect digit.between(at_micro(0, 0), at_micro(91, 0)).bounds() == range(0, 10)

  counter = replaced(digit, [Replacement { at: micro(92), closing: 1 }])
  usage = counter.between(at_micro(0, 0), at_micro(91, 0))
  expect usage.exact() == 0 and usage.rollover() == :ruled_out
}

test "across, join and narrow all refuse readings that a closing rules out" {
  counter = replaced(digit, [Replacement { at: micro(13), closing: 2 }])
  (first, middle, last) = (at_micro(0, 0), at_micro(11, 0), at_micro(12, 1))
  report = Unexplained { counter: "digit", problem: too_fast(middle, at_micro(13, 2), 2, 1) }
  expect counter.across([first, middle, last]) fails e and e == report
  expect counter.between(first, last).narrow("digit", middle) fails Unexplained(e) and e == report
  expect counter.between(first, at_micro(1, 0))
      .join(digit.across([at_micro(1, 0), middle, last])) fails Unexplained(e)
    and e == report
}
