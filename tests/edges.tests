// A meter's opening and closing values, where they're outside a usage's period.

import rolling { Mismatch, Replacement, Unexplained }
import ./helpers { at_micro, digit, micro, range, replaced, too_fast }

test "an opening before the period narrows the bounds" {
  expect digit.between(at_micro(1, 1), at_micro(92, 1)).bounds() == range(0, 10)

  counter = replaced(digit, [Replacement { at: micro(0), opening: 0 }])
  usage = counter.between(at_micro(1, 1), at_micro(92, 1))
  expect usage.exact() == 0 and usage.rollover() == :ruled_out
}

test "across, join and narrow all refuse readings that an opening rules out" {
  counter = replaced(digit, [Replacement { at: micro(0), opening: 0 }])
  (first, middle, last) = (at_micro(1, 1), at_micro(2, 2), at_micro(13, 2))
  report = Unexplained { counter: "digit", problem: too_fast(at_micro(0, 0), middle, 2, 1) }
  expect counter.across([first, middle, last]) fails e and e == report
  expect counter.between(first, last).narrow("digit", middle) fails Unexplained(e) and e == report
  expect digit.across([first, middle, last]).join(counter.across([last])) fails Unexplained(e)
    and e == report
}

test "a join keeps an opening that only one of the usages knew of" {
  stale = each(digit, replaced(digit, [Replacement { at: micro(-500), opening: 7 }]))
  counter = replaced(stale, [Replacement { at: micro(0), opening: 0 }])
  (first, middle, last) = (at_micro(1, 1), at_micro(92, 1), at_micro(93, 1))
  whole = counter.across([first, middle, last])
  expect stale.between(first, middle).join(counter.between(middle, last)) == whole
  expect counter.between(first, middle).join(stale.between(middle, last)) == whole
  expect counter.between(at_micro(-5, 3), middle).join(stale.between(middle, last))
    == counter.across([at_micro(-5, 3), middle, last])
}

test "usages that disagree on an opening don't join" {
  recorded = Replacement { at: micro(0), opening: 0 }
  later = replaced(digit, [recorded]).between(at_micro(50, 1), at_micro(60, 1))
  other_value = replaced(digit, [Replacement { ..recorded, opening: 1 }])
  other_time = replaced(digit, [Replacement { at: micro(-1), opening: 1 }])
  (counter, start) = each((digit, -1), (other_value, -1), (other_value, 40), (other_time, -2))
  earlier = counter.between(at_micro(start, 1), at_micro(50, 1))
  expect earlier.join(later) fails Mismatch { counter: "digit", reason: :different_meters }
}

test "a later replacement doesn't hide a disagreement on an opening" {
  recorded = Replacement { at: micro(0), opening: 0 }
  later = replaced(digit, [recorded]).between(at_micro(50, 1), at_micro(60, 1))
  before = each(
    digit,
    replaced(digit, [Replacement { at: micro(-500), opening: 7 }]),
    replaced(digit, [Replacement { ..recorded, opening: 1 }]),
  )

  counter = replaced(before, [Replacement { at: micro(20), opening: 1 }])
  earlier = counter.between(at_micro(each(-1, 1), 1), at_micro(50, 1))
  expect earlier.join(later) fails Mismatch { counter: "digit", reason: :different_meters }
}

test "a closing after the period narrows the bounds" {
  expect digit.between(at_micro(0, 0), at_micro(91, 0)).bounds() == range(0, 10)

  counter = replaced(digit, [Replacement { at: micro(92), closing: 1 }])
  usage = counter.between(at_micro(0, 0), at_micro(91, 0))
  expect usage.exact() == 0 and usage.rollover() == :ruled_out
}

test "across, join and narrow all refuse readings that a closing rules out" {
  counter = replaced(digit, [Replacement { at: micro(13), closing: 2 }])
  (first, middle, last) = (at_micro(0, 0), at_micro(11, 0), at_micro(12, 1))
  report = Unexplained { counter: "digit", problem: too_fast(middle, at_micro(13, 2), 2, 1) }
  expect counter.across([first, middle, last]) fails e and e == report
  expect counter.between(first, last).narrow("digit", middle) fails Unexplained(e) and e == report
  expect counter.between(first, at_micro(1, 0))
      .join(digit.across([at_micro(1, 0), middle, last])) fails Unexplained(e)
    and e == report
}

test "a join keeps a closing that only one of the usages knew of" {
  counter = replaced(digit, [Replacement { at: micro(92), closing: 1 }])
  (first, middle, last) = (at_micro(0, 0), at_micro(91, 0), at_micro(91, 0))
  whole = counter.across([first, middle, last])
  expect digit.between(first, middle).join(counter.between(middle, last)) == whole
  expect counter.between(first, middle).join(digit.between(middle, last)) == whole
}

test "usages that disagree on a closing don't join" {
  recorded = Replacement { at: micro(50), closing: 1 }
  earlier = replaced(digit, [recorded]).between(at_micro(0, 1), at_micro(10, 1))
  other_value = replaced(digit, [Replacement { ..recorded, closing: 2 }])
  other_time = replaced(digit, [Replacement { ..recorded, at: micro(51) }])
  (counter, end) = each((digit, 50), (other_value, 20), (other_value, 60), (other_time, 20))
  later = counter.between(at_micro(10, 1), at_micro(end, 1))
  expect earlier.join(later) fails Mismatch { counter: "digit", reason: :different_meters }
}
