// Sums that are put together in any order.

import rolling { Counter, Mismatch, Usage }
import ./helpers { at, dial, hour }

// Counter n counts n in each hour.
fn hourly(n: u8, start: Int = 0) -> Usage {
  Counter("{n}", dial)
    .between(at(start, Int(n % 100) * start), at(start + 1, Int(n % 100) * (start + 1)))
}

fn names(usage: Usage) -> List<Text> { usage.during(hour(0), hour(1)).counters.keys() }

type Addition = on_left(u8) | on_right(u8)

// A sum, and the counters that it should list.
fn total(additions: [Addition]) -> (Usage, List<u8>) {
  var sum = Usage.zero(), order = List<u8>()
  for addition in additions {
    match addition {
      :on_left(n) if not order.has(n) => (sum, order) = (hourly(n).add(sum), [n] + order)
      :on_right(n) if not order.has(n) => (sum, order) = (sum.add(hourly(n)), order + [n])
      else => {}
    }
  }

  (sum, order)
}

test "a sum has the left side's counters and then the right's, or names the right's first repeat" (
  one: List<Addition>,
  other: List<Addition>,
) {
  (left, left_order) = total(one)
  (right, right_order) = total(other)
  if right_order.first_where(n => left_order.has(n)) is some(repeat) {
    expect left.add(right) fails Mismatch(e)
      and e == Mismatch { counter: "{repeat}", reason: :counted_twice }
    return
  }

  (sum, order) = (left.add(right), left_order + right_order)
  expect names(sum) == order.map(n => "{n}")
  expect sum.intervals().map(interval => interval.counter) == names(sum)
  expect sum.exact() == order.sum(n => Int(n % 100))
  expect sum == right.add(left) and (sum == left) == right_order.is_empty()
}

test "each counter of a sum is found again, to be narrowed or joined" (additions: List<Addition>) {
  (sum, order) = total(additions)
  var next = Usage.zero(), whole = Usage.zero()
  for n in order.sorted() {
    expect sum.narrow("{n}", at(0, 0)).bounds() == sum.bounds()
    expect sum.narrow("{n}", at(1, Int(n % 100))) != sum
    next = next.add(hourly(n, start: 1))
    whole = whole.add(hourly(n).join(hourly(n, start: 1)))
  }

  expect sum.join(next) == whole and names(sum.join(next)) == names(sum)
}
