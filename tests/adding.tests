// Sums of the usages of different counters.

import rolling { Counter, Mismatch, TooLarge, Usage }
import ./helpers {
  at, dial, fastest, first_of_all, gas, hour, largest_halves, last_of_all, range, water,
}

test "usages add across counters, and keep their explanations" {
  sum = Usage.zero()
    .add(gas.between(at(0, 990), at(1, 40)))
    .add(water.between(at(0, 500), at(2, 30)))
  expect sum.bounds() == range(80, 250)
  expect sum.rollover() == :certain
  expect sum.intervals().map(interval => interval.counter) == ["gas", "water"]
}

test "a rollover that's possible in any counter is possible in their sum" {
  (brief, long) = (gas.between(at(0, 10), at(1, 40)), water.between(at(0, 10), at(24, 40)))
  expect brief.rollover() == :ruled_out
  expect brief.add(long).rollover() == :possible and long.add(brief).rollover() == :possible
}

test "a counter isn't added twice" {
  usage = gas.between(at(0, 0), at(1, 50))
  sum = usage.add(water.between(at(0, 0), at(1, 50)))
  expect sum.add(usage) fails Mismatch { counter: "gas", reason: :counted_twice }
}

test "a sum that doesn't fit is refused" {
  (early, _) = largest_halves()
  more = Counter("one more", fastest).between(first_of_all, last_of_all)
  expect early.add(more) fails TooLarge {}
}

// Counter n counts n in each hour.
fn hourly(n: u8, start: Int = 0) -> Usage {
  Counter("{n}", dial)
    .between(at(start, Int(n % 100) * start), at(start + 1, Int(n % 100) * (start + 1)))
}

fn names(usage: Usage) -> List<Text> { usage.during(hour(0), hour(1)).counters.keys() }

type Addition = on_left(u8) | on_right(u8)

// A sum, and the counters that it should list.
fn total(additions: [Addition]) -> (Usage, List<u8>) {
  var sum = Usage.zero(), order = List<u8>()
  for addition in additions {
    match addition {
      :on_left(n) if not order.has(n) => (sum, order) = (hourly(n).add(sum), [n] + order)
      :on_right(n) if not order.has(n) => (sum, order) = (sum.add(hourly(n)), order + [n])
      else => {}
    }
  }

  (sum, order)
}

test "a sum has the left side's counters and then the right's, or names the right's first repeat" (
  one: List<Addition>,
  other: List<Addition>,
) {
  (left, left_order) = total(one)
  (right, right_order) = total(other)
  if right_order.first_where(n => left_order.has(n)) is some(repeat) {
    expect left.add(right) fails Mismatch(e)
      and e == Mismatch { counter: "{repeat}", reason: :counted_twice }
    return
  }

  (sum, order) = (left.add(right), left_order + right_order)
  expect names(sum) == order.map(n => "{n}")
  expect sum.intervals().map(interval => interval.counter) == names(sum)
  expect sum.exact() == order.sum(n => Int(n % 100))
  expect sum == right.add(left) and (sum == left) == right_order.is_empty()
}

test "each counter of a sum is found again, to be narrowed or joined" (additions: List<Addition>) {
  (sum, order) = total(additions)
  var next = Usage.zero(), whole = Usage.zero()
  for n in order.sorted() {
    expect sum.narrow("{n}", at(0, 0)).bounds() == sum.bounds()
    expect sum.narrow("{n}", at(1, Int(n % 100))) != sum
    next = next.add(hourly(n, start: 1))
    whole = whole.add(hourly(n).join(hourly(n, start: 1)))
  }

  expect sum.join(next) == whole and names(sum.join(next)) == names(sum)
}
