import rolling { Counter, Explanation, Interval, Mark, Meter, Rate, Reading }
import ./helpers { at, dial, explained, gas, hour, range }

const resetting = Counter("gas", Meter { ..dial, can_reset: true })

test "an interval says where it is and what fits" {
  expect gas.between(at(0, 990), at(1, 40)).intervals() == [
    Interval {
      counter: "gas",
      from: Mark { at: hour(0), value: 990 },
      to: Mark { at: hour(1), value: 40 },
      explanations: [Explanation { cause: :rolled_over(1), amount: range(50, 50) }],
    },
  ]
}

test "a rollover is certain only when nothing else fits" {
  expect gas.between(at(0, 990), at(1, 40)).rollover() == :certain
  expect resetting.between(at(0, 990), at(1, 40)).rollover() == :possible
  expect resetting.between(at(0, 500), at(1, 40)).rollover() == :ruled_out
  expect gas.between(at(0, 10), at(24, 40)).rollover() == :possible
  expect gas.across([at(0, 10)]).rollover() == :ruled_out
}

test "a rollover can be certain when the amount isn't" {
  usage = gas.across([at(0, 980), at(1, 990), at(25, 40)])
  expect usage.rollover() == :certain
  expect explained(usage) == ["counted up (exactly 10)", "rolled over 1 to 3 times (50 to 2050)"]
}

test "a reading on either side can rule out an interval's explanation" {
  // A turn in 18.5 hours needs the hidden fraction, and so does a tick in one hour.
  slow = Counter("slow", Meter { ..dial, capacity: 10, max_rate: Rate { amount: 1, per: 2h } })
  start = at(0, 5)
  end = Reading { at: hour(18) + 30m, value: 5 }
  expect slow.across([start, end]).rollover() == :possible
  expect slow.across([at(-1, 4), start, end]).rollover() == :ruled_out
  expect slow.across([start, end, at(19, 6)]).rollover() == :ruled_out
}
