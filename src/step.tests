import ./meter { Rate }

fn two_digits(from: i128?, to: i128?, can_reset: Bool = false, elapsed: Duration = 1h) -> Step {
  Step {
    meter: Meter { capacity: 100, max_rate: Rate { amount: 1, per: 1s }, can_reset },
    from: Mark { at: Moment.epoch(), value: from },
    to: Mark { at: Moment.epoch() + elapsed, value: to },
  }
}

fn because(cause: Cause, least: i128, most: i128) -> Explanation {
  Explanation { cause, amount: Bounds { least, most } }
}

test "a rise is plain counting, until there's room for a whole turn too" {
  expect two_digits(10, 30).explanations(19) == []
  expect two_digits(10, 30).explanations(each(20, 119)) == [because(:counted_up, 20, 20)]
  expect two_digits(10, 30).explanations(120)
    == [because(:counted_up, 20, 20), because(:rolled_over(1), 120, 120)]
}

test "a fall is one rollover or more" {
  expect two_digits(90, 5).explanations(14) == []
  expect two_digits(90, 5).explanations(15) == [because(:rolled_over(1), 15, 15)]
  expect two_digits(90, 5).explanations(300) == [because(:rolled_over(3), 15, 215)]
}

test "a reset hides what was counted before it" {
  expect two_digits(90, 5, can_reset: true).explanations(4) == []
  expect two_digits(90, 5, can_reset: true).explanations(40)
    == [because(:rolled_over(1), 15, 15), because(:reset, 5, 40)]
  expect two_digits(10, 30, can_reset: true).explanations(40)
    == [because(:counted_up, 20, 20), because(:reset, 30, 40)]
}

test "a reset doesn't explain two values at one moment" {
  expect two_digits(90, 0, can_reset: true, elapsed: 0s).explanations(0) == []
}

test "an unknown value may be any that the meter can show" {
  expect two_digits(90, none).explanations(40)
    == [because(:counted_up, 0, 9), because(:rolled_over(1), 10, 40)]
  expect two_digits(none, 5).explanations(40)
    == [because(:counted_up, 0, 5), because(:rolled_over(1), 6, 40)]
  expect two_digits(none, none).explanations(101)
    == [because(:counted_up, 0, 99), because(:rolled_over(2), 1, 101)]
}
