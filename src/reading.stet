// What a counter showed at one moment. The value may be any integer, so that one which the meter
// can't show gets reported like any other bad reading.
pub data Reading { at: Moment, value: i128 }

pub Reading is Shown {
  fn text(self) -> Text { "{@value} at {@at}" }
}

// Readings that nothing can explain, as they were given.
pub data Unexplained { counter: Text, problem: Problem }

pub type Problem =
  | no_readings
  // The meter can't show this value.
  | out_of_range(Reading)
  // The second was given after the first, but is earlier. Sorting them would hide a clock that
  // jumped back, and could turn it into a rollover.
  | out_of_order(Reading, Reading)
  | too_fast(Conflict)

// The readings from one to another need more counting than the rate allows in that time.
pub data Conflict { from: Reading, to: Reading, needed: i128, allowed: i128 }

pub Unexplained is Shown {
  fn text(self) -> Text { "{@counter}: {@problem}" }
}

pub Problem is Shown {
  fn text(self) -> Text {
    match self {
      :no_readings => "there are no readings"
      :out_of_range(reading) => "the meter can't show {reading}"
      :out_of_order(first, second) => "{second} was given after {first}, but is earlier"
      :too_fast(Conflict { from, to, needed, allowed }) =>
        "getting from {from} to {to} takes at least {needed}, but the rate allows {allowed}"
    }
  }
}
