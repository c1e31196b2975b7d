import ./reading { Reading }

// Why a usage doesn't go with another, or with a reading. It names the counter that's in the way.
pub data Mismatch { counter: Text, reason: MismatchReason }

pub type MismatchReason =
  // Both sides of a sum have this counter.
  | counted_twice
  // A usage lacks this counter.
  | missing
  // One usage ends at the first reading, and the next starts at the second.
  | not_end_to_end(Reading, Reading)
  // The usages meet at one reading, but disagree on its meter's limits or on a replacement.
  | different_meters
  // An extra reading is before the usage starts, or after it ends.
  | outside_period(Reading)

pub Mismatch is Shown {
  fn text(self) -> Text {
    why = match @reason {
      :counted_twice => "it's in both usages, so join them instead of adding them"
      :missing => "a usage doesn't have this counter"
      :not_end_to_end(end, start) => "one usage ends with {end}, but the next starts with {start}"
      :different_meters => "the usages disagree on a meter's limits or its replacement"
      :outside_period(reading) => "{reading} is outside the usage's period"
    }

    "{@counter}: {why}"
  }
}

// The bounds of several counters add up to more than an i128 holds.
pub data TooLarge {}

pub TooLarge is Shown {
  fn text(self) -> Text { "the total is too large for an i128" }
}
