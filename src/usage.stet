// The difference between readings, as a value.

import ./bounds { Bounds }
import ./run { Run }

// What a counter counted from one reading to a later one.
pub type Usage { run: Run }

pub Usage is Equal

internal fn Usage.of_run(take run: Run) -> Usage { Usage { run } }

// The least and the most that can have been used.
pub fn Usage.bounds(self) -> Bounds { @run.bounds() }

// Returns the amount, if only one fits the readings.
pub fn Usage.exact(self) -> i128? { @bounds().exact() }

pub Usage is Shown {
  fn text(self) -> Text { "{@bounds()}" }
}
