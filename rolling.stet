// Usage from the readings of counters that roll over, reset or get replaced. It's an exact amount
// where only one is possible, and bounds otherwise.

pub module

import ./src/amount
import ./src/bounds
import ./src/counter
import ./src/interval
import ./src/meter
import ./src/mismatch
import ./src/period
import ./src/reading
import ./src/span
import ./src/step
import ./src/usage

// Describing a counter.
pub type Capacity = meter.Capacity
pub type Rate = meter.Rate
pub type Meter = meter.Meter
pub type Counter = counter.Counter
pub type Replacement = counter.Replacement
pub type BadReplacement = counter.BadReplacement

// Readings, and what can be wrong with them.
pub type Reading = reading.Reading
pub type Unexplained = reading.Unexplained
pub type Problem = reading.Problem
pub type Conflict = reading.Conflict

// What was used, and why.
pub type Usage = usage.Usage
pub type Bounds = bounds.Bounds
pub type Interval = interval.Interval
pub type Mark = step.Mark
pub type Explanation = step.Explanation
pub type Cause = step.Cause
pub type Verdict = interval.Verdict

// What was used from one moment to another.
pub type Span = span.Span
pub type Period = period.Period
pub type Amount = amount.Amount
pub type BadPeriod = period.BadPeriod
pub type BadRemainder = period.BadRemainder

// Why usages can't be combined.
pub type Mismatch = mismatch.Mismatch
pub type MismatchReason = mismatch.MismatchReason
pub type TooLarge = mismatch.TooLarge
