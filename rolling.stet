// Usage from the readings of counters that roll over, reset or get replaced. It's an exact amount
// where only one is possible, and bounds otherwise.

pub module

import ./src/bounds
import ./src/meter
import ./src/step

// Describing a counter.
pub type Capacity = meter.Capacity
pub type Rate = meter.Rate
pub type Meter = meter.Meter

// What was used, and why.
pub type Bounds = bounds.Bounds
pub type Mark = step.Mark
pub type Explanation = step.Explanation
pub type Cause = step.Cause
