// The limits of one physical meter.

// How many values a meter can show: six digits make 1_000_000, and 32 bits make 1 << 32. The upper
// limit leaves room for the arithmetic in an i128.
pub type Capacity = i128 where 1 <= it <= 1 << 120

pub data Rate { amount: Int, per: Duration } where amount >= 0 and per > 0s

// To keep the arithmetic exact, a unit is divided into as many parts as `per` has microseconds.
// The rate is then `amount` parts each microsecond.
internal fn Rate.parts_per_unit(self) -> i128 { @per.micros() }

internal fn Rate.parts_between(self, start: Moment, end: Moment) -> i128 {
  i128(@amount) * (end.micros() - start.micros())
}

// A meter shows 0 to capacity - 1, and then rolls over to 0. If it can reset, it may also go back
// to 0 at any time without notice, as a router's counters do when it restarts.
pub data Meter { capacity: Capacity, max_rate: Rate, can_reset: Bool }

// The same limits, with the rate in lowest terms. A counter keeps its meters like this, so that
// those with the same limits are equal, and measure their hidden fractions in the same parts.
internal fn Meter.reduced(self) -> Meter {
  (amount, micros) = (@max_rate.amount, @max_rate.per.micros())
  divisor = amount.gcd(micros)
  Meter { ..self, max_rate: Rate { amount: amount / divisor, per: 1us * (micros / divisor) } }
}

pub fn Meter.can_show(self, value: i128) -> Bool { 0 <= value < @capacity }
