// The limits of one physical meter.

part proofs/meter

// How many values a meter can show: six digits make 1_000_000, and 32 bits make 1 << 32. The upper
// limit leaves room for the arithmetic in an i128.
pub type Capacity = i128 where 1 <= it <= 1 << 120

pub data Rate { amount: Int, per: Duration } where amount >= 0 and per > 0s

// To keep the arithmetic exact, a unit is divided into as many parts as `per` has microseconds.
// The rate is then `amount` parts each microsecond.
internal fn Rate.parts_per_unit(self) -> i128 { @per.micros() }

internal fn Rate.parts_between(self, start: Moment, end: Moment) -> i128 {
  i128(@amount) * (end.micros() - start.micros())
}

// A meter shows 0 to capacity - 1, and then rolls over to 0. If it can reset, it may also go back
// to 0 at any time without notice, as a router's counters do when it restarts.
pub data Meter { capacity: Capacity, max_rate: Rate, can_reset: Bool }

// The same limits, with the rate in lowest terms. A counter keeps its meters like this, so that
// those with the same limits are equal, and measure their hidden fractions in the same parts.
internal fn Meter.reduced(self) -> Meter {
  claim never panics
  claim have_same_limits(result, self) and is_in_lowest_terms(result.max_rate)

  (amount, micros) = (@max_rate.amount, @max_rate.per.micros())
  divisor = amount.gcd(micros)
  proof divides_out(amount, micros)
  Meter { ..self, max_rate: Rate { amount: amount / divisor, per: 1us * (micros / divisor) } }
}

spec fn have_same_limits(one: Meter, other: Meter) -> Bool {
  one.capacity == other.capacity
    and one.can_reset == other.can_reset
    and one.max_rate.amount * other.max_rate.per.micros()
      == other.max_rate.amount * one.max_rate.per.micros()
}

// However two meters' rates were written, counters keep them as equal just if their limits are.
internal proof fn reduce_alike(one: Meter, other: Meter) {
  claim (one.reduced() == other.reduced()) == have_same_limits(one, other)

  (first, second) = (one.reduced().max_rate, other.reduced().max_rate)
  if first.amount * second.per.micros() == second.amount * first.per.micros() {
    is_unique(first, second)
  }
}

pub fn Meter.can_show(self, value: i128) -> Bool { 0 <= value < @capacity }
