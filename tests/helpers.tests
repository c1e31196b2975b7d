import rolling {
  Amount, Bounds, Conflict, Counter, Meter, Mismatch, Problem, Rate, Reading, Replacement, Span,
  Usage,
}

// Three digits, which take at least ten hours to go around.
pub const dial = Meter { capacity: 1000, max_rate: Rate { amount: 100, per: 1h }, can_reset: false }

pub const fastest = Meter { ..dial, max_rate: Rate { amount: Int.max_value(), per: 1us } }

// Readings at the first Moment and the last.
pub const first_of_all = at_micro(-(1 << 59), 0)
pub const last_of_all = at_micro(1 << 59, 0)

pub const gas = Counter("gas", dial)
pub const water = Counter("water", Meter { ..dial, can_reset: true })

// One digit, which ticks at most once in 10 microseconds.
pub const digit = Counter("digit", Meter {
  capacity: 10,
  max_rate: Rate { amount: 1, per: 10us },
  can_reset: false,
})

pub const different_meters = Mismatch { counter: "gas", reason: :different_meters }

pub fn hour(n: Int) -> Moment { Moment.epoch() + 1h * n }
pub fn at(n: Int, value: i128) -> Reading { Reading { at: hour(n), value } }
pub fn micro(n: Int) -> Moment { Moment.epoch() + 1us * n }
pub fn at_micro(n: Int, value: i128) -> Reading { Reading { at: micro(n), value } }
pub fn hours(start: Int, end: Int) -> Span { Span { start: hour(start), end: hour(end) } }
pub fn range(least: i128, most: i128) -> Bounds { Bounds { least, most } }

pub fn amount(least: i128, most: i128, estimate: i128) -> Amount {
  Amount { bounds: range(least, most), estimate }
}

pub fn too_fast(from: Reading, to: Reading, needed: i128, allowed: i128) -> Problem {
  :too_fast(Conflict { from, to, needed, allowed })
}

// A replacement at an hour, whose new meter starts at 0 unless it says otherwise.
pub fn replacement(n: Int, closing: i128?, opening: i128 = 0) -> Replacement {
  Replacement { at: hour(n), closing, opening }
}

pub fn replaced(take counter: Counter, replacements: [Replacement]) -> Counter {
  for one in replacements { counter.replace(one) }
  counter
}

// Joins one counter's usage up to the middle reading with another's from there on.
pub fn join_halves(earlier: Counter, later: Counter, readings: [Reading; 3]) -> Usage {
  earlier.between(readings[0], readings[1]).join(later.between(readings[1], readings[2]))
}

// Two sums that meet end to end. Each only just fits in an i128.
pub fn largest_halves() -> (Usage, Usage) {
  var early = Usage.zero(), late = Usage.zero()
  for n in 0..32 {
    early = early.add(Counter("{n}", fastest).between(first_of_all, at(0, 0)))
    late = late.add(Counter("{n}", fastest).between(at(0, 0), last_of_all))
  }

  (early, late)
}

// Each interval's explanations, as a line of text.
pub fn explained(usage: Usage) -> List<Text> {
  usage.intervals().map(interval => interval.explanations.map(one => "{one}").join(" or "))
}

// Extends a sum in which these usages come after another counter's. That one always joins, and
// learns of a replacement before its period, in it and after it, so it has the most to lose.
pub fn expect_extends_as_joined(earlier: Usage, later: Usage) {
  other = Counter("other", dial)
  before = other.between(at(1, 10), at(2, 20)).add(earlier)
  updated = replaced(other, [0, 3, 5].map(n => replacement(n, 30)))
  next = updated.between(at(2, 20), at(4, 5)).add(later)

  var stored = copy before
  stored.extend(next) catch refusal {
    expect before.join(next) fails e and "{e}" == "{refusal}"
    expect stored == before
    return
  }

  expect stored == before.join(next)
}
