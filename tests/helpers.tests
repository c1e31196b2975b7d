import rolling {
  Amount, Bounds, Conflict, Counter, Meter, Replacement, Problem, Rate, Reading, Span, Usage,
}

// Three digits, which take at least ten hours to go around.
pub const dial = Meter { capacity: 1000, max_rate: Rate { amount: 100, per: 1h }, can_reset: false }

pub fn hour(n: Int) -> Moment { Moment.epoch() + 1h * n }
pub fn at(n: Int, value: i128) -> Reading { Reading { at: hour(n), value } }
pub fn hours(start: Int, end: Int) -> Span { Span { start: hour(start), end: hour(end) } }
pub fn range(least: i128, most: i128) -> Bounds { Bounds { least, most } }

pub fn amount(least: i128, most: i128, estimate: i128) -> Amount {
  Amount { bounds: range(least, most), estimate }
}

pub fn too_fast(from: Reading, to: Reading, needed: i128, allowed: i128) -> Problem {
  :too_fast(Conflict { from, to, needed, allowed })
}

// Each interval's explanations, as a line of text.
pub fn explained(usage: Usage) -> List<Text> {
  usage.intervals().map(interval => interval.explanations.map(one => "{one}").join(" or "))
}

// Extends a sum in which these usages come after another counter's. That one always joins, and
// learns of a replacement before its period, in it and after it, so it has the most to lose.
pub fn expect_extends_as_joined(earlier: Usage, later: Usage) {
  var other = Counter("other", dial)
  before = other.between(at(1, 10), at(2, 20)).add(earlier)
  for n in [0, 3, 5] {
    other.replace(Replacement { at: hour(n), closing: 30, opening: 0 })
  }

  next = other.between(at(2, 20), at(4, 5)).add(later)

  var stored = copy before
  stored.extend(next) catch refusal {
    expect before.join(next) fails e and "{e}" == "{refusal}"
    expect stored == before
    return
  }

  expect stored == before.join(next)
}
