import rolling { Amount, Bounds, Conflict, Meter, Problem, Rate, Reading, Span, Usage }

// Three digits, which take at least ten hours to go around.
pub const dial = Meter { capacity: 1000, max_rate: Rate { amount: 100, per: 1h }, can_reset: false }

pub fn hour(n: Int) -> Moment { Moment.epoch() + 1h * n }
pub fn at(n: Int, value: i128) -> Reading { Reading { at: hour(n), value } }
pub fn hours(start: Int, end: Int) -> Span { Span { start: hour(start), end: hour(end) } }
pub fn range(least: i128, most: i128) -> Bounds { Bounds { least, most } }

pub fn amount(least: i128, most: i128, estimate: i128) -> Amount {
  Amount { bounds: range(least, most), estimate }
}

pub fn too_fast(from: Reading, to: Reading, needed: i128, allowed: i128) -> Problem {
  :too_fast(Conflict { from, to, needed, allowed })
}

// Each interval's explanations, as a line of text.
pub fn explained(usage: Usage) -> List<Text> {
  usage.intervals().map(interval => interval.explanations.map(one => "{one}").join(" or "))
}
