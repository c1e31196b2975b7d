// When a meter's units came, in terms that the claims use. It builds on history.stet, which only
// says how many came between two marks. None of this is compiled, and it shares no arithmetic with
// the code that it judges.

part proofs/passage

import ../meter { Meter, Rate }
import ../span { Span }
import ../step { Mark, Step }
import ./history { Event, can_count }

// An event, and what readings at the start and the end of a period would have found in it.
pub spec data Passage {
  event: Event,
  // The units that came before the period, and within it.
  before: Int,
  within: Int,
  // The fraction that the meter hid at each end of the period.
  start_fraction: Int,
  end_fraction: Int,
}

// Whether the event fits the marks, and keeps to the rate before, within and after the period.
pub spec fn Passage.fits(self, meter: Meter, from: Mark, to: Mark, period: Span) -> Bool {
  (rate, span) = (meter.max_rate, clip(period, from.at, to.at))
  after = @event.amount - @before - @within
  @event.fits(meter, from, to)
    and can_move(rate, from.at, span.start, @event.start_fraction, @before, @start_fraction)
    and can_move(rate, span.start, span.end, @start_fraction, @within, @end_fraction)
    and can_move(rate, span.end, to.at, @end_fraction, after, @event.end_fraction)
}

spec fn can_move(
  rate: Rate,
  from: Moment,
  to: Moment,
  fraction: Int,
  amount: Int,
  next: Int,
) -> Bool {
  unit = rate.per.micros()
  amount >= 0 and 0 <= next < unit and 0 <= amount * unit + next - fraction <= parts(rate, from, to)
}

pub spec fn parts(rate: Rate, from: Moment, to: Moment) -> Int {
  rate.amount * (to.micros() - from.micros())
}

// The part of a period that's between two moments.
pub spec fn clip(period: Span, first: Moment, last: Moment) -> Span {
  Span { start: min(max(period.start, first), last), end: min(max(period.end, first), last) }
}

// All of one meter's marks, and a period within them.
pub spec data Course { meter: Meter, marks: List<Mark>, period: Span }

// Whether the passages, one after another, could have been the meter's first.
spec fn Course.starts_with(self, passages: [Passage]) -> Bool {
  passages.size < @marks.size
    and (every i, passage in passages { passage.fits(@meter, @marks[i], @marks[i + 1], @period) })
    and every i in 1..passages.size {
      passages[i].event.start_fraction == passages[i - 1].event.end_fraction
    }
}

pub spec fn Course.allows(self, passages: [Passage]) -> Bool {
  passages.size == @marks.size - 1 and @starts_with(passages)
}

pub spec fn counted(passages: [Passage]) -> Int { passages.sum(passage => passage.within) }

// Whether the meter can count just this amount in the period.
pub spec fn Course.can_use(self, amount: Int) -> Bool {
  any passages: [Passage] { @allows(passages) and counted(passages) == amount }
}

pub spec fn Course.has_extremes(self, least: Int, most: Int) -> Bool {
  @can_use(least) and @can_use(most) and every passages: [Passage] {
    if @allows(passages) { least <= counted(passages) <= most }
  }
}

// The least that a meter can count from one mark to the next.
pub spec fn least_amount(meter: Meter, from: Mark, to: Mark) -> Int {
  start = from.value else return 0
  end = to.value else return 0
  if start <= end { return end - start }
  if meter.can_reset and from.at < to.at { end } else { end + meter.capacity - start }
}
