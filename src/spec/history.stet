// What a meter can really do, in terms that the claims use. None of this is compiled, and it shares
// no arithmetic with the code that it judges.

part proofs/history

import ../meter { Meter }
import ../step { Explanation, Mark }

// What happened between two marks.
pub spec data Event {
  // What the meter showed at each end.
  start: Int,
  end: Int,
  // The fraction of a unit that it hid at each end, over the microseconds in its rate's `per`.
  start_fraction: Int = 0,
  end_fraction: Int = 0,
  amount: Int,
  rollovers: Int,
  was_reset: Bool,
}

// Whether the event takes the meter from one mark's value to the other's, at any speed.
pub spec fn Event.links(self, meter: Meter, from: Mark, to: Mark) -> Bool {
  if not shows(meter, from, @start) or not shows(meter, to, @end) { return false }
  if from.at > to.at or @amount < 0 or @rollovers < 0 { return false }
  if @was_reset {
    return meter.can_reset and from.at < to.at and @end <= @amount
  }

  @start + @amount == @end + @rollovers * meter.capacity
}

spec fn shows(meter: Meter, mark: Mark, value: Int) -> Bool {
  0 <= value < meter.capacity and if mark.value is some(seen) { seen == value } else { true }
}

pub spec fn Event.keeps_to_rate(self, meter: Meter, from: Mark, to: Mark) -> Bool {
  unit = meter.max_rate.per.micros()
  moved = @amount * unit + @end_fraction - @start_fraction
  0 <= @start_fraction < unit
    and 0 <= @end_fraction < unit
    and 0 <= moved <= meter.max_rate.amount * (to.at.micros() - from.at.micros())
}

pub spec fn Event.fits(self, meter: Meter, from: Mark, to: Mark) -> Bool {
  @links(meter, from, to) and @keeps_to_rate(meter, from, to)
}

// Whether the events, one after another, could have left these marks.
pub spec fn explains(history: [Event], meter: Meter, marks: [Mark]) -> Bool {
  history.size == marks.size - 1
    and shows(meter, marks[0], marks[0].value else 0)
    and (every i in 0..history.size { history[i].fits(meter, marks[i], marks[i + 1]) })
    and every i in 1..history.size { history[i].start_fraction == history[i - 1].end_fraction }
}

pub spec fn is_unexplained(meter: Meter, marks: [Mark]) -> Bool {
  every history: [Event] { not explains(history, meter, marks) }
}

pub spec fn used(history: [Event]) -> Int { history.sum(event => event.amount) }

pub spec fn Event.is_described_by(self, explanation: Explanation) -> Bool {
  explanation.amount.least <= @amount <= explanation.amount.most and match explanation.cause {
    :counted_up => not @was_reset and @rollovers == 0
    :rolled_over(times) => not @was_reset and 1 <= @rollovers <= times
    :reset => @was_reset
    :replaced => false
  }
}

// The fraction that the meter hides after a history, or the most that it can hide before one.
pub spec fn hidden(history: [Event], meter: Meter) -> Int {
  if history.size == 0 { return meter.max_rate.per.micros() - 1 }
  history[history.size - 1].end_fraction
}

// Whether the meter can count just this amount between the marks, at some speed.
pub spec fn can_count(meter: Meter, from: Mark, to: Mark, amount: Int) -> Bool {
  any event: Event { event.links(meter, from, to) and event.amount == amount }
}

// Whether some history of the marks counts just this total from `marks[start]` on, and ends with
// this fraction.
pub spec fn is_attained(
  meter: Meter,
  marks: [Mark],
  start: Int,
  total: Int,
  fraction: Int,
) -> Bool {
  0 <= start < marks.size and any history: [Event] {
    explains(history, meter, marks)
      and used(history[start..]) == total
      and hidden(history, meter) == fraction
  }
}

pub spec fn listed(mark: Mark?) -> [Mark] {
  if mark is some(known) { [known] } else { [] }
}
