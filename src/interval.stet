import ./step { Explanation, Mark }
import ./spec/history { Event }
import ./spec/record { Record }

// The time from one of a counter's marks to its next, with everything that may have happened in it.
pub data Interval { counter: Text, from: Mark, to: Mark, explanations: List<Explanation> }

pub type Verdict = ruled_out | possible | certain

// A rollover is certain only when no other explanation fits.
pub fn Interval.rollover(self) -> Verdict {
  claim every event: Event {
    if result is :certain and @lists(event) { event.rollovers > 0 and not event.was_reset }
  }

  claim every event: Event {
    if result is :ruled_out and @lists(event) { event.rollovers == 0 or event.was_reset }
  }

  if not @explanations.any(is_rollover) { return :ruled_out }
  if @explanations.all(is_rollover) { :certain } else { :possible }
}

fn is_rollover(explanation: Explanation) -> Bool { explanation.cause is :rolled_over(_) }

// A rollover never takes less counting than another explanation does. So if each interval can do
// without one, they all can at once.
internal fn rollover_verdict(intervals: [Interval]) -> Verdict {
  claim (result is :certain) == any interval in intervals { interval.rollover() is :certain }
  claim (result is :ruled_out) == every interval in intervals { interval.rollover() is :ruled_out }

  if intervals.any(interval => interval.rollover() is :certain) { return :certain }
  if intervals.any(interval => interval.rollover() is :possible) { :possible } else { :ruled_out }
}

internal spec fn Interval.lists(self, event: Event) -> Bool {
  any explanation in @explanations { event.is_described_by(explanation) }
}

// Whether this is the interval after one of the record's marks, and lists whatever happened in it.
internal spec fn Interval.covers(self, record: Record, i: Int) -> Bool {
  0 <= i < record.marks.size - 1
    and @from == record.marks[i]
    and @to == record.marks[i + 1]
    and every history: [Event] {
      if record.allows(history) { @lists(history[record.start() + i]) }
    }
}

internal spec fn Interval.is_part_of(self, record: Record) -> Bool {
  any i in 0..record.marks.size - 1 { @covers(record, i) }
}

internal spec fn cover_all_of(intervals: [Interval], record: Record) -> Bool {
  every i in 0..record.marks.size - 1 {
    any interval in intervals { interval.covers(record, i) }
  }
}

// Whether these are the records' intervals, with nothing missing and only replacements added.
internal spec fn describe(intervals: [Interval], records: [Record]) -> Bool {
  (every record in records { cover_all_of(intervals, record) }) and every interval in intervals {
    interval.is_replacement() or any record in records { interval.is_part_of(record) }
  }
}

spec fn Interval.is_replacement(self) -> Bool {
  @explanations is [only] and only.cause is :replaced and only.amount.most == 0
}

internal proof fn describe_both(
  intervals: [Interval],
  records: [Record],
  more: [Interval],
  others: [Record],
) {
  require describe(intervals, records) and describe(more, others)

  claim describe(intervals + more, records + others)
}
