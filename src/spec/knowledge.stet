// What a usage knows of one counter, and when two usages contradict each other, in terms that the
// claims use. None of this is compiled.

part proofs/knowledge

import ../change { Change }
import ../meter { Meter }
import ../step { Mark }
import ./record { Record }

// A record for each meter of the period, oldest first, and the nearest replacement on each side.
pub spec data Knowledge { previous: Change?, records: List<Record>, next: Change? }

pub spec fn Knowledge.has(self, change: Change) -> Bool {
  opaque

  any i in 0..@records.size + 1 { @change_before(i) == change }
}

// The replacement that put a record's meter in, or just past the last record, that took it out.
pub spec fn Knowledge.change_before(self, index: Int) -> Change? {
  if index == 0 { return @previous }
  if index == @records.size { return @next }

  (before, after) = (try @records.get(index - 1), try @records.get(index))
  (closing, opening) = (try before.marks.last(), try after.marks.first())
  Change {
    at: opening.at,
    closing: closing.value,
    opening: opening.value,
    old_meter: before.meter,
    new_meter: after.meter,
  }
}

// Whether one counter could have made both, and neither counts straight through a replacement that
// the other knows of.
pub spec fn agree(one: Knowledge, other: Knowledge) -> Bool {
  (every change: Change { not (one.has(change) and other.rules_out(change)) })
    and (every change: Change { not (other.has(change) and one.rules_out(change)) })
    and not (one.original() is some(meter) and other.original() is some(rival) and meter != rival)
}

// A usage may lack a replacement that's older than the one before its period, or that's outside its
// period and was recorded after all that it knows of.
pub spec fn Knowledge.rules_out(self, change: Change) -> Bool {
  if @has(change) { return false }
  if @previous is some(previous) and change.at < previous.at {
    // If nothing fits between the two, they're about the same meter.
    return change.at.micros() + 1 == previous.at.micros() and change.new_meter != previous.old_meter
  }

  @counts_through(change.at) or any known: Change { @has(known) and change.at <= known.at }
}

spec fn Knowledge.counts_through(self, at: Moment) -> Bool {
  @start() is some(start) and @end() is some(end) and start < at <= end
}

pub spec fn Knowledge.start(self) -> Moment? { @records.first()?.marks.first()?.at }
pub spec fn Knowledge.end(self) -> Moment? { @records.last()?.marks.last()?.at }

// The meter that was there before any replacement, if that's known. A replacement before the period
// hides it, unless there's no earlier Moment at which there could have been another.
pub spec fn Knowledge.original(self) -> Meter? {
  previous = @previous else return @records.first()?.meter
  is_first_moment = Moment.checked_from_micros(previous.at.micros() - 1) is none
  if is_first_moment { previous.old_meter } else { none }
}

// Whether the replacements are in order, with no two at once, and the nearest on each side are the
// ones that the records go by.
pub spec fn Knowledge.is_sound(self) -> Bool {
  @records.size > 0
    and (every record in @records { is_in_order(record) })
    and (every i in 1..@records.size { is_replaced_by(@records[i - 1], @records[i]) })
    and opens(@previous, @records[0])
    and closes(@next, @records[@records.size - 1])
}

pub spec fn is_in_order(record: Record) -> Bool {
  record.marks.size > 0 and record.marks[0].at <= record.marks[record.marks.size - 1].at
}

pub spec fn is_replaced_by(before: Record, after: Record) -> Bool {
  before.marks.size > 0
    and after.marks.size > 0
    and before.marks[0].at < after.marks[0].at
    and before.marks[before.marks.size - 1].at == after.marks[0].at
}

pub spec fn opens(previous: Change?, record: Record) -> Bool {
  change = previous else return record.opening is none
  record.opening == Mark { at: change.at, value: change.opening }
    and record.meter == change.new_meter
    and record.marks.first() is some(first)
    and change.at <= first.at
}

pub spec fn closes(next: Change?, record: Record) -> Bool {
  change = next else return record.closing is none
  record.closing == Mark { at: change.at, value: change.closing }
    and record.meter == change.old_meter
    and record.marks.last() is some(last)
    and last.at < change.at
}
