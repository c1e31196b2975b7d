// What a usage knows of one counter, and when two usages contradict each other, in terms that the
// claims use. None of this is compiled.

import ./change { Change }
import ./meter { Meter }
import ./record { Record }
import ./step { Mark }

// A record for each meter of the period, oldest first, and the nearest replacement on each side.
internal spec data Knowledge { previous: Change?, records: List<Record>, next: Change? }

internal spec fn Knowledge.has(self, change: Change) -> Bool {
  @previous == change
    or @next == change
    or any i in 1..@records.size { is_between(change, @records[i - 1], @records[i]) }
}

internal spec fn is_between(change: Change, before: Record, after: Record) -> Bool {
  change.old_meter == before.meter
    and change.new_meter == after.meter
    and before.marks.last() == closing_of(change)
    and after.marks.first() == opening_of(change)
}

internal spec fn closing_of(change: Change) -> Mark {
  Mark { at: change.at, value: change.closing }
}

internal spec fn opening_of(change: Change) -> Mark {
  Mark { at: change.at, value: change.opening }
}

// Whether one counter could have made both, and neither counts straight through a replacement that
// the other knows of.
internal spec fn agree(one: Knowledge, other: Knowledge) -> Bool {
  (every change: Change { not (one.has(change) and other.rules_out(change)) })
    and (every change: Change { not (other.has(change) and one.rules_out(change)) })
    and not (one.original() is some(meter) and other.original() is some(rival) and meter != rival)
}

// A usage may lack a replacement that's older than the one before its period, or that's outside its
// period and was recorded after all that it knows of.
internal spec fn Knowledge.rules_out(self, change: Change) -> Bool {
  if @has(change) { return false }
  if @previous is some(previous) and change.at < previous.at {
    // Nothing fits between these two, so they're about the same meter.
    return change.at.micros() + 1 == previous.at.micros() and change.new_meter != previous.old_meter
  }

  @counts_through(change.at) or any known: Change { @has(known) and change.at <= known.at }
}

spec fn Knowledge.counts_through(self, at: Moment) -> Bool {
  @records.first()?.marks.first() is some(first)
    and @records.last()?.marks.last() is some(last)
    and first.at < at <= last.at
}

// The meter that was there before any replacement, if that's known.
internal spec fn Knowledge.original(self) -> Meter? {
  previous = @previous else return @records.first()?.meter
  is_first_moment = previous.at.micros() == -(1 << 59)
  if is_first_moment { previous.old_meter } else { none }
}
