// One meter's part of a usage.

import ./bounds { Bounds }
import ./history { Event, is_unexplained, listed, split_last, stays_unexplained }
import ./interval { Interval, describe }
import ./meter { Meter }
import ./reading { Conflict }
import ./record { Record }
import ./run { Run }
import ./step { Mark, Step }
import ./tally { step_limits }

// The closing is from after the period. It counts for nothing, but the meter has to get there in
// time. It's kept out of the run so that more marks can go before it.
internal type Stint { internal readonly run: Run, internal readonly closing: Mark? }
  claim @run.record(@closing).is_explained()

pub Stint is Equal

internal spec fn Stint.record(self) -> Record { @run.record(@closing) }

// The period is that of `marks`. The opening is from before it, and the closing from after it.
internal fn Stint.new(meter: Meter, opening: Mark?, marks: [Mark], closing: Mark?) -> Stint
    fails Conflict {
  require marks.size > 0

  spec record = Record { meter, opening, marks, closing }

  claim succeeds == record.is_explained()
  claim if succeeds { result.record() == record }

  proof stays_unexplained(meter, listed(opening) + marks, listed(closing))
  run = Run.through(meter, opening, marks)
  if closing is some(mark) { run.check_next(mark) }
  Stint { run, closing }
}

// Adds marks at the end of the period, and takes a new closing. A failure may leave that half done.
internal fn Stint.extend(edit self, marks: [Mark], closing: Mark?) fails Conflict {
  spec before = (old self).record()
  spec after = Record { ..before, marks: before.marks + marks, closing }

  claim succeeds == after.is_explained()
  claim if succeeds { @record() == after }
  claim @run.first() == (old @run).first()

  proof stays_unexplained(@run.meter, @run.marks + marks, listed(closing))
  @closing = none
  @run.extend(marks)
  if closing is some(mark) { @run.check_next(mark) }
  @closing = closing
}

internal fn Stint.bounds(self) -> Bounds {
  claim never panics
  claim @record().has_extremes(result.least, result.most)

  @run.bounds(@closing)
}

internal fn Stint.intervals(self, counter: Str) -> List<Interval> {
  claim describe(result, [@record()])

  @run.intervals(counter, @closing)
}
