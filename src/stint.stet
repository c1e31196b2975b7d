// One meter's part of a usage.

import ./bounds { Bounds }
import ./history { listed, stays_unexplained }
import ./interval { Interval, describe }
import ./meter { Meter }
import ./reading { Conflict }
import ./record { Record, explains_start }
import ./run { Run }
import ./standing { Standing, Trail }
import ./step { Mark }

// The closing is from after the period. It counts for nothing, but the meter has to get there in
// time. It's kept out of the run so that more marks can go before it.
internal type Stint { internal readonly run: Run, internal readonly closing: Mark? }
  claim @run.record(@closing).is_explained()

pub Stint is Equal

internal spec fn Stint.record(self) -> Record { @run.record(@closing) }

// The period is that of `marks`. The opening is from before it, and the closing from after it.
internal fn Stint.new(meter: Meter, opening: Mark?, marks: [Mark], closing: Mark?) -> Stint
    fails Conflict {
  require marks.size > 0

  spec record = Record { meter, opening, marks, closing }

  claim succeeds == record.is_explained()
  claim if succeeds { result.record() == record }

  proof stays_unexplained(meter, listed(opening) + marks, listed(closing))
  run = Run.through(meter, opening, marks)
  if closing is some(mark) { run.check_next(mark) }
  Stint { run, closing }
}

// What a stint will be like with more marks at the end of its period.
internal type Extension {
  // A new opening bears on every step, so then the stint's own marks are gone through again.
  reopened: Box<Run>?,
  standing: Standing,
  closing: Mark?,
  internal readonly bounds: Bounds,
}

// Whether the extension, with these marks, takes the stint to that record.
internal spec fn Extension.leads(self, stint: Stint, marks: [Mark], record: Record) -> Bool {
  trail = (@reopened?.value else stint.run).trail().plus(marks)
  @standing.is_after(trail)
    and trail.record(@closing) == record
    and record.has_extremes(@bounds.least, @bounds.most)
}

// Works out how the stint would take more marks, with this opening and closing.
internal fn Stint.extension(self, opening: Mark?, marks: [Mark], closing: Mark?) -> Extension
    fails Conflict {
  spec record = Record { meter: @run.meter, opening, marks: @run.period() + marks, closing }

  claim succeeds == record.is_explained()
  claim if succeeds { result.leads(self, marks, record) }

  proof explains_start(record, @run.period().size)
  reopened = if opening == @run.opening() {
    none
  } else {
    Box.of(Run.through(@run.meter, opening, @run.period()))
  }

  (standing, bounds) = if reopened is some(run) {
    run.preview(marks, closing)
  } else {
    @run.preview(marks, closing)
  }

  Extension { reopened, standing, closing, bounds }
}

internal fn Stint.extend(
  edit self,
  marks: [Mark],
  take extension: Extension,
  record: ProofOnly<Record>,
) {
  proved require extension.leads(self, marks, record)

  claim @record() == record and @bounds() == (old extension).bounds

  Extension { reopened, standing, closing, .. } = take extension
  if take reopened is some(run) { @run = run.value }
  @run.append(marks, standing)
  @closing = closing
}

internal fn Stint.bounds(self) -> Bounds {
  claim never panics
  claim @record().has_extremes(result.least, result.most)

  @run.bounds(@closing)
}

internal fn Stint.intervals(self, counter: Str) -> List<Interval> {
  claim describe(result, [@record()])

  @run.intervals(counter, @closing)
}
