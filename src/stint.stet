// One meter's part of a usage.

import ./bounds { Bounds }
import ./change { Change }
import ./history { listed, stays_unexplained }
import ./interval { Interval, describe }
import ./meter { Meter }
import ./reading { Conflict }
import ./record { Record, explains_start }
import ./run { Run }
import ./standing { Standing, Trail }
import ./step { Mark }

internal type Stint {
  internal readonly run: Run,
  // The replacements that put the meter in and took it out, if they're outside the period. They add
  // nothing, but the meter has to get from the one's opening to the other's closing in time.
  // They're boxed, since they're large and most stints have none.
  internal readonly previous: Box<Change>?,
  internal readonly next: Box<Change>?,
}
  claim @run.opening() == @previous?.opening_mark()
  claim @run.record(@next?.closing_mark()).is_explained()

pub Stint is Equal

internal fn Stint.closing(self) -> Mark? { @next?.closing_mark() }

internal spec fn Stint.record(self) -> Record { @run.record(@closing()) }

internal fn Stint.new(meter: Meter, previous: Change?, marks: [Mark], next: Change?) -> Stint
    fails Conflict {
  require marks.size > 0

  spec record = record_of(meter, previous, marks, next)

  claim succeeds == record.is_explained()
  claim if succeeds {
    result.record() == record and result.is_between(previous, next)
  }

  proof stays_unexplained(meter, listed(record.opening) + marks, listed(record.closing))
  run = Run.through(meter, previous?.opening_mark(), marks)
  if next is some(change) { run.check_next(change.closing_mark()) }
  Stint { run, previous: boxed(previous), next: boxed(next) }
}

fn boxed(change: Change?) -> Box<Change>? { Box.of(try change) }

internal spec fn record_of(
  meter: Meter,
  previous: Change?,
  marks: [Mark],
  next: Change?,
) -> Record {
  Record { meter, opening: previous?.opening_mark(), marks, closing: next?.closing_mark() }
}

internal spec fn Stint.is_between(self, previous: Change?, next: Change?) -> Bool {
  @previous?.value == previous and @next?.value == next
}

// Which replacements a joined stint takes from the later of its two parts. It keeps the earlier
// one's otherwise.
internal data News { has_previous: Bool, has_next: Bool }

internal spec fn Stint.previous_with(self, later: Stint, news: News) -> Change? {
  if news.has_previous { later.previous?.value } else { @previous?.value }
}

internal spec fn Stint.next_with(self, later: Stint, news: News) -> Change? {
  if news.has_next { later.next?.value } else { @next?.value }
}

internal spec fn Stint.record_with(self, later: Stint, news: News) -> Record {
  marks = @run.period() + later.run.period()[1..]
  record_of(@run.meter, @previous_with(later, news), marks, @next_with(later, news))
}

// What a stint will be like once a later one is joined to it.
internal type Extension {
  internal readonly news: News,
  // A new opening bears on every step, so then the stint's own marks are gone through again.
  reopened: Box<Run>?,
  standing: Standing,
  internal readonly bounds: Bounds,
}

// Whether this is the extension for those two stints.
internal spec fn Extension.joins(self, stint: Stint, later: Stint) -> Bool {
  record = stint.record_with(later, @news)
  trail = (@reopened?.value else stint.run).trail().plus(later.run.period()[1..])
  @standing.is_after(trail)
    and trail.record(record.closing) == record
    and record.has_extremes(@bounds.least, @bounds.most)
}

// Works out how the stint would take the marks of a later one, which starts where it ends.
internal fn Stint.extension(self, later: Stint, news: News) -> Extension fails Conflict {
  spec record = @record_with(later, news)

  claim succeeds == record.is_explained()
  claim if succeeds { result.news == news and result.joins(self, later) }

  proof explains_start(record, @run.period().size)
  reopened = if news.has_previous {
    Box.of(Run.through(@run.meter, later.run.opening(), @run.period()))
  } else {
    none
  }

  marks = later.run.period()[1..]
  closing = if news.has_next { later.closing() } else { @closing() }
  (standing, bounds) = if reopened is some(run) {
    run.preview(marks, closing)
  } else {
    @run.preview(marks, closing)
  }

  Extension { news, reopened, standing, bounds }
}

internal fn Stint.extend(edit self, later: Stint, take extension: Extension) {
  spec was = old self
  spec chosen = (old extension).news

  proved require extension.joins(self, later)

  claim @record() == was.record_with(later, chosen) and @bounds() == (old extension).bounds
  claim @is_between(was.previous_with(later, chosen), was.next_with(later, chosen))

  Extension { news, reopened, standing, .. } = take extension
  if take reopened is some(run) { @run = run.value }
  @run.append(later.run.period()[1..], standing)
  if news.has_previous { @previous = later.previous }
  if news.has_next { @next = later.next }
}

internal fn Stint.bounds(self) -> Bounds {
  claim never panics
  claim @record().has_extremes(result.least, result.most)

  @run.bounds(@closing())
}

internal fn Stint.intervals(self, counter: Str) -> List<Interval> {
  claim describe(result, [@record()])

  @run.intervals(counter, @closing())
}
