part of billing

// Two passages as one, if nobody had looked at the meter at the moment between them.
spec fn merge(first: Passage, second: Passage, at: Moment, period: Span) -> Passage {
  Passage {
    event: in_sequence(first.event, second.event),
    before: first.before + second.before,
    within: first.within + second.within,
    start_fraction: if period.start <= at { first.start_fraction } else { second.start_fraction },
    end_fraction: if period.end <= at { first.end_fraction } else { second.end_fraction },
  }
}

proof fn merge_fits(
  first: Passage,
  second: Passage,
  meter: Meter,
  from: Mark,
  via: Mark,
  to: Mark,
  period: Span,
) {
  require first.fits(meter, from, via, period) and second.fits(meter, via, to, period)
  require via.value is not none and first.event.end_fraction == second.event.start_fraction

  claim merge(first, second, via.at, period).fits(meter, from, to, period)

  sequence_fits(first.event, second.event, meter, from, via, to)
}

spec fn merged(passages: [Passage], i: Int, at: Moment, period: Span) -> [Passage] {
  require 0 < i <= passages.size

  if i == passages.size { return passages[..i - 1] }
  passages[..i - 1] + [merge(passages[i - 1], passages[i], at, period)] + passages[i + 1..]
}

proof fn skip_mark(course: Course, i: Int, mark: Mark, passages: [Passage]) {
  require 0 < i <= course.marks.size and mark.value is not none

  spec marks = course.marks
  spec shorter = merged(passages, i, mark.at, course.period)

  require i < marks.size or marks[i - 1].at == mark.at
  require Course { ..course, marks: marks[..i] + [mark] + marks[i..] }.allows(passages)

  claim course.allows(shorter) and counted(shorter) == counted(passages)

  (meter, period) = (course.meter, course.period)

  if i < marks.size {
    merge_fits(passages[i - 1], passages[i], meter, marks[i - 1], mark, marks[i], period)
  }
}

proof fn meter_allows_no_more(record: Record, reading: Reading, period: Span, amount: Int) {
  require record.is_explained()
    and record.marks[0].at <= reading.at <= record.marks[record.marks.size - 1].at
  require course_of(with_reading(record, reading), period).can_use(amount)

  spec course = course_of(record, period)

  claim course.can_use(amount)

  index = record.marks.find_where(mark => mark.at > reading.at) else record.marks.size
  (i, mark) = (record.start() + index, Mark { at: reading.at, value: reading.value })
  never_widens(record, reading, index)
  more = Course { ..course, marks: course.marks[..i] + [mark] + course.marks[i..] }
  prove with_reading(record, reading).all_marks() == more.marks
  prove every passages: [Passage] {
    if more.allows(passages) { course.can_use(counted(passages)) }
  } by {
    skip_mark(course, i, mark, passages)
  }
}

// An extra reading allows no amount in any period that wasn't possible without it.
pub proof fn allows_no_more(track: Track, reading: Reading, period: Span, total: Int) {
  spec records = track.records()

  require can_narrow(records, reading)
    and can_total_during(narrowed(records, reading), period, total)

  claim can_total_during(records, period, total)

  if records.find_last_where(record => record.has_begun_by(reading.at)) is some(i) {
    prove records[i] == track.stints[i].record()
    prove i + 1 == records.size or not records[i + 1].has_begun_by(reading.at)
    prove reading.at <= track.stints[i].last().at
    prove every shares: Shares {
      if fit_during(shares, narrowed(records, reading), period) {
        fit_during(shares, records, period)
      }
    } by {
      meter_allows_no_more(records[i], reading, period, shares.amounts[i])
    }
  }
}
