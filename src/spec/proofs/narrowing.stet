part of narrowing

// The reading belongs at this index, and allows no amount that wasn't possible without it.
pub proof fn never_widens(record: Record, reading: Reading, index: Int) {
  require record.is_explained() and 0 < index <= record.marks.size
  require record.marks[index - 1].at <= reading.at <= record.marks[record.marks.size - 1].at
  require index == record.marks.size or reading.at < record.marks[index].at

  spec mark = Mark { at: reading.at, value: reading.value }
  spec more = Record { ..record, marks: record.marks[..index] + [mark] + record.marks[index..] }

  claim with_reading(record, reading) == more by {
    marks_rise(record)
    filter_is_slice(record.marks, one => one.at <= reading.at, 0, index)
    filter_is_slice(record.marks, one => one.at > reading.at, index, record.marks.size)
  }

  claim every history: [Event] {
    if more.allows(history) { record.can_use(more.used(history)) }
  } by {
    (all, at) = (record.all_marks(), record.start() + index)
    skip_mark(history, record.meter, all, at, mark)
    keeps_amount(history, at, record.start(), record.start() + record.marks.size - 1)

    // Whatever explains the marks with the reading also explains them without it.
    prove record.allows(merged(history, at))
  }
}

// The same history, if nobody had looked at the meter when event `at - 1` ended.
spec fn merged(history: [Event], at: Int) -> [Event] {
  require 0 < at <= history.size

  if at == history.size { return history[..at - 1] }
  history[..at - 1] + [in_sequence(history[at - 1], history[at])] + history[at + 1..]
}

pub spec fn in_sequence(first: Event, second: Event) -> Event {
  Event {
    start: first.start,
    end: second.end,
    start_fraction: first.start_fraction,
    end_fraction: second.end_fraction,
    amount: first.amount + second.amount,
    rollovers: first.rollovers + second.rollovers,
    was_reset: first.was_reset or second.was_reset,
  }
}

pub proof fn sequence_fits(
  first: Event,
  second: Event,
  meter: Meter,
  from: Mark,
  via: Mark,
  to: Mark,
) {
  require first.fits(meter, from, via) and second.fits(meter, via, to)
  require via.value is not none and first.end_fraction == second.start_fraction

  claim in_sequence(first, second).fits(meter, from, to)
}

proof fn skip_mark(history: [Event], meter: Meter, marks: [Mark], at: Int, mark: Mark) {
  require 0 < at <= marks.size and mark.value is not none
  require explains(history, meter, marks[..at] + [mark] + marks[at..])

  claim explains(merged(history, at), meter, marks)
  claim if marks[at - 1].at == mark.at { history[at - 1].amount == 0 }

  shorter = merged(history, at)
  prove history[at - 1].fits(meter, marks[at - 1], mark)
  prove every i in 0..at - 1 {
    shorter[i] == history[i] and history[i].fits(meter, marks[i], marks[i + 1])
  }

  if at < marks.size {
    sequence_fits(history[at - 1], history[at], meter, marks[at - 1], mark, marks[at])
    prove every i in at..shorter.size {
      shorter[i] == history[i + 1] and history[i + 1].fits(meter, marks[i], marks[i + 1])
    }
  }
}

proof fn keeps_amount(history: [Event], at: Int, start: Int, end: Int) {
  require 0 <= start < at <= end + 1 <= history.size
  require at <= end or history[at - 1].amount == 0

  claim used(merged(history, at)[start..end]) == used(history[start..end + 1])

  if at <= end {
    (before, after) = (history[start..at - 1], history[at + 1..end + 1])
    prove merged(history, at)[start..end]
      == before + [in_sequence(history[at - 1], history[at])] + after
  }
}
