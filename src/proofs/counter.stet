part of counter

// The index of the meter that's in service.
spec fn Counter.serving_at(self, at: Moment) -> Int {
  opaque

  claim 0 <= result < @installations.size
  claim every i, one in @installations {
    one.is_open_by(at) == (i <= result) and one.is_closed_by(at) == (i < result)
  }

  @installations.find_where(one => not one.is_closed_by(at)) else 0
}

proof fn lists_records(counter: Counter, readings: [Reading]) {
  require readings.size > 0 and are_in_order(readings)

  spec first = counter.serving_at(readings[0].at)
  spec last = counter.serving_at(readings[readings.size - 1].at)

  claim first <= last and counter.records(readings).size == last + 1 - first
  claim every i, record in counter.records(readings) {
    record == counter.installations[first + i].record(readings)
  }

  filter_is_slice(counter.installations, one => one.overlaps(readings), first, last + 1)
}

// A usage knows a stretch of its counter's replacements, in order.
proof fn knows_soundly(counter: Counter, readings: [Reading]) {
  require readings.size > 0 and are_in_order(readings)

  spec known = counter.knowledge(readings)
  spec first = counter.serving_at(readings[0].at)

  claim known.is_sound()
  claim every i in 0..known.records.size + 1 {
    known.change_before(i) == counter.change_before(first + i)
  }

  lists_records(counter, readings)
  prove every i, record in known.records {
    meter = counter.installations[first + i]
    record.meter == meter.meter
      and record.marks.size > 0
      and (if i == 0 {
        record.marks[0].at == readings[0].at
      } else {
        record.marks[0] == meter.opening
      })
      and if i == known.records.size - 1 {
        record.marks.last()?.at == readings[readings.size - 1].at
      } else {
        record.marks.last() == meter.closing
      }
  } by {
    spans_period(counter.installations[first + i], readings)
  }

  prove every i in 0..known.records.size { is_in_order(known.records[i]) }
  prove every i in 1..known.records.size { is_replaced_by(known.records[i - 1], known.records[i]) }
}

// Whether the later readings start with the one that the earlier ones end with.
spec fn adjoin(earlier: [Reading], later: [Reading]) -> Bool {
  are_in_order(earlier)
    and are_in_order(later)
    and earlier.size > 0
    and later.size > 0
    and earlier[earlier.size - 1] == later[0]
}

proof fn ignores_later(meter: Installation, earlier: [Reading], later: [Reading]) {
  require adjoin(earlier, later) and meter.is_closed_by(later[0].at)

  claim meter.record(earlier + later[1..]) == meter.record(earlier)
}

proof fn ignores_earlier(meter: Installation, earlier: [Reading], later: [Reading]) {
  require adjoin(earlier, later) and not meter.is_open_by(later[0].at)

  claim meter.record(earlier + later[1..]) == meter.record(later)

  others = earlier[..earlier.size - 1]
  prove earlier + later[1..] == others + later
  prove every reading in others { not meter.serves(reading.at) }
}

proof fn shares_seam(
  meter: Installation,
  earlier: [Reading],
  later: [Reading],
  before: [Record],
  after: [Record],
) {
  require adjoin(earlier, later) and meter.serves(later[0].at)
  require before.last() == meter.record(earlier) and after.first() == meter.record(later)
  require (before.size == 1) == meter.is_open_by(earlier[0].at)
  require (after.size > 1) == meter.is_closed_by(later[later.size - 1].at)

  claim meet(before, after) and seam(before, after) == meter.record(earlier + later[1..])

  (others, rest) = (earlier[..earlier.size - 1], later[1..])
  mark = Mark { at: later[0].at, value: later[0].value }
  prove earlier == others + [later[0]] and later == [later[0]] + rest
  prove as_marks(meter.served([later[0]])) == [mark]
  serves_both(meter, others, [later[0]])
  serves_both(meter, [later[0]], rest)
  serves_both(meter, earlier, rest)
  prove (earlier + rest)[0] == earlier[0]
    and (earlier + rest)[earlier.size + rest.size - 1] == later[later.size - 1]
  prove meet(before, after)
}

proof fn serves_both(meter: Installation, earlier: [Reading], later: [Reading]) {
  claim as_marks(meter.served(earlier + later))
    == as_marks(meter.served(earlier)) + as_marks(meter.served(later))
}

// Whether this is where the extra reading goes, within the period of the others.
spec fn goes_between(before: [Reading], extra: Reading, after: [Reading]) -> Bool {
  others = before + after
  before.size > 0
    and are_in_order(others)
    and extra.at <= others[others.size - 1].at
    and (every reading in before { reading.at <= extra.at })
    and every reading in after { extra.at < reading.at }
}

proof fn keeps_period(before: [Reading], extra: Reading, after: [Reading]) {
  require goes_between(before, extra, after)

  spec others = before + after
  spec all = before + [extra] + after

  claim are_in_order(all)
    and all[0] == others[0]
    and all[all.size - 1].at == others[others.size - 1].at
}

// A meter's marks start when both it and the period have, and the last meter's end with the period.
proof fn spans_period(meter: Installation, readings: [Reading]) {
  require are_in_order(readings) and meter.overlaps(readings)

  spec marks = meter.record(readings).marks
  spec start = readings[0]
  spec end = readings[readings.size - 1]

  claim marks.size > 0
    and marks[0].at == if meter.is_open_by(start.at) { start.at } else { meter.opening?.at }
  claim meter.is_closed_by(end.at) or marks.last()?.at == end.at
}

proof fn takes_extra(meter: Installation, before: [Reading], extra: Reading, after: [Reading]) {
  require goes_between(before, extra, after)

  spec record = meter.record(before + after)

  claim meter.record(before + [extra] + after)
    == if meter.serves(extra.at) { with_reading(record, extra) } else { record }

  keeps_period(before, extra, after)
  serves_both(meter, before, after)
  serves_both(meter, before, [extra])
  serves_both(meter, before + [extra], after)
  if meter.serves(extra.at) {
    left = listed(if record.opening is none { meter.opening } else { none })
      + as_marks(meter.served(before))
    right = as_marks(meter.served(after))
      + listed(if record.closing is none { meter.closing } else { none })
    prove record.marks == left + right
    prove every mark in left { mark.at <= extra.at }
    prove every mark in right { mark.at > extra.at }
    filter_is_slice(record.marks, mark => mark.at <= extra.at, 0, left.size)
    filter_is_slice(record.marks, mark => mark.at > extra.at, left.size, record.marks.size)
    prove with_reading(record, extra).marks == left + as_marks(meter.served([extra])) + right
  }
}
