part of counter

// The index of the meter that's in service.
spec fn Counter.serving_at(self, at: Moment) -> Int {
  opaque

  claim 0 <= result < @installations.size
  claim every i, one in @installations {
    one.is_open_by(at) == (i <= result) and one.is_closed_by(at) == (i < result)
  }

  @installations.find_where(one => not one.is_closed_by(at)) else 0
}

proof fn lists_records(counter: Counter, readings: [Reading]) {
  require readings.size > 0 and are_in_order(readings)

  spec first = counter.serving_at(readings[0].at)
  spec last = counter.serving_at(readings[readings.size - 1].at)

  claim first <= last and counter.records(readings).size == last + 1 - first
  claim every i, record in counter.records(readings) {
    record == counter.installations[first + i].record(readings)
  }

  prove counter.installations[first].is_open_by(readings[readings.size - 1].at)
  filter_is_slice(counter.installations, one => one.overlaps(readings), first, last + 1)
}

// Whether the later readings start with the one that the earlier ones end with.
spec fn adjoin(earlier: [Reading], later: [Reading]) -> Bool {
  are_in_order(earlier)
    and are_in_order(later)
    and earlier.size > 0
    and later.size > 0
    and earlier[earlier.size - 1] == later[0]
}

proof fn ignores_later(meter: Installation, earlier: [Reading], later: [Reading]) {
  require adjoin(earlier, later) and meter.is_closed_by(later[0].at)

  claim meter.record(earlier + later[1..]) == meter.record(earlier)

  prove every reading in later[1..] { not meter.serves(reading.at) }
  prove meter.served(later[1..]).size == 0
  prove meter.served(earlier + later[1..]) == meter.served(earlier)
}

proof fn ignores_earlier(meter: Installation, earlier: [Reading], later: [Reading]) {
  require adjoin(earlier, later) and not meter.is_open_by(later[0].at)

  claim meter.record(earlier + later[1..]) == meter.record(later)

  others = earlier[..earlier.size - 1]
  prove earlier + later[1..] == others + later
  prove every reading in others { not meter.serves(reading.at) }
  prove meter.served(others).size == 0
  prove meter.served(others + later) == meter.served(later)
}

proof fn shares_seam(
  meter: Installation,
  earlier: [Reading],
  later: [Reading],
  before: [Record],
  after: [Record],
) {
  require adjoin(earlier, later) and meter.serves(later[0].at)
  require before.last() == meter.record(earlier) and after.first() == meter.record(later)
  require (before.size == 1) == meter.is_open_by(earlier[0].at)
  require (after.size > 1) == meter.is_closed_by(later[later.size - 1].at)

  claim meet(before, after)
    and agree(before, after)
    and seam(before, after) == meter.record(earlier + later[1..])

  (others, rest) = (earlier[..earlier.size - 1], later[1..])
  mark = Mark { at: later[0].at, value: later[0].value }
  prove earlier == others + [later[0]] and later == [later[0]] + rest
  prove as_marks(meter.served([later[0]])) == [mark]
  serves_both(meter, others, [later[0]])
  serves_both(meter, [later[0]], rest)
  serves_both(meter, earlier, rest)
  prove (earlier + rest)[0] == earlier[0]
    and (earlier + rest)[earlier.size + rest.size - 1] == later[later.size - 1]
  prove meet(before, after)
  prove agree(before, after)
  prove seam(before, after).marks == meter.record(earlier + rest).marks
}

proof fn serves_both(meter: Installation, earlier: [Reading], later: [Reading]) {
  claim as_marks(meter.served(earlier + later))
    == as_marks(meter.served(earlier)) + as_marks(meter.served(later))
}
