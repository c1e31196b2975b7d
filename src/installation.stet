// One meter's share of a counter's readings.

part proofs/installation

import ./change { Change }
import ./meter { Meter }
import ./reading { Conflict, Problem, Reading }
import ./step { Mark }
import ./stint { Stint }
import ./stretch { conflicts }
import ./proofs/lists { filter_is_slice }
import ./spec/history { listed }
import ./spec/record { Record }

// One meter's time in service. The first has no opening, and the last has no closing.
internal data Installation { meter: Meter, opening: Mark? = none, closing: Mark? = none }

internal fn Installation.problems(self, readings: [Reading]) -> List<Problem> {
  proved require readings.size > 0 and are_in_order(readings) and @overlaps(readings)

  claim result.is_empty() == @record(readings).is_explained()

  var problems = List<Problem>()
  own = @own(readings)
  for i, reading in own {
    invariant problems.is_empty() == every done in own[..i] { @meter.can_show(done.value) }

    if not @meter.can_show(reading.value) { problems.push(:out_of_range(reading)) }
  }

  proof has_marks(self, readings)
  for conflict in conflicts(@meter, @marks(readings)) { problems.push(:too_fast(conflict)) }

  problems
}

// `previous` and `next` are the replacements that put the meter in and took it out, where those are
// outside the period.
internal fn Installation.stint(self, readings: [Reading], previous: Change?, next: Change?) -> Stint
    fails Conflict {
  proved require readings.size > 0 and are_in_order(readings) and @overlaps(readings)
  proved require @record(readings).opening == previous?.opening_mark()
  proved require @record(readings).closing == next?.closing_mark()
  proved require @record(readings).is_explained()

  // So `across` never panics over a conflict that `problems` missed.
  claim succeeds and result.record() == @record(readings) and result.is_between(previous, next)

  within_period = Installation {
    meter: @meter,
    opening: if previous is none { @opening } else { none },
    closing: if next is none { @closing } else { none },
  }

  proof has_marks(self, readings)
  prove within_period.served(readings) == @served(readings)
  Stint(@meter, previous, within_period.marks(readings), next)
}

// The readings that were taken while this meter was in service.
fn Installation.own(self, readings: [Reading]) -> [Reading] {
  proved require are_in_order(readings)

  claim result == @served(readings)

  start = if @opening is some(mark) { count_before(readings, mark.at) } else { 0 }
  end = if @closing is some(mark) { count_before(readings, mark.at) } else { readings.size }
  proof if start <= end {
    filter_is_slice(readings, reading => @serves(reading.at), start, end)
  }

  readings[start..end]
}

fn count_before(readings: [Reading], at: Moment) -> Int {
  proved require are_in_order(readings)

  claim 0 <= result <= readings.size
  claim every i, reading in readings { (reading.at < at) == (i < result) }

  readings.partition_point(reading => reading.at < at)
}

// All that's known of this meter. It leaves out the readings that get reported as out of range.
fn Installation.marks(self, readings: [Reading]) -> List<Mark> {
  proved require are_in_order(readings)

  claim if every reading in @served(readings) { @meter.can_show(reading.value) } {
    result == listed(@opening) + as_marks(@served(readings)) + listed(@closing)
  }

  var marks = List<Mark>()
  if @opening is some(mark) { marks.push(mark) }
  own = @own(readings)
  for i, reading in own {
    invariant if every one in own { @meter.can_show(one.value) } {
      marks == listed(@opening) + as_marks(own[..i])
    }

    if @meter.can_show(reading.value) { marks.push(Mark.of_reading(reading)) }
  }

  if @closing is some(mark) { marks.push(mark) }
  marks
}

// The rest of this file defines the terms of the claims above.

internal spec fn are_in_order(readings: [Reading]) -> Bool {
  every j in 0..readings.size {
    every i in 0..j { readings[i].at <= readings[j].at }
  }
}

// What's known of this meter, for the period from the first reading to the last.
internal spec fn Installation.record(self, readings: [Reading]) -> Record {
  require readings.size > 0

  opens_before = @is_open_by(readings[0].at)
  closes_after = not @is_closed_by(readings[readings.size - 1].at)
  Record {
    meter: @meter,
    opening: if opens_before { @opening } else { none },
    marks: listed(if opens_before { none } else { @opening })
      + as_marks(@served(readings))
      + listed(if closes_after { none } else { @closing }),
    closing: if closes_after { @closing } else { none },
  }
}

internal spec fn as_marks(readings: [Reading]) -> [Mark] {
  readings.map(reading => Mark { at: reading.at, value: reading.value })
}

internal spec fn Installation.served(self, readings: [Reading]) -> [Reading] {
  readings.filter(reading => @serves(reading.at))
}

internal spec fn Installation.serves(self, at: Moment) -> Bool {
  @is_open_by(at) and not @is_closed_by(at)
}

internal spec fn Installation.overlaps(self, readings: [Reading]) -> Bool {
  readings.size > 0
    and @is_open_by(readings[readings.size - 1].at)
    and not @is_closed_by(readings[0].at)
}

internal spec fn Installation.is_open_by(self, at: Moment) -> Bool {
  if @opening is some(mark) { mark.at <= at } else { true }
}

internal spec fn Installation.is_closed_by(self, at: Moment) -> Bool {
  @closing is some(mark) and mark.at <= at
}
