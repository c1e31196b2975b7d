// A counter's description, and the check of readings against it.

part laws/counter, proofs/counter

import ./change { Change }
import ./installation { Installation, are_in_order, as_marks }
import ./meter { Meter }
import ./reading { Problem, Reading, Unexplained }
import ./step { Mark }
import ./stint { Stint }
import ./track { Track }
import ./usage { Usage }
import ./proofs/lists { filter_is_slice }
import ./spec/history { listed }
import ./spec/joining { can_join, joined, meet, seam }
import ./spec/knowledge { Knowledge, agrees_at_seam, is_in_order, is_replaced_by }
import ./spec/narrowing { can_narrow, narrowed, with_reading }
import ./spec/record { Record }

// One meter was taken out and another put in. A reading at that very moment is of the new one.
pub data Replacement {
  at: Moment,
  // The old meter's last value and the new meter's first, if they're known.
  closing: i128? = none,
  opening: i128? = none,
  // The new meter's limits, if they differ from the old one's.
  meter: Meter? = none,
}

pub type BadReplacement = not_after_previous(Moment) | out_of_range(Moment)

pub BadReplacement is Shown {
  fn text(self) -> Text {
    match self {
      :not_after_previous(at) => "the replacement at {at} isn't later than the one before it"
      :out_of_range(at) => "the replacement at {at} has a value that its meter can't show"
    }
  }
}

// Something that's counted, by one meter after another. Its name tells it from other counters.
pub type Counter { pub readonly name: Text, installations: List<Installation> }
  claim are_consecutive(@installations)

// `meter` is the one that was there before any of the replacements.
pub fn Counter.new(name: Str, meter: Meter) -> Counter {
  claim result.name == name and result.installations == [Installation { meter: meter.reduced() }]

  Counter { name, installations: [Installation { meter: meter.reduced() }] }
}

// Records a replacement, which has to be later than any before it.
pub fn Counter.replace(edit self, replacement: Replacement) fails BadReplacement {
  spec before = old @installations
  spec last = before[before.size - 1]
  spec closed = Installation {
    ..last,
    closing: Mark { at: replacement.at, value: replacement.closing },
  }

  spec opened = Installation {
    meter: replacement.meter?.reduced() else last.meter,
    opening: Mark { at: replacement.at, value: replacement.opening },
  }

  claim @installations
    == if succeeds { before[..before.size - 1] + [closed, opened] } else { before }
  claim succeeds
    == ((every mark in listed(last.opening) { mark.at < replacement.at })
      and 0 <= (replacement.closing else 0) < closed.meter.capacity
      and 0 <= (replacement.opening else 0) < opened.meter.capacity)

  at = replacement.at
  edit current = @installations[@installations.size - 1]
  if current.opening is some(previous) and previous.at >= at { fail :not_after_previous(at) }

  meter = replacement.meter?.reduced() else current.meter
  closing = Mark { at, value: replacement.closing }
  opening = Mark { at, value: replacement.opening }
  if not closing.suits(current.meter) or not opening.suits(meter) { fail :out_of_range(at) }

  current.closing = closing
  @installations.push(Installation { meter, opening })
}

// The difference between two readings.
pub fn Counter.between(self, earlier: Reading, later: Reading) -> Usage fails Unexplained {
  claim succeeds == @can_explain([earlier, later])
  claim if succeeds {
    result.is_only_of(@name)
      and result.knowledge_of(@name) == @knowledge([earlier, later])
      and result.records() == @records([earlier, later])
  }

  @across([earlier, later])
}

// The usage from the first reading to the last. If they have any problems, it fails with the first.
pub fn Counter.across(self, readings: [Reading]) -> Usage fails Unexplained {
  claim succeeds == @can_explain(readings)
  claim if succeeds {
    result.is_only_of(@name)
      and result.knowledge_of(@name) == @knowledge(readings)
      and result.records() == @records(readings)
  }

  if @problems(readings).first() is some(problem) { fail Unexplained { counter: @name, problem } }

  involved = @in_service(readings)
  first = @index_at(readings[0].at)
  prove first == @serving_at(readings[0].at)
      and first + involved.size == @serving_at(readings[readings.size - 1].at) + 1 by {
    lists_records(self, readings)
  }

  proof knows_soundly(self, readings)
  var stints = List<Stint>()
  for i, installation in involved {
    invariant stints.size == i
    invariant every j, stint in stints {
      stint.record() == involved[j].record(readings)
        and stint.is_between(
          if j == 0 { @change_before(first) } else { none },
          if j == involved.size - 1 { @change_before(first + involved.size) } else { none },
        )
    }

    prove @records(readings)[i] == installation.record(readings)
    previous = if i == 0 { @change_before(first) } else { none }
    next = if i == involved.size - 1 { @change_before(first + involved.size) } else { none }
    stint = installation.stint(readings, previous, next) catch _ { panic("a conflict was missed") }

    stints.push(stint)
  }

  prove stints.map(stint => stint.record()) == @records(readings)
  Usage.of_track(Track(@name, stints))
}

// The replacement that put a meter in. There's none before the first meter, or after the last.
fn Counter.change_before(self, index: Int) -> Change? {
  (before, after) = (try @installations.get(index - 1), try @installations.get(index))
  (closing, opening) = (try before.closing, try after.opening)
  Change {
    at: opening.at,
    closing: closing.value,
    opening: opening.value,
    old_meter: before.meter,
    new_meter: after.meter,
  }
}

// Lists what can't be explained, meter by meter. Rates mean nothing if the readings are out of
// order, so then only that is reported.
pub fn Counter.problems(self, readings: [Reading]) -> List<Problem> {
  claim result.is_empty() == @can_explain(readings)

  if readings.is_empty() { return [:no_readings] }

  var problems = List<Problem>()
  for i in 1..readings.size {
    // Comparing neighbors is enough to put every two readings in order.
    invariant problems.is_empty() == are_in_order(readings[..i])

    if readings[i].at < readings[i - 1].at {
      problems.push(:out_of_order(readings[i - 1], readings[i]))
    }
  }

  if not problems.is_empty() { return problems }

  involved = @in_service(readings)
  for i, installation in involved {
    invariant problems.is_empty() == every j in 0..i { @records(readings)[j].is_explained() }

    problems.append(installation.problems(readings))
  }

  problems
}

// The meters that were in service at some time from the first reading to the last.
fn Counter.in_service(self, readings: [Reading]) -> [Installation] {
  proved require readings.size > 0 and are_in_order(readings)

  claim result.size > 0 and result == @installations.filter(one => one.overlaps(readings))
  claim every i, one in result {
    one.overlaps(readings)
      and one.is_open_by(readings[0].at) == (i == 0)
      and one.is_closed_by(readings[readings.size - 1].at) == (i < result.size - 1)
  }

  claim every i in 1..result.size { result[i - 1].closing?.at == result[i].opening?.at }

  start = @index_at(readings[0].at)
  end = @index_at(readings[readings.size - 1].at) + 1
  proof filter_is_slice(@installations, one => one.overlaps(readings), start, end)
  @installations[start..end]
}

fn Counter.index_at(self, at: Moment) -> Int {
  claim 0 <= result < @installations.size
  claim every i, one in @installations {
    one.is_open_by(at) == (i <= result) and one.is_closed_by(at) == (i < result)
  }

  @installations.partition_point(past => past.closing is some(closing) and closing.at <= at)
}

// The rest of this file defines the terms of the claims above.

spec fn Counter.can_explain(self, readings: [Reading]) -> Bool {
  readings.size > 0
    and are_in_order(readings)
    and every record in @records(readings) { record.is_explained() }
}

// What's known of each meter that was in service from the first reading to the last.
spec fn Counter.records(self, readings: [Reading]) -> [Record] {
  require readings.size > 0

  @installations.filter(one => one.overlaps(readings)).map(one => one.record(readings))
}

// That, and the nearest replacement on each side.
spec fn Counter.knowledge(self, readings: [Reading]) -> Knowledge {
  require readings.size > 0

  Knowledge {
    previous: @change_before(@serving_at(readings[0].at)),
    records: @records(readings),
    next: @change_before(@serving_at(readings[readings.size - 1].at) + 1),
  }
}

// Whether just one of the meters is in service at every moment.
spec fn are_consecutive(installations: [Installation]) -> Bool {
  installations.size > 0
    and installations[0].opening is none
    and installations[installations.size - 1].closing is none
    and every j in 1..installations.size {
      installations[j].opening is some(opening)
        and installations[j - 1].closing?.at == opening.at
        and (every i in 0..j { installations[i].is_closed_by(opening.at) })
        and not (installations[j - 1].opening is some(earlier) and opening.at <= earlier.at)
    }
}
