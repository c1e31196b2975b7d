// A counter's description, and the check of readings against it.

import ./meter { Meter }
import ./reading { Problem, Reading, Unexplained }
import ./run { conflicts }
import ./step { Mark }
import ./stint { Stint }
import ./track { Track }
import ./usage { Usage }

// One meter was taken out and another put in. A reading at that very moment is of the new one.
pub data Replacement {
  at: Moment,
  // The old meter's last value and the new meter's first, if they're known.
  closing: i128? = none,
  opening: i128? = none,
  // The new meter's limits, if they differ from the old one's.
  meter: Meter? = none,
}

pub type BadReplacement = not_after_previous(Moment) | out_of_range(Moment)

pub BadReplacement is Shown {
  fn text(self) -> Text {
    match self {
      :not_after_previous(at) => "the replacement at {at} isn't later than the one before it"
      :out_of_range(at) => "the replacement at {at} has a value that its meter can't show"
    }
  }
}

// Something that's counted, by one meter after another. Its name tells it from other counters.
pub type Counter { pub readonly name: Text, installations: List<Installation> }

// One meter's time in service. The first has no opening, and the last has no closing.
type Installation { meter: Meter, opening: Mark? = none, closing: Mark? = none }

// `meter` is the one that was there before any of the replacements.
pub fn Counter.new(name: Str, meter: Meter) -> Counter {
  Counter { name, installations: [Installation { meter }] }
}

// Records a replacement, which has to be later than any before it.
pub fn Counter.replace(edit self, replacement: Replacement) fails BadReplacement {
  at = replacement.at
  edit current = @installations[@installations.size - 1]
  if current.opening is some(previous) and previous.at >= at { fail :not_after_previous(at) }

  meter = replacement.meter else current.meter
  closing = Mark { at, value: replacement.closing }
  opening = Mark { at, value: replacement.opening }
  if not closing.suits(current.meter) or not opening.suits(meter) { fail :out_of_range(at) }

  current.closing = closing
  @installations.push(Installation { meter, opening })
}

// The difference between two readings.
pub fn Counter.between(self, earlier: Reading, later: Reading) -> Usage fails Unexplained {
  @across([earlier, later])
}

// The usage from the first reading to the last. If they have any problems, it fails with the first.
pub fn Counter.across(self, readings: [Reading]) -> Usage fails Unexplained {
  if @problems(readings).first() is some(problem) { fail Unexplained { counter: @name, problem } }

  involved = @in_service(readings)
  var stints = List<Stint>()
  for i, installation in involved {
    // The first meter's opening and the last one's closing are outside the period.
    within_period = Installation {
      meter: installation.meter,
      opening: if i == 0 { none } else { installation.opening },
      closing: if i == involved.size - 1 { none } else { installation.closing },
    }

    marks = within_period.marks(readings)
    opening = if i == 0 { installation.opening } else { none }
    closing = if i == involved.size - 1 { installation.closing } else { none }
    stints.push(Stint(installation.meter, opening, marks, closing) catch _ {
      panic("a conflict was missed")
    })
  }

  Usage.of_track(Track(@name, stints))
}

// Lists what can't be explained, meter by meter. Rates mean nothing if the readings are out of
// order, so then only that is reported.
pub fn Counter.problems(self, readings: [Reading]) -> List<Problem> {
  if readings.is_empty() { return [:no_readings] }

  var problems = List<Problem>()
  for i in 1..readings.size {
    if readings[i].at < readings[i - 1].at {
      problems.push(:out_of_order(readings[i - 1], readings[i]))
    }
  }

  if not problems.is_empty() { return problems }

  for installation in @in_service(readings) {
    for reading in installation.own(readings) {
      if not installation.meter.can_show(reading.value) { problems.push(:out_of_range(reading)) }
    }

    for conflict in conflicts(installation.meter, installation.marks(readings)) {
      problems.push(:too_fast(conflict))
    }
  }

  problems
}

// The meters that were in service at some time from the first reading to the last.
fn Counter.in_service(self, readings: [Reading]) -> [Installation] {
  @installations[@index_at(readings[0].at)..@index_at(readings[readings.size - 1].at) + 1]
}

fn Counter.index_at(self, at: Moment) -> Int {
  @installations.partition_point(past => past.closing is some(closing) and closing.at <= at)
}

// The readings that were taken while this meter was in service.
fn Installation.own(self, readings: [Reading]) -> [Reading] {
  start = if @opening is some(mark) { count_before(readings, mark.at) } else { 0 }
  end = if @closing is some(mark) { count_before(readings, mark.at) } else { readings.size }
  readings[start..end]
}

fn count_before(readings: [Reading], at: Moment) -> Int {
  readings.partition_point(reading => reading.at < at)
}

// All that's known of this meter. It leaves out the readings that get reported as out of range.
fn Installation.marks(self, readings: [Reading]) -> List<Mark> {
  var marks = List<Mark>()
  if @opening is some(mark) { marks.push(mark) }
  for reading in @own(readings) {
    if @meter.can_show(reading.value) { marks.push(Mark.of_reading(reading)) }
  }

  if @closing is some(mark) { marks.push(mark) }
  marks
}
