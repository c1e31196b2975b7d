// A counter's description, and the check of readings against it.

import ./meter { Meter }
import ./reading { Problem, Reading, Unexplained }
import ./run { Run, conflicts }
import ./step { Mark }
import ./usage { Usage }

// The name tells one counter from another.
pub type Counter { pub readonly name: Text, meter: Meter }

pub fn Counter.new(name: Str, meter: Meter) -> Counter { Counter { name, meter } }

// The difference between two readings.
pub fn Counter.between(self, earlier: Reading, later: Reading) -> Usage fails Unexplained {
  @across([earlier, later])
}

// The usage from the first reading to the last. If they have any problems, it fails with the first.
pub fn Counter.across(self, readings: [Reading]) -> Usage fails Unexplained {
  if @problems(readings).first() is some(problem) { fail Unexplained { counter: @name, problem } }

  run = Run.through(@meter, readings.map(Mark.of_reading)) else panic("a conflict was missed")
  Usage.of_run(@name, run)
}

// Lists what can't be explained. Rates mean nothing if the readings are out of order, so then only
// that is reported.
pub fn Counter.problems(self, readings: [Reading]) -> List<Problem> {
  if readings.is_empty() { return [:no_readings] }

  var problems = List<Problem>()
  for i in 1..readings.size {
    if readings[i].at < readings[i - 1].at {
      problems.push(:out_of_order(readings[i - 1], readings[i]))
    }
  }

  if not problems.is_empty() { return problems }

  var marks = List<Mark>()
  for reading in readings {
    if @meter.can_show(reading.value) {
      marks.push(Mark.of_reading(reading))
    } else {
      problems.push(:out_of_range(reading))
    }
  }

  for conflict in conflicts(@meter, marks) { problems.push(:too_fast(conflict)) }
  problems
}
