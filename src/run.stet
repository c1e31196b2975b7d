// The marks of one meter in order of time, and what it counted from the first to the last.

import ./bounds { Bounds }
import ./meter { Meter }
import ./step { Mark, Step }
import ./tally { Tally, advance }

// Something always explains a run's marks, since `push` refuses any other.
internal type Run {
  internal readonly meter: Meter,
  internal readonly marks: List<Mark>,
  // Counts as little as it can in every step, which also leaves the most room for the next.
  slowest: Tally,
  leaders: List<Tally>,
} where marks.size > 0

internal fn Run.new(meter: Meter, first: Mark) -> Run {
  require first.suits(meter)

  start = Tally(meter.max_rate)
  Run { meter, marks: [first], slowest: start, leaders: [start] }
}

internal fn Run.last(self) -> Mark { @marks[@marks.size - 1] }

// Adds a mark at the end. If nothing can explain it, returns false and changes nothing.
internal fn Run.push(edit self, mark: Mark) -> Bool {
  step = Step { meter: @meter, from: @last(), to: mark }
  if step.least() > @slowest.limit(step) { return false }

  @slowest = @slowest.after(step, step.least())
  @leaders = advance(@leaders, step)
  @marks.push(mark)
  true
}

internal fn Run.bounds(self) -> Bounds {
  fastest = @leaders.max_by(tally => tally.total) else panic("a run has no explanation")
  Bounds { least: @slowest.total, most: fastest.total }
}
