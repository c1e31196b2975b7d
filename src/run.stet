// The marks of one meter in order of time, and what it counted from the start of a period.

part proofs/run

import ./bounds { Bounds }
import ./history {
  Event, explains, hidden, is_attained, is_unexplained, listed, split_last, stays_unexplained, used,
}
import ./interval { Interval }
import ./meter { Meter }
import ./reading { Conflict }
import ./record { Record }
import ./step { Mark, Step }
import ./tally { Tally, advance, reaches, stays_attained, step_limits }

// Something always explains a run's marks, since `push` refuses any other.
internal type Run {
  internal readonly meter: Meter,
  internal readonly marks: List<Mark>,
  // Where the period starts among the marks. An opening from before then counts for nothing, but it
  // may show that the meter wasn't about to tick.
  internal readonly start: Size,
  // Counts as little as it can in every step, which also leaves the most room for the next.
  slowest: Tally,
  leaders: List<Tally>,
} where start <= 1 and start < marks.size
  claim encloses(@slowest, @leaders, @meter, @marks, @start)
  claim is_attained(@meter, @marks, @start, @slowest.total, @slowest.fraction)
  claim every leader in @leaders {
    is_attained(@meter, @marks, @start, leader.total, leader.fraction)
  }

// Whether whatever could have left these marks is between the slowest tally and a leader.
spec fn encloses(
  slowest: Tally,
  leaders: [Tally],
  meter: Meter,
  marks: [Mark],
  start: Int,
) -> Bool {
  0 <= start < marks.size and every history: [Event] {
    if explains(history, meter, marks) {
      slowest.total <= used(history[start..])
        and hidden(history, meter) <= slowest.fraction
        and reaches(leaders, used(history[start..]), hidden(history, meter))
    }
  }
}

pub Run is Equal

internal fn Run.new(meter: Meter, first: Mark) -> Run {
  require first.suits(meter)

  prove explains([], meter, [first])
  tally = Tally(meter.max_rate)
  Run { meter, marks: [first], start: 0, slowest: tally, leaders: [tally] }
}

// The period is that of `marks`, and `opening` is from before it.
internal fn Run.through(meter: Meter, opening: Mark?, marks: [Mark]) -> Run fails Conflict {
  require marks.size > 0

  // The marks are kept as they were given, and are only refused if nothing explains them.
  claim if succeeds {
    result.meter == meter and result.marks == listed(opening) + marks
  }

  claim if succeeds { result.start == listed(opening).size }
  claim if fails { is_unexplained(meter, listed(opening) + marks) }

  var run = Run(meter, opening else marks[0])
  if opening is not none {
    proof stays_unexplained(meter, run.marks + [marks[0]], marks[1..])
    run.push(marks[0])
    tally = Tally { ..run.slowest, total: 0 }
    run = Run { meter, marks: run.marks, start: 1, slowest: tally, leaders: [tally] }
  }

  run.extend(marks[1..])
  run
}

internal fn Run.opening(self) -> Mark? {
  if @start > 0 { @marks[0] } else { none }
}

internal fn Run.period(self) -> [Mark] { @marks[@start..] }
internal fn Run.first(self) -> Mark { @marks[@start] }
internal fn Run.last(self) -> Mark { @marks[@marks.size - 1] }

internal fn Run.extend(edit self, marks: [Mark]) fails Conflict {
  claim @meter == old @meter and @start == old @start
  claim if succeeds { @marks == old @marks + marks } else { (old @marks).is_prefix_of(@marks) }
  claim if fails { is_unexplained(@meter, old @marks + marks) }

  for i, mark in marks {
    invariant @meter == old @meter and @start == old @start and @marks == old @marks + marks[..i]

    proof stays_unexplained(@meter, @marks + [mark], marks[i + 1..])
    @push(mark)
  }
}

// Adds a mark at the end. If nothing can explain it, the run stays as it was.
fn Run.push(edit self, mark: Mark) fails Conflict {
  claim @meter == old @meter and @start == old @start
  claim @marks == if succeeds { old @marks + [mark] } else { old @marks }
  claim if fails { is_unexplained(@meter, old @marks + [mark]) }

  proof split_last(@meter, @marks, @start, mark)
  @check_next(mark)
  step = @step_to(mark)
  @slowest = @slowest.after(step, step.least())
  @leaders = advance(@leaders, step)
  proof stays_attained(old @slowest, @slowest, step, @marks, @start)
  prove every leader in @leaders {
    is_attained(@meter, @marks + [mark], @start, leader.total, leader.fraction)
  } by {
    if (old @leaders).first_where(tally => tally.leads_to(leader, step)) is some(before) {
      stays_attained(before, leader, step, @marks, @start)
    }
  }

  // Every history of the longer run is one of the shorter run and one more event, which a leader
  // keeps up with.
  prove every history: [Event] {
    if explains(history, @meter, @marks + [mark]) {
      reaches(@leaders, used(history[@start..]), hidden(history, @meter))
    }
  } by {
    (earlier, event) = (history[..history.size - 1], history[history.size - 1])
    prove explains(earlier, @meter, @marks)
    prove any leader in old @leaders {
      leader.total >= used(earlier[@start..]) and leader.allows(step, event)
    }
  }

  @marks.push(mark)
}

// Fails if the meter can't get to this mark in time.
internal fn Run.check_next(self, mark: Mark) fails Conflict {
  claim succeeds == @record(mark).is_explained()

  proof stays_enclosed(self, mark)
  proof can_close(self, @slowest, mark)
  if not @slowest.can_take(@step_to(mark)) {
    fail @conflict_with(mark) else panic("a mark was refused without a conflict")
  }
}

fn Run.step_to(self, mark: Mark) -> Step { Step { meter: @meter, from: @last(), to: mark } }

internal spec fn Run.record(self, closing: Mark?) -> Record {
  claim result.all_marks() == @marks + listed(closing) and result.start() == @start

  Record { meter: @meter, opening: @opening(), marks: @period(), closing }
}

// What the meter counted in the period, if it then got to the closing.
internal fn Run.bounds(self, closing: Mark? = none) -> Bounds {
  spec record = @record(closing)

  proved require record.is_explained()

  claim every history: [Event] {
    if record.allows(history) { result.least <= record.used(history) <= result.most }
  }

  claim record.can_use(result.least) and record.can_use(result.most)

  proof stays_enclosed(self, closing)
  proof can_close(self, @slowest, closing)
  var most = @slowest.total
  for i, leader in @leaders {
    invariant most >= @slowest.total and record.can_use(most)
    invariant every done in @leaders[..i] {
      if @is_in_time(done, closing) { done.total <= most }
    }

    proof can_close(self, leader, closing)
    if closing is some(mark) and not leader.can_take(@step_to(mark)) { continue }
    most = max(most, leader.total)
  }

  Bounds { least: @slowest.total, most }
}

internal fn Run.intervals(self, counter: Str, closing: Mark?) -> List<Interval> {
  claim result.size == @marks.size - 1 - @start
  claim every i, interval in result { interval.covers(@record(closing), i) }

  var steps = List.filled_by(@marks.size - 1, i => {
    Step { meter: @meter, from: @marks[i], to: @marks[i + 1] }
  })

  if closing is some(mark) { steps.push(@step_to(mark)) }
  limits = step_limits(@meter.max_rate, steps)
  List.filled_by(@marks.size - 1 - @start, i => {
    (step, limit) = (steps[@start + i], limits[@start + i])
    Interval { counter, from: step.from, to: step.to, explanations: step.explanations(limit) }
  })
}

// Lists the stretches in which the meter would have had to count too fast. The search starts afresh
// at the end of each, so they don't overlap.
internal fn conflicts(meter: Meter, marks: [Mark]) -> List<Conflict> {
  claim if marks.size > 0 { result.is_empty() == not is_unexplained(meter, marks) }

  first = marks.first() else return []
  var run = Run(meter, first), found = List<Conflict>()
  for i, mark in marks[1..] {
    invariant run.meter == meter
    invariant if found.is_empty() { run.marks == marks[..=i] } else { is_unexplained(meter, marks) }

    proof stays_unexplained(meter, run.marks + [mark], marks[i + 2..])
    run.push(mark) catch conflict {
      found.push(conflict)
      run = Run(meter, mark)
    }
  }

  found
}

// Finds the shortest stretch that ends at `next` and is too fast. Both of its values are known,
// since a step to or from an unknown value needs no counting.
fn Run.conflict_with(self, next: Mark) -> Conflict? {
  var needed: i128 = 0, to = next
  for from in reverse @marks {
    needed += Step { meter: @meter, from, to }.least()
    allowed = Tally(@meter.max_rate).limit(Step { meter: @meter, from, to: next })
    if needed > allowed {
      return Conflict { from: try from.reading(), to: try next.reading(), needed, allowed }
    }

    to = from
  }

  none
}
