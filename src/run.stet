// The marks of one meter in order of time, and what it counted from the start of a period.

import ./bounds { Bounds }
import ./history { explains, is_unexplained, listed, stays_unexplained }
import ./interval { Interval }
import ./meter { Meter }
import ./reading { Conflict }
import ./record { Record }
import ./standing { Standing, Trail, is_slowest, stays_slowest }
import ./step { Mark, Step }
import ./tally { Tally, step_limits }

// Something always explains a run's marks, since `push` and `preview` refuse any others.
internal type Run {
  internal readonly meter: Meter,
  internal readonly marks: List<Mark>,
  // Where the period starts among the marks. An opening from before then counts for nothing, but it
  // may show that the meter wasn't about to tick.
  internal readonly start: Size,
  standing: Standing,
} where start <= 1 and start < marks.size
  claim @standing.is_after(Trail { meter: @meter, marks: @marks, start: @start })

internal spec fn Run.trail(self) -> Trail { Trail { meter: @meter, marks: @marks, start: @start } }

pub Run is Equal

internal fn Run.new(meter: Meter, first: Mark) -> Run {
  require first.suits(meter)

  prove explains([], meter, [first])
  Run { meter, marks: [first], start: 0, standing: Standing(Tally(meter.max_rate)) }
}

// The period is that of `marks`, and `opening` is from before it.
internal fn Run.through(meter: Meter, opening: Mark?, marks: [Mark]) -> Run fails Conflict {
  require marks.size > 0

  // The marks are kept as they were given, and are only refused if nothing explains them.
  claim if succeeds {
    result.meter == meter and result.marks == listed(opening) + marks
  }

  claim if succeeds { result.start == listed(opening).size }
  claim if fails { is_unexplained(meter, listed(opening) + marks) }

  var run = Run(meter, opening else marks[0])
  if opening is not none {
    proof stays_unexplained(meter, run.marks + [marks[0]], marks[1..])
    run.push(marks[0])
    standing = Standing(Tally { ..run.standing.slowest, total: 0 })
    run = Run { meter, marks: run.marks, start: 1, standing }
  }

  run.extend(marks[1..])
  run
}

internal fn Run.opening(self) -> Mark? {
  if @start > 0 { @marks[0] } else { none }
}

internal fn Run.period(self) -> [Mark] { @marks[@start..] }
internal fn Run.first(self) -> Mark { @marks[@start] }
internal fn Run.last(self) -> Mark { @marks[@marks.size - 1] }

fn Run.extend(edit self, marks: [Mark]) fails Conflict {
  claim @meter == old @meter and @start == old @start
  claim if succeeds { @marks == old @marks + marks } else { (old @marks).is_prefix_of(@marks) }
  claim if fails { is_unexplained(@meter, old @marks + marks) }

  for i, mark in marks {
    invariant @meter == old @meter and @start == old @start and @marks == old @marks + marks[..i]

    proof stays_unexplained(@meter, @marks + [mark], marks[i + 1..])
    @push(mark)
  }
}

// Adds a mark at the end. If nothing can explain it, the run stays as it was.
fn Run.push(edit self, mark: Mark) fails Conflict {
  claim @meter == old @meter and @start == old @start
  claim @marks == if succeeds { old @marks + [mark] } else { old @marks }
  claim if fails { is_unexplained(@meter, old @marks + [mark]) }

  step = @step_to(mark)
  @check_step([], @standing, step)
  spec trail = @trail()
  @marks.push(mark)
  @standing = @standing.after(step, proof_only(trail))
}

// Where the run would stand after these marks, and what it would then have counted on its way to
// the closing. It takes no longer for a long run.
internal fn Run.preview(self, marks: [Mark], closing: Mark?) -> (Standing, Bounds) fails Conflict {
  spec longer = @trail().plus(marks)

  require marks.size <= Size.max_items() - @marks.size

  claim succeeds == longer.record(closing).is_explained()
  claim if succeeds {
    result.0.is_after(longer) and longer.record(closing).has_extremes(result.1.least, result.1.most)
  }

  var standing = @standing, last = @last()
  for i, mark in marks {
    invariant standing.is_after(@trail().plus(marks[..i])) and (@marks + marks[..i]).last() == last

    proof stays_unexplained(@meter, @marks + marks[..i] + [mark], marks[i + 1..] + listed(closing))
    step = Step { meter: @meter, from: last, to: mark }
    @check_step(marks[..i], standing, step)
    standing = standing.after(step, proof_only(@trail().plus(marks[..i])))
    last = mark
  }

  if closing is some(mark) {
    @check_step(marks, standing, Step { meter: @meter, from: last, to: mark })
  }

  bounds = standing.bounds(@meter, last, closing, proof_only(longer))
  (standing, bounds)
}

// Adds marks whose preview gave this standing.
internal fn Run.append(edit self, marks: [Mark], take standing: Standing) {
  proved require standing.is_after(@trail().plus(marks))

  claim @trail() == (old self).trail().plus(marks)

  @marks.extend(marks)
  @standing = standing
}

// Fails if the meter can't get to this mark in time.
internal fn Run.check_next(self, mark: Mark) fails Conflict {
  claim succeeds == @record(mark).is_explained()

  @check_step([], @standing, @step_to(mark))
}

// The same for a step that comes after more marks, which would leave the run with this standing.
inline fn Run.check_step(self, more: [Mark], standing: Standing, step: Step) fails Conflict {
  spec trail = @trail().plus(more)

  proved require standing.is_after(trail) and trail.goes_on_by(step)

  claim succeeds == trail.record(step.to).is_explained()

  if not standing.can_take(step, proof_only(trail)) {
    fail shortest_conflict(@meter, @marks, more, step.to)
  }
}

fn Run.step_to(self, mark: Mark) -> Step { Step { meter: @meter, from: @last(), to: mark } }

internal spec fn Run.record(self, closing: Mark?) -> Record {
  claim result.all_marks() == @marks + listed(closing) and result.start() == @start

  Record { meter: @meter, opening: @opening(), marks: @period(), closing }
}

// What the meter counted in the period, if it then got to the closing.
internal fn Run.bounds(self, closing: Mark? = none) -> Bounds {
  proved require @record(closing).is_explained()

  claim @record(closing).has_extremes(result.least, result.most)

  @standing.bounds(@meter, @last(), closing, proof_only(@trail()))
}

internal fn Run.intervals(self, counter: Str, closing: Mark?) -> List<Interval> {
  claim result.size == @marks.size - 1 - @start
  claim every i, interval in result { interval.covers(@record(closing), i) }

  var steps = List.filled_by(@marks.size - 1, i => {
    Step { meter: @meter, from: @marks[i], to: @marks[i + 1] }
  })

  if closing is some(mark) { steps.push(@step_to(mark)) }
  limits = step_limits(@meter.max_rate, steps)
  List.filled_by(@marks.size - 1 - @start, i => {
    (step, limit) = (steps[@start + i], limits[@start + i])
    Interval { counter, from: step.from, to: step.to, explanations: step.explanations(limit) }
  })
}

// Lists the stretches in which the meter would have had to count too fast. The search starts afresh
// at the end of each, so they don't overlap.
internal fn conflicts(meter: Meter, marks: [Mark]) -> List<Conflict> {
  require marks.size == 0 or marks[0].suits(meter)

  claim if marks.size > 0 { result.is_empty() == not is_unexplained(meter, marks) }

  if marks.is_empty() { return [] }

  // Only the slowest tally matters here, so this does without a run and its lists.
  var slowest = Tally(meter.max_rate), start = 0, found = List<Conflict>()
  for i in 1..marks.size {
    // Until the first conflict, the tally is that of all the marks so far.
    invariant if found.is_empty() {
      is_slowest(slowest, meter, marks[..i])
    } else {
      is_unexplained(meter, marks)
    }

    step = Step { meter, from: marks[i - 1], to: marks[i] }
    proof if found.is_empty() { stays_slowest(slowest, step, marks[..i]) }
    proof stays_unexplained(meter, marks[..i] + [marks[i]], marks[i + 1..])
    if slowest.can_take(step) {
      slowest = slowest.after(step, step.least())
    } else {
      found.push(shortest_conflict(meter, marks[start..i], [], step.to))
      (slowest, start) = (Tally(meter.max_rate), i)
    }
  }

  found
}

// Finds the shortest stretch that's too fast, where the meter goes through `marks` and then `more`
// to end at `next`. Both of its values are known, since a step to or from an unknown value needs no
// counting.
fn shortest_conflict(meter: Meter, marks: [Mark], more: [Mark], next: Mark) -> Conflict {
  var needed: i128 = 0, to = next
  for i in reverse 0..marks.size + more.size {
    from = if i < marks.size { marks[i] } else { more[i - marks.size] }
    needed += Step { meter, from, to }.least()
    allowed = Tally(meter.max_rate).limit(Step { meter, from, to: next })
    if needed > allowed and from.reading() is some(first) and next.reading() is some(last) {
      return Conflict { from: first, to: last, needed, allowed }
    }

    to = from
  }

  panic("a mark was refused without a conflict")
}
