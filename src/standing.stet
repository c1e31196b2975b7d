// All that a meter's marks so far have to say about its next ones. It's small however many marks
// there were, so a change can be tried on a copy of it.

part proofs/standing

import ./bounds { Bounds }
import ./meter { Meter }
import ./step { Mark, Step }
import ./stretch { Stretch }
import ./tally { Tally, advance, reaches, stays_attained }
import ./spec/history {
  Event, explains, hidden, is_attained, is_unexplained, listed, split_last, stays_unexplained, used,
}
import ./spec/record { Record }

internal data Standing {
  // Counts as little as it can in every step, which also leaves the most room for the next.
  slowest: Tally,
  leaders: List<Tally>,
}

// Where a meter stands at the first mark of a period. An opening from before then counts for
// nothing, but it may show that the meter wasn't about to tick.
internal fn Standing.new(meter: Meter, opening: Mark?, first: Mark) -> Standing fails Stretch {
  require first.suits(meter)

  spec trail = Trail.of(meter, opening, [first])

  claim succeeds == trail.record(none).is_explained()
  claim if succeeds { result.is_after(trail) }

  var tally = Tally(meter.max_rate)
  if opening is some(mark) {
    step = Step { meter, from: mark, to: first }
    proof stays_slowest(tally, step, [mark])
    if not tally.can_take(step) { fail Stretch(meter, first) }
    tally = Tally { ..tally.after(step, step.least()), total: 0 }
  }

  Standing { slowest: tally, leaders: [tally] }
}

// Goes from the first of the marks, where the meter stands now, to the last, and checks that it can
// then get to the closing. If it can't get to one of them in time, this fails with the stretch up
// to that one, which the caller may have to take further back. It's inline, since most walks are
// only one step long.
internal inline fn Standing.walk(
  take self,
  meter: Meter,
  marks: [Mark],
  closing: Mark?,
  trail: ProofOnly<Trail>,
) -> Standing fails Stretch {
  spec longer = trail.plus(marks[1..])

  proved require marks.size > 0 and trail.marks.size + marks.size - 1 <= Size.max_items()
  proved require @is_after(trail) and trail.meter == meter and trail.marks.last() == marks[0]

  claim succeeds == longer.record(closing).is_explained()
  claim if succeeds { result.is_after(longer) }

  var standing = self, last = marks[0]
  for i, mark in marks[1..] {
    // The standing is that of the trail and the marks so far, which end with `last`.
    invariant standing.is_after(trail.plus(marks[1..i + 1]))
    invariant (trail.marks + marks[1..i + 1]).last() == last

    spec walked = trail.plus(marks[1..i + 1])
    proof stays_unexplained(meter, walked.marks + [mark], marks[i + 2..] + listed(closing))
    step = Step { meter, from: last, to: mark }
    if not standing.can_take(step, proof_only(walked)) {
      fail Stretch(meter, mark).back_through(marks[..=i])
    }

    standing = standing.after(step, proof_only(walked))
    last = mark
  }

  if closing is some(mark) {
    step = Step { meter, from: last, to: mark }
    if not standing.can_take(step, proof_only(longer)) {
      fail Stretch(meter, mark).back_through(marks)
    }
  }

  standing
}

// Whether the meter can get to the end of the next step in time.
fn Standing.can_take(self, step: Step, trail: ProofOnly<Trail>) -> Bool {
  proved require @is_after(trail) and trail.goes_on_by(step)

  claim result == trail.record(step.to).is_explained()

  proof stays_enclosed(self, trail, step.to)
  proof can_close(trail, @slowest, step.to)
  @slowest.can_take(step)
}

// This is inline for the same reason as `advance`.
inline fn Standing.after(self, step: Step, trail: ProofOnly<Trail>) -> Standing {
  proved require @is_after(trail) and trail.goes_on_by(step) and trail.marks.size < Size.max_items()

  claim result.is_after(trail.plus([step.to]))

  spec (meter, marks, start) = (trail.meter, trail.marks, trail.start)
  proof split_last(meter, marks, start, step.to)
  slowest = @slowest.after(step, step.least())
  leaders = advance(@leaders, step)
  proof stays_attained(@slowest, slowest, step, marks, start)
  prove every leader in leaders {
    is_attained(meter, marks + [step.to], start, leader.total, leader.fraction)
  } by {
    if @leaders.first_where(tally => tally.leads_to(leader, step)) is some(before) {
      stays_attained(before, leader, step, marks, start)
    }
  }

  // Every history of the longer trail is one of the shorter trail and one more event, which a
  // leader keeps up with.
  prove every history: [Event] {
    if explains(history, meter, marks + [step.to]) {
      reaches(leaders, used(history[start..]), hidden(history, meter))
    }
  } by {
    (earlier, event) = (history[..history.size - 1], history[history.size - 1])
    prove explains(earlier, meter, marks)
    prove any leader in @leaders {
      leader.total >= used(earlier[start..]) and leader.allows(step, event)
    }
  }

  Standing { slowest, leaders }
}

// What the meter counted in the period, if it then got from its last mark to the closing.
internal fn Standing.bounds(
  self,
  meter: Meter,
  last: Mark,
  closing: Mark?,
  trail: ProofOnly<Trail>,
) -> Bounds {
  spec record = trail.record(closing)

  proved require @is_after(trail) and trail.meter == meter and trail.marks.last() == last
  proved require record.is_explained()

  claim record.has_extremes(result.least, result.most)

  proof stays_enclosed(self, trail, closing)
  proof can_close(trail, @slowest, closing)
  var most = @slowest.total
  for i, leader in @leaders {
    invariant most >= @slowest.total and record.can_use(most)
    invariant every done in @leaders[..i] {
      if trail.is_in_time(done, closing) { done.total <= most }
    }

    proof can_close(trail, leader, closing)
    if closing is some(mark) and not leader.can_take(Step { meter, from: last, to: mark }) {
      continue
    }

    most = max(most, leader.total)
  }

  Bounds { least: @slowest.total, most }
}

// The rest of this file defines the terms of the claims above.

// A meter's marks so far, and where the period starts among them.
internal spec data Trail { meter: Meter, marks: List<Mark>, start: Int }
  where 0 <= start <= 1 and start < marks.size

internal spec fn Trail.of(meter: Meter, opening: Mark?, marks: [Mark]) -> Trail {
  require marks.size > 0

  Trail { meter, marks: listed(opening) + marks, start: listed(opening).size }
}

internal spec fn Trail.plus(self, marks: [Mark]) -> Trail {
  Trail { ..self, marks: @marks + marks }
}

spec fn Trail.goes_on_by(self, step: Step) -> Bool {
  step.meter == @meter and @marks.last() == step.from
}

internal spec fn Trail.record(self, closing: Mark?) -> Record {
  claim result.all_marks() == @marks + listed(closing) and result.start() == @start

  opening = if @start > 0 { @marks[0] } else { none }
  Record { meter: @meter, opening, marks: @marks[@start..], closing }
}

// Whether each tally is that of some history of the trail, and every history is between the slowest
// tally and a leader.
internal spec fn Standing.is_after(self, trail: Trail) -> Bool {
  Trail { meter, marks, start } = trail
  marks.size <= Size.max_items()
    and @slowest.total >= 0
    and is_attained(meter, marks, start, @slowest.total, @slowest.fraction)
    and (every leader in @leaders {
      is_attained(meter, marks, start, leader.total, leader.fraction)
    })
    and every history: [Event] {
      if explains(history, meter, marks) {
        @slowest.total <= used(history[start..])
          and hidden(history, meter) <= @slowest.fraction
          and reaches(@leaders, used(history[start..]), hidden(history, meter))
      }
    }
}
