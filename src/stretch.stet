// Finds the stretches of a meter's marks in which it would have had to count too fast.

import ./meter { Meter }
import ./reading { Conflict }
import ./standing { is_slowest, stays_slowest }
import ./step { Mark, Step }
import ./tally { Tally }
import ./spec/history { is_unexplained, stays_unexplained }

// The marks that lead up to one that the meter can't get to in time. A stretch grows backward until
// it's too fast, and then no further, so it ends up as the shortest that shows the conflict.
internal type Stretch { meter: Meter, from: Mark, to: Mark, needed: i128 = 0, allowed: i128 = 0 }

internal fn Stretch.new(meter: Meter, to: Mark) -> Stretch { Stretch { meter, from: to, to } }

// Takes in as many as it needs of the marks that come just before it. This and `conflict` are
// inline, since a refusal is slower if it copies the stretch for each.
internal inline fn Stretch.back_through(take self, marks: [Mark]) -> Stretch {
  for mark in reverse marks {
    if @needed > @allowed { break }
    @needed += Step { meter: @meter, from: mark, to: @from }.least()
    @allowed = Tally(@meter.max_rate).limit(Step { meter: @meter, from: mark, to: @to })
    @from = mark
  }

  self
}

// The stretch goes back to the meter's opening if it has to. Both of its values are known, since a
// step to or from an unknown value needs no counting.
internal inline fn Stretch.conflict(take self, opening: Mark? = none) -> Conflict {
  if opening is some(mark) { self = @back_through([mark]) }
  if @needed > @allowed and @from.reading() is some(from) and @to.reading() is some(to) {
    return Conflict { from, to, needed: @needed, allowed: @allowed }
  }

  panic("a mark was refused without a conflict")
}

// Lists the stretches in which the meter would have had to count too fast. The search starts afresh
// at the end of each, so they don't overlap.
internal fn conflicts(meter: Meter, marks: [Mark]) -> List<Conflict> {
  require marks.size == 0 or marks[0].suits(meter)

  claim if marks.size > 0 { result.is_empty() == not is_unexplained(meter, marks) }

  if marks.is_empty() { return [] }

  // This is `Standing.walk` with only the slowest tally, which is all that a conflict depends on.
  // It's a copy for speed: the leaders take a new list at each mark, and there can be many of them.
  var slowest = Tally(meter.max_rate), start = 0, found = List<Conflict>()
  for i in 1..marks.size {
    // Until the first conflict, the tally is that of all the marks so far.
    invariant if found.is_empty() {
      is_slowest(slowest, meter, marks[..i])
    } else {
      is_unexplained(meter, marks)
    }

    step = Step { meter, from: marks[i - 1], to: marks[i] }
    proof if found.is_empty() { stays_slowest(slowest, step, marks[..i]) }
    proof stays_unexplained(meter, marks[..i] + [marks[i]], marks[i + 1..])
    if slowest.can_take(step) {
      slowest = slowest.after(step, step.least())
    } else {
      found.push(Stretch(meter, step.to).back_through(marks[start..i]).conflict())
      (slowest, start) = (Tally(meter.max_rate), i)
    }
  }

  found
}
