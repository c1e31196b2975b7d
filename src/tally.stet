// Keeps a meter to its fastest rate over many steps.
//
// A meter shows only whole units, and hides the fraction of the next one that it has counted. That
// fraction lets a step count one unit more than its time alone would. But it can be spent just
// once, so rounding each step's limit up by itself would allow a meter that's read often to go at
// any speed. A tally carries the fraction from step to step instead.

part proofs/tally

import ./history { Event, add_event, can_count, is_attained }
import ./meter { Rate }
import ./step { Mark, Step }

// One way through the steps so far: the units that it counted, and the largest fraction that the
// meter may now be hiding, in parts of a unit.
internal data Tally { total: i128, fraction: i128 }

// When a meter is first seen, it may be just about to tick.
internal fn Tally.new(rate: Rate) -> Tally { Tally { total: 0, fraction: largest_fraction(rate) } }

fn largest_fraction(rate: Rate) -> i128 { rate.parts_per_unit() - 1 }

fn Tally.parts_at_full_speed(self, step: Step) -> i128 {
  @fraction + step.meter.max_rate.parts_between(step.from.at, step.to.at)
}

// The most that the rate lets the meter count in the next step.
internal fn Tally.limit(self, step: Step) -> i128 {
  claim every event: Event {
    if @allows(step, event) { event.amount <= result }
  }

  @parts_at_full_speed(step) / step.meter.max_rate.parts_per_unit()
}

internal fn Tally.after(self, step: Step, amount: i128) -> Tally {
  require 0 <= amount <= @limit(step)

  claim result.total == @total + amount
  claim every event: Event {
    if @allows(step, event) and (amount <= event.amount or amount < @limit(step)) {
      event.end_fraction <= result.fraction
    }
  }

  rate = step.meter.max_rate
  left = @parts_at_full_speed(step) - amount * rate.parts_per_unit()
  Tally { total: @total + amount, fraction: min(left, largest_fraction(rate)) }
}

// The most that each step can count while all the others can still be explained, which is when they
// count as little as they can.
internal fn step_limits(rate: Rate, steps: [Step]) -> List<i128> {
  // The rate is the same with time reversed. So whatever fraction a tally lacks after it has gone
  // backward through the later steps is what a step has to leave for them.
  var reserved = List.filled(steps.size, i128(0)), backward = Tally(rate)
  for i, step in reverse steps {
    reserved[i] = largest_fraction(rate) - backward.fraction
    backward = backward.after(step, step.least())
  }

  var limits = List<i128>(), forward = Tally(rate)
  for i, step in steps {
    limits.push((forward.parts_at_full_speed(step) - reserved[i]) / rate.parts_per_unit())
    forward = forward.after(step, step.least())
  }

  limits
}

// Takes the tallies that could still end up highest through one more step. There may be several,
// since one that's behind may have saved the fraction that a later rollover needs.
internal fn advance(leaders: [Tally], step: Step) -> List<Tally> {
  claim every tally in leaders { follows(result, tally, step) }
  claim every after in result {
    any tally in leaders { tally.leads_to(after, step) }
  }

  var next = List<Tally>()
  for i, tally in leaders {
    invariant every done in leaders[..i] { follows(next, done, step) }
    invariant every after in next {
      any before in leaders { before.leads_to(after, step) }
    }

    add_successors(edit next, tally, step)
  }

  next
}

fn add_successors(edit next: List<Tally>, tally: Tally, step: Step) {
  claim follows(next, tally, step)
  claim every after in next { (old next).has(after) or tally.leads_to(after, step) }
  claim every kept in old next { reaches(next, kept.total, kept.fraction) }

  // Staying one unit under the limit already saves the largest fraction, so counting even less
  // would gain nothing.
  limit = tally.limit(step)
  if step.most(limit) is some(amount) { keep_if_best(edit next, tally.after(step, amount)) }
  if step.most(limit - 1) is some(amount) { keep_if_best(edit next, tally.after(step, amount)) }
}

fn keep_if_best(edit leaders: List<Tally>, tally: Tally) {
  claim reaches(leaders, tally.total, tally.fraction)
  claim every leader in leaders { leader == tally or (old leaders).has(leader) }
  claim every kept in old leaders { reaches(leaders, kept.total, kept.fraction) }

  if leaders.any(leader => leader.dominates(tally)) { return }
  leaders.retain(leader => not tally.dominates(leader))
  leaders.push(tally)
}

fn Tally.dominates(self, other: Tally) -> Bool {
  @total >= other.total and @fraction >= other.fraction
}

internal spec fn reaches(leaders: [Tally], total: Int, fraction: Int) -> Bool {
  any leader in leaders { leader.total >= total and leader.fraction >= fraction }
}

// Whether the event could be the meter's next, given the fraction that it may be hiding.
internal spec fn Tally.allows(self, step: Step, event: Event) -> Bool {
  event.fits(step.meter, step.from, step.to) and event.start_fraction <= @fraction
}

// Whether `next` keeps up with everything that could come after the tally.
internal spec fn follows(next: [Tally], tally: Tally, step: Step) -> Bool {
  every event: Event {
    if tally.allows(step, event) {
      reaches(next, tally.total + event.amount, event.end_fraction)
    }
  }
}

// Whether the step can take the meter from this tally to that one.
internal spec fn Tally.leads_to(self, after: Tally, step: Step) -> Bool {
  amount = after.total - @total
  motion = Event {
    start: 0,
    end: 0,
    rollovers: 0,
    was_reset: false,
    amount,
    start_fraction: @fraction,
    end_fraction: after.fraction,
  }

  can_count(step.meter, step.from, step.to, amount)
    and if 0 <= @fraction < step.meter.max_rate.per.micros() {
      motion.keeps_to_rate(step.meter, step.from, step.to)
    } else {
      true
    }
}
