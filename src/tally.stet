// Keeps a meter to its fastest rate over many steps.
//
// A meter shows only whole units, and hides the fraction of the next one that it has counted. That
// fraction lets a step count one unit more than its time alone would. But it can be spent just
// once, so rounding each step's limit up by itself would allow a meter that's read often to go at
// any speed. A tally carries the fraction from step to step instead.

part proofs/tally

import ./meter { Rate }
import ./step { Mark, Step }
import ./spec/history { Event, add_event, can_count, is_attained }

// One way through the steps so far: the units that it counted, and the largest fraction that the
// meter may now be hiding, in parts of a unit.
internal data Tally { total: i128, fraction: i128 }

// When a meter is first seen, it may be just about to tick.
internal fn Tally.new(rate: Rate) -> Tally { Tally { total: 0, fraction: largest_fraction(rate) } }

fn largest_fraction(rate: Rate) -> i128 { rate.parts_per_unit() - 1 }

fn Tally.parts_at_full_speed(self, step: Step) -> i128 {
  @fraction + step.meter.max_rate.parts_between(step.from.at, step.to.at)
}

// The most that the rate lets the meter count in the next step.
internal fn Tally.limit(self, step: Step) -> i128 {
  claim every event: Event {
    if @allows(step, event) { event.amount <= result }
  }

  @parts_at_full_speed(step) / step.meter.max_rate.parts_per_unit()
}

internal fn Tally.can_take(self, step: Step) -> Bool {
  claim if 0 <= @fraction < step.meter.max_rate.per.micros() {
    result == any event: Event { @allows(step, event) }
  }

  (least, limit) = (step.least(), @limit(step))
  prove every event: Event {
    if 0 <= @fraction < step.meter.max_rate.per.micros()
        and event.links(step.meter, step.from, step.to)
        and event.amount <= limit {
      @allows(step, Event {
        ..event,
        start_fraction: @fraction,
        end_fraction: if event.amount == 0 { @fraction } else { 0 },
      })
    }
  }

  least <= limit
}

internal fn Tally.after(self, step: Step, amount: i128) -> Tally {
  require 0 <= amount <= @limit(step)

  claim result.total == @total + amount
  claim every event: Event {
    if @allows(step, event) and (amount <= event.amount or @has_unit_to_spare(step, amount)) {
      event.end_fraction <= result.fraction
    }
  }

  rate = step.meter.max_rate
  left = @parts_at_full_speed(step) - amount * rate.parts_per_unit()
  Tally { total: @total + amount, fraction: min(left, largest_fraction(rate)) }
}

// Takes the tallies that could still end up highest through one more step. There may be several,
// since one that's behind may have saved the fraction that a later rollover needs. They're kept in
// order of rising total and falling fraction.
//
// This and its two helpers are inline, since `across` is slower if it calls them for each reading.
internal inline fn advance(leaders: [Tally], step: Step) -> List<Tally> {
  claim every tally in leaders { follows(result, tally, step) }
  claim come_from(result, leaders, step)

  // Staying one unit under the limit already saves the largest fraction, so counting even less
  // would gain nothing, and only one of these is kept.
  var next = List<Tally>()
  next.reserve(leaders.size + 1)
  for i, tally in leaders {
    invariant every done in leaders[..i] { follows_under_limit(next, done, step) }

    if tally.under_limit(step) is some(after) { keep_if_best(edit next, after) }
  }

  for i, tally in leaders {
    invariant every leader in leaders { follows_under_limit(next, leader, step) }
    invariant every done in leaders[..i] { follows(next, done, step) }

    if tally.at_limit(step) is some(after) { keep_if_best(edit next, after) }
  }

  next
}

inline fn Tally.under_limit(self, step: Step) -> Tally? {
  claim if result is some(after) { @leads_to(after, step) }
  claim every event: Event {
    if @allows(step, event) and @has_unit_to_spare(step, event.amount) {
      result is some(after)
        and after.total >= @total + event.amount
        and after.fraction >= event.end_fraction
    }
  }

  @after(step, try step.most(@limit(step) - 1))
}

inline fn Tally.at_limit(self, step: Step) -> Tally? {
  claim if result is some(after) { @leads_to(after, step) }
  claim every event: Event {
    if @allows(step, event) and not @has_unit_to_spare(step, event.amount) {
      result is some(after)
        and after.total >= @total + event.amount
        and after.fraction >= event.end_fraction
    }
  }

  limit = @limit(step)
  if step.most(limit) == limit { @after(step, limit) } else { none }
}

// Tallies arrive with rising totals, so only those at the end of the list need comparing.
fn keep_if_best(edit leaders: List<Tally>, tally: Tally) {
  claim reaches(leaders, tally.total, tally.fraction)
  claim every leader in leaders { leader == tally or (old leaders).has(leader) }
  claim every kept in old leaders { reaches(leaders, kept.total, kept.fraction) }

  if leaders.last() is some(last) and last.dominates(tally) { return }
  while leaders.last() is some(last) and tally.dominates(last) {
    invariant leaders.size <= old leaders.size and leaders == (old leaders)[..leaders.size]

    // Only tallies that the new one makes up for are dropped.
    invariant every dropped in (old leaders)[leaders.size..] { tally.dominates(dropped) }

    _ = leaders.pop()
  }

  leaders.push(tally)
}

fn Tally.dominates(self, other: Tally) -> Bool {
  @total >= other.total and @fraction >= other.fraction
}

// The rest of this file defines the terms of the claims above.

internal spec fn reaches(leaders: [Tally], total: Int, fraction: Int) -> Bool {
  any leader in leaders { leader.total >= total and leader.fraction >= fraction }
}

// Whether the event could be the meter's next, given the fraction that it may be hiding.
internal spec fn Tally.allows(self, step: Step, event: Event) -> Bool {
  event.fits(step.meter, step.from, step.to) and event.start_fraction <= @fraction
}

// Whether `next` keeps up with everything that could come after the tally.
internal spec fn follows(next: [Tally], tally: Tally, step: Step) -> Bool {
  every event: Event {
    if tally.allows(step, event) {
      reaches(next, tally.total + event.amount, event.end_fraction)
    }
  }
}

// Whether the step can take the meter from this tally to that one.
internal spec fn Tally.leads_to(self, after: Tally, step: Step) -> Bool {
  amount = after.total - @total
  motion = Event {
    start: 0,
    end: 0,
    rollovers: 0,
    was_reset: false,
    amount,
    start_fraction: @fraction,
    end_fraction: after.fraction,
  }

  can_count(step.meter, step.from, step.to, amount)
    and if 0 <= @fraction < step.meter.max_rate.per.micros() {
      motion.keeps_to_rate(step.meter, step.from, step.to)
    } else {
      true
    }
}

spec fn follows_under_limit(next: [Tally], tally: Tally, step: Step) -> Bool {
  every event: Event {
    if tally.allows(step, event) and tally.has_unit_to_spare(step, event.amount) {
      reaches(next, tally.total + event.amount, event.end_fraction)
    }
  }
}

spec fn Tally.has_unit_to_spare(self, step: Step, amount: Int) -> Bool {
  rate = step.meter.max_rate
  elapsed = step.to.at.micros() - step.from.at.micros()
  (amount + 1) * rate.per.micros() <= @fraction + rate.amount * elapsed
}

internal spec fn come_from(next: [Tally], leaders: [Tally], step: Step) -> Bool {
  every after in next {
    any before in leaders { before.leads_to(after, step) }
  }
}
