// The ways in which a meter can get from one value to the next.

part proofs/step

import ./bounds { Bounds }
import ./meter { Meter }
import ./reading { Reading }
import ./spec/history { Event, can_count }

// A moment in a meter's life, and what it showed then. The value is none if nobody wrote it down.
pub data Mark { at: Moment, value: i128? }

pub type Cause =
  // The meter neither rolled over nor reset. It may have stood still.
  | counted_up
  // It didn't reset, and rolled over at least once and at most this many times.
  | rolled_over(i128)
  // It reset at least once, and may have rolled over too.
  | reset
  // One meter was taken out and another put in, which takes no time and counts nothing.
  | replaced

// One thing that may have happened, and how much was used if it did.
pub data Explanation { cause: Cause, amount: Bounds }

pub Explanation is Shown {
  fn text(self) -> Text {
    match @cause {
      :counted_up => "counted up ({@amount})"
      :rolled_over(1) => "rolled over once ({@amount})"
      :rolled_over(times) => "rolled over 1 to {times} times ({@amount})"
      :reset => "reset ({@amount})"
      :replaced => "replaced"
    }
  }
}

// Two neighboring marks of one meter.
internal data Step { meter: Meter, from: Mark, to: Mark }
  where from.at <= to.at and from.suits(meter) and to.suits(meter)

internal fn Mark.of_reading(reading: Reading) -> Mark {
  Mark { at: reading.at, value: reading.value }
}

internal fn Mark.reading(self) -> Reading? { Reading { at: @at, value: try @value } }

internal fn Mark.suits(self, meter: Meter) -> Bool {
  if @value is some(value) { meter.can_show(value) } else { true }
}

fn Mark.lowest(self) -> i128 { @value else 0 }
fn Mark.highest(self, meter: Meter) -> i128 { @value else (meter.capacity - 1) }

// The change in what the meter shows, which is negative if that fell. The two differ only if a
// value is unknown.
fn Step.least_rise(self) -> i128 { @to.lowest() - @from.highest(@meter) }
fn Step.most_rise(self) -> i128 { @to.highest(@meter) - @from.lowest() }

// A meter shows one value at a time, so a reset can't explain two values at the same moment.
fn Step.may_reset(self) -> Bool { @meter.can_reset and @from.at < @to.at }

// Lists what may have happened, if the meter counted no more than `limit`.
internal fn Step.explanations(self, limit: i128) -> List<Explanation> {
  claim every event: Event {
    if event.links(@meter, @from, @to) and event.amount <= limit {
      any explanation in result { event.is_described_by(explanation) }
    }
  }

  var found = List<Explanation>()
  if @by_counting_up(limit) is some(amount) {
    found.push(Explanation { cause: :counted_up, amount })
  }

  if @by_rolling_over(limit) is some(amount) {
    found.push(Explanation { cause: :rolled_over(@most_rollovers(limit)), amount })
  }

  if @by_resetting(limit) is some(amount) { found.push(Explanation { cause: :reset, amount }) }
  found
}

// The smallest amount that explains the step, however fast the meter had to count.
internal fn Step.least(self) -> i128 {
  claim can_count(@meter, @from, @to, result) by {
    can_turn(self, result, 0)
    can_turn(self, result, 1)
    can_restart(self, result)
  }

  claim every event: Event {
    if event.links(@meter, @from, @to) { result <= event.amount }
  }

  if @most_rise() >= 0 { return max(@least_rise(), 0) }
  if @may_reset() { @to.lowest() } else { @least_rise() + @meter.capacity }
}

// The largest amount that explains the step and is within `limit`.
internal fn Step.most(self, limit: i128) -> i128? {
  claim if result is some(most) { 0 <= most <= limit }
  claim if result is some(most) { can_count(@meter, @from, @to, most) } by {
    can_turn(self, result else 0, (limit - @least_rise()) / @meter.capacity)
    can_restart(self, result else 0)
  }

  claim every event: Event {
    if event.links(@meter, @from, @to) and event.amount <= limit {
      result is some(most) and event.amount <= most
    }
  }

  (@by_resetting(limit) else @by_rolling_over(limit) else @by_counting_up(limit))?.most
}

fn Step.by_counting_up(self, limit: i128) -> Bounds? {
  amounts(max(@least_rise(), 0), min(@most_rise(), limit))
}

fn Step.by_rolling_over(self, limit: i128) -> Bounds? {
  least = @least_rise() + @meter.capacity
  if least > limit { return none }
  Bounds { least, most: min(@most_rise() + @most_rollovers(limit) * @meter.capacity, limit) }
}

fn Step.most_rollovers(self, limit: i128) -> i128 { (limit - @least_rise()) / @meter.capacity }

// The meter shows what it has counted since its last reset, and any amount may have come before.
fn Step.by_resetting(self, limit: i128) -> Bounds? {
  if @may_reset() { amounts(@to.lowest(), limit) } else { none }
}

fn amounts(least: i128, most: i128) -> Bounds? {
  if least <= most { Bounds { least, most } } else { none }
}
