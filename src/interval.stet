import ./history { Event }
import ./step { Explanation, Mark }

// The time from one of a counter's marks to its next, with everything that may have happened in it.
pub data Interval { counter: Text, from: Mark, to: Mark, explanations: List<Explanation> }

pub type Verdict = ruled_out | possible | certain

// A rollover is certain only when no other explanation fits.
pub fn Interval.rollover(self) -> Verdict {
  claim every event: Event {
    if result is :certain and @lists(event) { event.rollovers > 0 and not event.was_reset }
  }

  if not @explanations.any(is_rollover) { return :ruled_out }
  if @explanations.all(is_rollover) { :certain } else { :possible }
}

fn is_rollover(explanation: Explanation) -> Bool { explanation.cause is :rolled_over(_) }

// A rollover never takes less counting than another explanation does. So if each interval can do
// without one, they all can at once.
internal fn rollover_verdict(intervals: [Interval]) -> Verdict {
  claim (result is :certain) == any interval in intervals { interval.rollover() is :certain }

  if intervals.any(interval => interval.rollover() is :certain) { return :certain }
  if intervals.any(interval => interval.rollover() is :possible) { :possible } else { :ruled_out }
}

internal spec fn Interval.lists(self, event: Event) -> Bool {
  any explanation in @explanations { event.is_described_by(explanation) }
}
