part of standing

// Whether the meter can get from the end of the trail, with this tally, to the closing.
spec fn Trail.is_in_time(self, tally: Tally, closing: Mark?) -> Bool {
  mark = closing else return true
  any event: Event {
    event.fits(@meter, @marks[@marks.size - 1], mark) and event.start_fraction <= tally.fraction
  }
}

proof fn can_close(trail: Trail, tally: Tally, closing: Mark?) {
  require trail.marks.size <= Size.max_items()
  require is_attained(trail.meter, trail.marks, trail.start, tally.total, tally.fraction)

  spec record = trail.record(closing)

  claim 0 <= tally.fraction < trail.meter.max_rate.per.micros()
  claim if trail.is_in_time(tally, closing) { record.can_use(tally.total) }

  if closing is some(mark) {
    prove every event: Event {
      if event.fits(trail.meter, trail.marks[trail.marks.size - 1], mark)
          and event.start_fraction <= tally.fraction {
        record.can_use(tally.total)
      }
    } by {
      // A meter that starts further along can do the same by moving less.
      end_fraction = if event.amount == 0 {
        max(event.end_fraction, tally.fraction)
      } else {
        event.end_fraction
      }

      timed = Event { ..event, start_fraction: tally.fraction, end_fraction }
      prove every history: [Event] {
        if explains(history, trail.meter, trail.marks)
            and hidden(history, trail.meter) == tally.fraction {
          record.allows(history + [timed])
            and record.used(history + [timed]) == used(history[trail.start..])
        }
      }
    }
  } else {
    prove every history: [Event] {
      if explains(history, trail.meter, trail.marks) {
        record.allows(history) and record.used(history) == used(history[trail.start..])
      }
    }
  }
}

// A history that goes on to the closing is enclosed by tallies that can get there too.
proof fn stays_enclosed(standing: Standing, trail: Trail, closing: Mark?) {
  require standing.is_after(trail)

  spec record = trail.record(closing)

  claim every history: [Event] {
    if record.allows(history) {
      trail.is_in_time(standing.slowest, closing)
        and standing.slowest.total <= record.used(history)
        and any leader in standing.leaders {
          trail.is_in_time(leader, closing) and record.used(history) <= leader.total
        }
    }
  } by {
    earlier = history[..trail.marks.size - 1]
    prove explains(earlier, trail.meter, trail.marks)
      and record.used(history) == used(earlier[trail.start..])
    if closing is some(mark) {
      event = history[history.size - 1]
      prove event.fits(trail.meter, trail.marks[trail.marks.size - 1], mark)
        and event.start_fraction <= hidden(earlier, trail.meter)
    }
  }
}

// Whether some history of the marks ends with this tally, and none with a larger fraction.
internal spec fn is_slowest(tally: Tally, meter: Meter, marks: [Mark]) -> Bool {
  is_attained(meter, marks, 0, tally.total, tally.fraction) and every history: [Event] {
    if explains(history, meter, marks) { hidden(history, meter) <= tally.fraction }
  }
}

// The slowest tally alone tells whether the next mark can be explained.
internal proof fn stays_slowest(tally: Tally, step: Step, marks: [Mark]) {
  require 0 < marks.size <= Size.max_items() and marks[marks.size - 1] == step.from
  require is_slowest(tally, step.meter, marks)

  claim if tally.can_take(step) {
    is_slowest(tally.after(step, step.least()), step.meter, marks + [step.to])
  } else {
    is_unexplained(step.meter, marks + [step.to])
  }

  split_last(step.meter, marks, 0, step.to)
  if tally.can_take(step) {
    stays_attained(tally, tally.after(step, step.least()), step, marks, 0)
  }
}
