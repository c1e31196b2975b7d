part of run

// Whether the meter can get from the end of the run, with this tally, to the closing.
spec fn Run.is_in_time(self, tally: Tally, closing: Mark?) -> Bool {
  mark = closing else return true
  any event: Event {
    event.fits(@meter, @last(), mark) and event.start_fraction <= tally.fraction
  }
}

proof fn can_close(run: Run, tally: Tally, closing: Mark?) {
  require is_attained(run.meter, run.marks, run.start, tally.total, tally.fraction)

  spec record = run.record(closing)

  claim 0 <= tally.fraction < run.meter.max_rate.per.micros()
  claim if run.is_in_time(tally, closing) { record.can_use(tally.total) }

  if closing is some(mark) {
    prove every event: Event {
      if event.fits(run.meter, run.last(), mark) and event.start_fraction <= tally.fraction {
        record.can_use(tally.total)
      }
    } by {
      // A meter that starts further along can do the same by moving less.
      end_fraction = if event.amount == 0 {
        max(event.end_fraction, tally.fraction)
      } else {
        event.end_fraction
      }

      timed = Event { ..event, start_fraction: tally.fraction, end_fraction }
      prove every history: [Event] {
        if explains(history, run.meter, run.marks)
            and hidden(history, run.meter) == tally.fraction {
          record.allows(history + [timed])
            and record.used(history + [timed]) == used(history[run.start..])
        }
      }
    }
  } else {
    prove every history: [Event] {
      if explains(history, run.meter, run.marks) {
        record.allows(history) and record.used(history) == used(history[run.start..])
      }
    }
  }
}

// A history that goes on to the closing is enclosed by tallies that can get there too.
proof fn stays_enclosed(run: Run, closing: Mark?) {
  spec record = run.record(closing)

  claim every history: [Event] {
    if record.allows(history) {
      run.is_in_time(run.slowest, closing)
        and run.slowest.total <= record.used(history)
        and any leader in run.leaders {
          run.is_in_time(leader, closing) and record.used(history) <= leader.total
        }
    }
  } by {
    earlier = history[..run.marks.size - 1]
    prove explains(earlier, run.meter, run.marks)
      and record.used(history) == used(earlier[run.start..])
    if closing is some(mark) {
      event = history[history.size - 1]
      prove event.fits(run.meter, run.last(), mark)
        and event.start_fraction <= hidden(earlier, run.meter)
    }
  }
}
