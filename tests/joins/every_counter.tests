// Checks joins against the rule itself: two usages contradict each other unless one counter, whose
// replacements were recorded oldest first and never changed, could have made both. This lists every
// counter that there can be over a few moments, and all that each could have made.

import rolling { Counter, Meter, Mismatch, Rate, Reading, Replacement, Usage }

// These are so fast that any values fit.
const small = Meter { capacity: 2, max_rate: Rate { amount: 5, per: 1us }, can_reset: false }

// A replacement in full. Time is in microseconds from the very first Moment, so there's no room for
// one that isn't listed here, either earlier or in between.
data Change { at: Int, closing: i128?, opening: i128?, old_meter: Meter, new_meter: Meter }

const moments = 9
const start = 2
const seam = 4
const end = 6

fn moment(n: Int) -> Moment { Moment.epoch() + 1us * (n - (1 << 59)) }

// What a replacement may be like, apart from its time.
data Kind { closing: i128? = 0, opening: i128? = 0, meter: Meter = small }

// A counter's first meter and its replacements, or the part of those that a usage knows.
data Log { meter: Meter, changes: List<Change> = [] }

fn all_logs(kinds: [Kind]) -> List<Log> {
  var logs = Set.of(kinds.map(kind => Log { meter: kind.meter })).keys()
  for at in 0..moments {
    // Every reading is 0, so a meter can't open with 1 at the moment of one.
    possible = kinds.filter(kind => kind.opening != 1 or not [start, seam, end].has(at))
    logs += logs.flat_map(log => possible.map(kind => log.with_change(at, kind)))
  }

  logs
}

fn Log.with_change(self, at: Int, kind: Kind) -> Log {
  Kind { closing, opening, meter } = kind
  change = Change { at, closing, opening, old_meter: @meter_at(at), new_meter: meter }
  Log { ..self, changes: @changes + [change] }
}

fn Log.meter_at(self, at: Int) -> Meter {
  @changes.last_where(change => change.at <= at)?.new_meter else @meter
}

// A usage knows the replacements in its period, and the nearest on each side.
fn Log.known(self, from: Int, to: Int) -> Log {
  changes = @changes.filter(change => change.at <= from).last_items(1)
    + @changes.filter(change => from < change.at <= to)
    + @changes.filter(change => to < change.at).first_items(1)
  Log { meter: changes.first()?.old_meter else @meter, changes }
}

fn Log.usage(self, times: [Int]) -> Usage {
  var counter = Counter("any", @meter)
  for Change { at, closing, opening, new_meter, .. } in @changes {
    counter.replace(Replacement { at: moment(at), closing, opening, meter: new_meter })
  }

  counter.across(times.map(at => Reading { at: moment(at), value: 0 }))
}

// Whether a usage counts straight through a replacement that the other knows of.
fn Log.skips(self, other: Log, from: Int, to: Int) -> Bool {
  other.changes.any(change => from < change.at <= to and not @changes.has(change))
}

fn expect_joins_by_the_rule(kinds: [Kind]) {
  // Each pair that one counter could have made, with that counter as it was at the second of them.
  var sources = Map<(Log, Log), Log>()
  var earlier = Map<Log, Usage>(), later = Map<Log, Usage>()
  for log in all_logs(kinds) {
    (first, second) = (log.known(start, seam), log.known(seam, end))
    _ = earlier.get_or_insert_by(first, () => log.usage([start, seam]))
    _ = later.get_or_insert_by(second, () => log.usage([seam, end]))
    for recorded in 0..=log.changes.size {
      stale = Log { ..log, changes: log.changes[..recorded] }
      _ = sources.get_or_insert((stale.known(start, seam), second), log)
      _ = sources.get_or_insert((first, stale.known(seam, end)), log)
    }
  }

  for one, first in earlier {
    for other, second in later {
      if one.meter_at(seam) == other.meter_at(seam)
          and not one.skips(other, start, seam)
          and not other.skips(one, seam, end)
          and sources.get((one, other)) is some(source) {
        expect first.join(second) == source.usage([start, seam, end])
      } else {
        expect first.join(second) fails Mismatch { counter: "any", reason: :different_meters }
      }
    }
  }
}

test "usages join just if one counter could have made both, whatever its closings" {
  set_time_limit(120s)
  expect_joins_by_the_rule([Kind {}, Kind { closing: each(some(1), none) }])
}

test "usages join just if one counter could have made both, whatever its openings" {
  set_time_limit(120s)
  expect_joins_by_the_rule([Kind {}, Kind { opening: each(some(1), none) }])
}

test "usages join just if one counter could have made both, whatever its meters" {
  set_time_limit(120s)
  meter = each(
    Meter { ..small, capacity: 3 },
    Meter { ..small, max_rate: Rate { amount: 6, per: 1us } },
    Meter { ..small, can_reset: true },
  )

  expect_joins_by_the_rule([Kind {}, Kind { meter }])
}
