// Joins of usages that were made with different knowledge of a counter's replacements.

import rolling { Mismatch, Reading, Replacement, Usage }
import ./helpers { at, gas, join_halves, replaced, replacement }

const readings = [at(0, 0), at(3, 0), at(5, 0)]

// The hours at which a meter may have been replaced: before, at, between and after the readings.
const possible_hours = [-2, -1, 0, 1, 2, 3, 4, 5, 6]

// Every list of up to three replacements.
fn histories() -> List<List<Replacement>> {
  var all: List<List<Replacement>> = [[]]
  for n in possible_hours {
    all += all.filter(history => history.size < 3).map(history => history + [replacement(n, 0)])
  }

  all
}

// A usage knows the replacements in its period, and the nearest on each side.
fn known(history: [Replacement], start: Reading, end: Reading) -> List<Replacement> {
  history.filter(one => one.at <= start.at).last_items(1)
    + history.filter(one => start.at < one.at <= end.at)
    + history.filter(one => end.at < one.at).first_items(1)
}

// The whole period's usage, from a counter with the replacements that either half knew of.
fn pooled(earlier: [Replacement], later: [Replacement]) -> Usage {
  both = known(earlier, readings[0], readings[1]) + known(later, readings[1], readings[2])
  replaced(gas, Set.of(both).keys().sorted_by(one => one.at)).across(readings)
}

test "a join keeps the replacements that either usage knew of, or is refused" {
  all = histories()
  for one in all {
    for other in all {
      (earlier, later) = (replaced(gas, one), replaced(gas, other))
      joined = join_halves(earlier, later, readings) catch Mismatch {
        reason: :different_meters,
        ..,
      } {
        continue
      }

      expect joined == pooled(one, other)
    }
  }
}

test "a usage still joins if what was recorded after it is outside its period" {
  for current in histories() {
    for recorded in 0..=current.size {
      (stale, missed) = (current[..recorded], current[recorded..])
      (before, now) = (replaced(gas, stale), replaced(gas, current))
      if not missed.any(one => readings[0].at < one.at <= readings[1].at) {
        expect join_halves(before, now, readings) == pooled(stale, current)
      }

      if not missed.any(one => readings[1].at < one.at <= readings[2].at) {
        expect join_halves(now, before, readings) == pooled(current, stale)
      }
    }
  }
}
