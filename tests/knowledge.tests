// Joins of usages that were made with different knowledge of a counter's replacements.

import rolling { Counter, Mismatch, Replacement, Usage }
import ./helpers { at, dial, hour }

const first = at(0, 0)
const seam = at(3, 0)
const last = at(5, 0)

// The hours at which a meter may have been replaced: before, at, between and after the readings.
const hours = [-2, -1, 0, 1, 2, 3, 4, 5, 6]

fn replaced_at(times: [Int]) -> Counter {
  var gas = Counter("gas", dial)
  for n in times {
    gas.replace(Replacement { at: hour(n), closing: 0, opening: 0 })
  }

  gas
}

// Every list of up to three replacements.
fn histories() -> List<List<Int>> {
  var all: List<List<Int>> = [[]]
  for n in hours {
    all += all.filter(times => times.size < 3).map(times => times + [n])
  }

  all
}

// A usage knows the replacements in its period, and the nearest on each side.
fn known(times: [Int], start: Moment, end: Moment) -> List<Int> {
  times.filter(n => hour(n) <= start).last_items(1)
    + times.filter(n => start < hour(n) <= end)
    + times.filter(n => end < hour(n)).first_items(1)
}

// The whole period's usage, from a counter with the replacements that either half knew of.
fn pooled(earlier: [Int], later: [Int]) -> Usage {
  both = known(earlier, first.at, seam.at) + known(later, seam.at, last.at)
  replaced_at(hours.filter(n => both.has(n))).across([first, seam, last])
}

fn join_halves(earlier: [Int], later: [Int]) -> Usage {
  replaced_at(earlier).between(first, seam).join(replaced_at(later).between(seam, last))
}

test "a join keeps the replacements that either usage knew of, or is refused" {
  all = histories()
  for one in all {
    for other in all {
      joined = join_halves(one, other) catch Mismatch { reason: :different_meters, .. } { continue }
      expect joined == pooled(one, other)
    }
  }
}

test "a usage still joins if what was recorded after it is outside its period" {
  for current in histories() {
    for recorded in 0..=current.size {
      (stale, missed) = (current[..recorded], current[recorded..].map(hour))
      if not missed.any(moment => first.at < moment <= seam.at) {
        expect join_halves(stale, current) == pooled(stale, current)
      }

      if not missed.any(moment => seam.at < moment <= last.at) {
        expect join_halves(current, stale) == pooled(current, stale)
      }
    }
  }
}
