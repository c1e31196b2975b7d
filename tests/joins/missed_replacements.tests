// Joins in which one usage was made before some of the replacements were recorded.

import rolling { Mismatch, Reading, Replacement, Usage }
import ../helpers {
  at, at_micro, different_meters, digit, gas, join_halves, micro, replaced, replacement,
}

test "a usage still joins after a later replacement is recorded" {
  readings = [at(0, 0), at(1, 50), at(3, 5)]
  expect join_halves(gas, replaced(gas, [replacement(2, 60)]), readings).exact() == 65
}

test "a replacement that was only recorded later is no correction" {
  once = replaced(gas, [replacement(2, 150)])
  twice = replaced(once, [replacement(4, 40)])
  expect join_halves(once, twice, [at(0, 100), at(3, 10), at(5, 25)]).exact() == 115
  expect join_halves(once, gas, [at(0, 100), at(3, 10), at(5, 60)]).exact() == 110
}

test "a stored usage remembers a replacement to come, though it's extended by one that doesn't" {
  current = replaced(gas, [replacement(4, 200)])
  var stored = current.between(at(0, 0), at(1, 50))
  stored.extend(gas.between(at(1, 50), at(2, 100)))
  expect stored.exact() == 100

  expect stored.extend(gas.between(at(2, 100), at(5, 250))) fails Mismatch(e)
    and e == different_meters

  stored.extend(current.between(at(2, 100), at(5, 30)))
  expect stored.exact() == 230
}

test "a join keeps an opening that only one of the usages knew of" {
  stale = each(digit, replaced(digit, [Replacement { at: micro(-500), opening: 7 }]))
  counter = replaced(stale, [Replacement { at: micro(0), opening: 0 }])
  (first, middle, last) = (at_micro(1, 1), at_micro(92, 1), at_micro(93, 1))
  whole = counter.across([first, middle, last])
  expect stale.between(first, middle).join(counter.between(middle, last)) == whole
  expect counter.between(first, middle).join(stale.between(middle, last)) == whole
  expect counter.between(at_micro(-5, 3), middle).join(stale.between(middle, last))
    == counter.across([at_micro(-5, 3), middle, last])
}

test "a join keeps a closing that only one of the usages knew of" {
  counter = replaced(digit, [Replacement { at: micro(92), closing: 1 }])
  (first, middle, last) = (at_micro(0, 0), at_micro(91, 0), at_micro(91, 0))
  whole = counter.across([first, middle, last])
  expect digit.between(first, middle).join(counter.between(middle, last)) == whole
  expect counter.between(first, middle).join(digit.between(middle, last)) == whole
}

const idle_log = [at(0, 0), at(3, 0), at(5, 0)]

// The hours at which a meter may have been replaced: before, at, between and after the readings.
const possible_hours = [-2, -1, 0, 1, 2, 3, 4, 5, 6]

// Every list of up to three replacements.
fn histories() -> List<List<Replacement>> {
  var all: List<List<Replacement>> = [[]]
  for n in possible_hours {
    all += all.filter(history => history.size < 3).map(history => history + [replacement(n, 0)])
  }

  all
}

// A usage knows the replacements in its period, and the nearest on each side.
fn known(history: [Replacement], start: Reading, end: Reading) -> List<Replacement> {
  history.filter(one => one.at <= start.at).last_items(1)
    + history.filter(one => start.at < one.at <= end.at)
    + history.filter(one => end.at < one.at).first_items(1)
}

// The whole period's usage, from a counter with the replacements that either half knew of.
fn pooled(earlier: [Replacement], later: [Replacement]) -> Usage {
  both = known(earlier, idle_log[0], idle_log[1]) + known(later, idle_log[1], idle_log[2])
  replaced(gas, Set.of(both).keys().sorted_by(one => one.at)).across(idle_log)
}

test "a join keeps the replacements that either usage knew of, or is refused" {
  all = histories()
  for one in all {
    for other in all {
      (earlier, later) = (replaced(gas, one), replaced(gas, other))
      joined = join_halves(earlier, later, idle_log) catch Mismatch {
        reason: :different_meters,
        ..,
      } {
        continue
      }

      expect joined == pooled(one, other)
    }
  }
}

test "a usage still joins if what was recorded after it is outside its period" {
  for current in histories() {
    for recorded in 0..=current.size {
      (stale, missed) = (current[..recorded], current[recorded..])
      (before, now) = (replaced(gas, stale), replaced(gas, current))
      if not missed.any(one => idle_log[0].at < one.at <= idle_log[1].at) {
        expect join_halves(before, now, idle_log) == pooled(stale, current)
      }

      if not missed.any(one => idle_log[1].at < one.at <= idle_log[2].at) {
        expect join_halves(now, before, idle_log) == pooled(current, stale)
      }
    }
  }
}
