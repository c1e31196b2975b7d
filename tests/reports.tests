// What a refusal says. The proofs only cover whether there is one.

import rolling {
  BadReplacement, Counter, Meter, Mismatch, MismatchReason, Problem, Rate, Reading, TooLarge,
}
import ./helpers { at, gas, hour, too_fast }

// Four values, and three ticks in two hours.
const tiny = Meter { capacity: 4, max_rate: Rate { amount: 3, per: 2h }, can_reset: false }

type Hour = Int where 0 <= it <= 8
type Value = Int where -1 <= it <= 4

// The report for a stretch of readings, if the tiny meter can't get through them in time.
fn overrun(stretch: [Reading]) -> Problem? {
  (from, to) = (stretch[0], stretch[stretch.size - 1])
  var needed: i128 = 0
  for i in 1..stretch.size { needed += (stretch[i].value - stretch[i - 1].value + 4) % 4 }
  allowed = ((to.at - from.at).seconds() * 3).ceil_div(7200)
  if needed > allowed { too_fast(from, to, needed, allowed) } else { none }
}

fn plain_problems(log: [Reading]) -> List<Problem> {
  if log.is_empty() { return [:no_readings] }

  var problems = List<Problem>()
  for i in 1..log.size {
    if log[i - 1].at > log[i].at { problems.push(:out_of_order(log[i - 1], log[i])) }
  }

  if not problems.is_empty() { return problems }

  var shown = List<Reading>()
  for reading in log {
    if reading.value is 0..=3 { shown.push(reading) } else { problems.push(:out_of_range(reading)) }
  }

  var fresh = 0
  for end in 0..shown.size {
    for start in reverse fresh..end {
      problems.push(overrun(shown[start..=end]) else continue)
      fresh = end
      break
    }
  }

  problems
}

test "the problems of a log are those that a plain search finds" (sights: List<(Hour, Value)>) {
  given = sights.map(((n, value)) => at(n, value))
  for log in [given, given.sorted_by(reading => reading.at)] {
    expect Counter("tiny", tiny).problems(log) == plain_problems(log)
  }
}

test "the plain search agrees on every five hourly readings" {
  log = [at(0, 0), at(1, each(0..5)), at(2, each(0..5)), at(3, each(0..4)), at(4, each(0..4))]
  expect Counter("tiny", tiny).problems(log) == plain_problems(log)
}

const midnight = "1970-01-01T00:00:00.000Z"
const one_am = "1970-01-01T01:00:00.000Z"

test "each problem has a message" {
  expect "{Problem.no_readings}" == "there are no readings"
  expect "{Problem.out_of_range(at(0, -1))}" == "the meter can't show -1 at {midnight}"
  expect "{Problem.out_of_order(at(1, 5), at(0, 7))}"
    == "7 at {midnight} was given after 5 at {one_am}, but is earlier"
  expect "{BadReplacement.not_after_previous(hour(0))}"
    == "the replacement at {midnight} isn't later than the one before it"
  expect "{BadReplacement.out_of_range(hour(0))}"
    == "the replacement at {midnight} has a value that its meter can't show"
  expect "{TooLarge {}}" == "the total is too large for an i128"
}

fn message(reason: MismatchReason) -> Text { "{Mismatch { counter: "gas", reason }}" }

test "each mismatch has a message" {
  expect message(:counted_twice) == "gas: it's in both usages, so join them instead of adding them"
  expect message(:missing) == "gas: a usage doesn't have this counter"
  expect message(:not_end_to_end(at(0, 5), at(1, 7)))
    == "gas: one usage ends with 5 at {midnight}, but the next starts with 7 at {one_am}"
  expect message(:different_meters)
    == "gas: the usages disagree on a meter's limits or its replacement"
  expect message(:outside_period(at(0, 5))) == "gas: 5 at {midnight} is outside the usage's period"
}
