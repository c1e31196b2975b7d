// How the answers for different periods and usages compare.

part of usage

// Nothing is billed twice or lost where a period is cut, for any counter or in total.
pub proof fn estimates_add_up(usage: Usage, start: Moment, cut: Moment, end: Moment) {
  claim if usage.during(start, cut) returns first
      and usage.during(cut, end) returns second
      and usage.during(start, end) returns whole {
    first.total.estimate + second.total.estimate == whole.total.estimate
      and every i, amount in whole.counters.values() {
        first.counters.values()[i].estimate + second.counters.values()[i].estimate
          == amount.estimate
      }
  }

  if start <= cut <= end {
    add_estimates(usage.records(), start, cut, end)
    prove every track in usage.tracks.items() {
      estimate_during(track.records(), Span { start, end: cut })
          + estimate_during(track.records(), Span { start: cut, end })
        == estimate_during(track.records(), Span { start, end })
    } by {
      add_estimates(track.records(), start, cut, end)
    }
  }
}

// From a counter's first reading to its last, its estimate is the least that it can have used.
pub proof fn whole_estimate_is_least(usage: Usage, i: Int) {
  require 0 <= i < usage.tracks.size

  spec track = usage.tracks.items()[i]
  spec start = track.stints[0].first().at
  spec end = track.stints[track.stints.size - 1].last().at

  claim if usage.during(start, end) returns whole {
    whole.counters.values()[i].estimate == least_of(track.stints)
      and (usage.tracks.size > 1 or whole.total.estimate == usage.bounds().least)
  }

  track_estimate_is_least(track)
  if usage.tracks.size == 1 {
    prove usage.records() == track.records() and usage.total.least == least_of(track.stints)
  }
}

// An extra reading never widens a period's bounds, for any counter or in total.
pub proof fn narrowing_never_widens(usage: Usage, counter: Str, reading: Reading, span: Span) {
  claim if usage.narrow(counter, reading) returns settled
      and usage.during(span.start, span.end) returns before
      and settled.during(span.start, span.end) returns after {
    is_within(after.total, before.total) and every i, amount in after.counters.values() {
      is_within(amount, before.counters.values()[i])
    }
  }

  if usage.narrow(counter, reading) returns settled
      and usage.during(span.start, span.end) returns before
      and settled.during(span.start, span.end) returns after {
    stays_within(usage, settled, counter, reading, before, after, span)
  }
}

// Wherever a period is cut, the two parts' remainders add up to the whole's, if both are given.
pub proof fn remainders_add_up(
  usage: Usage,
  start: Moment,
  cut: Moment,
  end: Moment,
  main: Str,
  submeters: [Str],
) {
  claim if usage.during(start, cut) returns first
      and usage.during(cut, end) returns second
      and usage.during(start, end) returns whole
      and first.remainder(main, submeters) returns earlier
      and second.remainder(main, submeters) returns later {
    whole.remainder(main, submeters) returns left
      and earlier.estimate + later.estimate == left.estimate
  }

  estimates_add_up(usage, start, cut, end)
  if usage.during(start, cut) returns first
      and usage.during(cut, end) returns second
      and usage.during(start, end) returns whole {
    add_remainders(first, second, whole, main, submeters)
  }
}

// An extra reading never widens a remainder's bounds.
pub proof fn narrowing_never_widens_remainder(
  usage: Usage,
  counter: Str,
  reading: Reading,
  span: Span,
  main: Str,
  submeters: [Str],
) {
  claim if usage.narrow(counter, reading) returns settled
      and usage.during(span.start, span.end) returns before
      and settled.during(span.start, span.end) returns after
      and before.remainder(main, submeters) returns wide
      and after.remainder(main, submeters) returns narrow {
    is_within(narrow, wide)
  }

  narrowing_never_widens(usage, counter, reading, span)
  if usage.narrow(counter, reading) returns settled
      and usage.during(span.start, span.end) returns before
      and settled.during(span.start, span.end) returns after {
    remainder_stays_within(after, before, main, submeters)
  }
}
