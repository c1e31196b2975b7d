// The difference between readings, as a value.

part period_laws, proofs/usage

import ./amount { Amount, is_within }
import ./billing {
  add_estimates, allows_no_more, covers, estimate_during, is_amount_of, track_estimate_is_least,
}
import ./bounds { Bounds, nothing }
import ./interval { Interval, Verdict, describe, describe_both, rollover_verdict }
import ./joining { can_join, joined }
import ./knowledge { Knowledge }
import ./ledger { Ledger }
import ./mismatch { Mismatch, TooLarge }
import ./narrowing { can_narrow, narrowed }
import ./period { BadPeriod, Period, add_remainders, remainder_stays_within }
import ./reading { Reading, Unexplained }
import ./record { Record, are_extremes, can_exceed }
import ./span { Span }
import ./track { Splice, Track, add_stints, least_of, most_of }

// What some counters counted, each from one of its readings to a later one.
pub type Usage { tracks: Map<Text, Track>, total: Bounds }
  claim @total.least == least_in(@tracks.values()) and @total.most == most_in(@tracks.values())
  claim every counter, track in @tracks { track.counter == counter }

pub Usage is Equal

spec fn least_in(tracks: [Track]) -> Int { tracks.sum(track => least_of(track.stints)) }
spec fn most_in(tracks: [Track]) -> Int { tracks.sum(track => most_of(track.stints)) }
spec fn records_in(tracks: [Track]) -> [Record] { tracks.flat_map(track => track.records()) }

// A record for each meter of each counter.
internal spec fn Usage.records(self) -> [Record] { records_in(@tracks.values()) }

internal spec fn Usage.knowledge_of(self, counter: Str) -> Knowledge {
  track = @tracks.get(counter) else return Knowledge { previous: none, records: [], next: none }
  track.knowledge()
}

// The records of one counter's meters, oldest first.
internal spec fn Usage.records_of(self, counter: Str) -> [Record] { @knowledge_of(counter).records }

internal spec fn Usage.is_only_of(self, counter: Str) -> Bool {
  @tracks.size == 1 and @tracks.has(counter)
}

spec fn Usage.covers(self, start: Moment, end: Moment) -> Bool {
  every _, track in @tracks { covers(track.records(), start, end) }
}

// Whether this is what was used from one moment to the other, by each counter and in total.
spec fn Usage.has_period(self, period: Period, start: Moment, end: Moment) -> Bool {
  period.span.start == start
    and period.span.end == end
    and is_amount_of(period.total, @records(), period.span)
    and period.is_sum_of_counters()
    and period.counters.keys() == @tracks.keys()
    and every i, track in @tracks.values() {
      is_amount_of(period.counters.values()[i], track.records(), period.span)
    }
}

// The usage of no counters, to start a sum with.
pub fn Usage.zero() -> Usage {
  claim result.records().size == 0

  Usage { tracks: Map(), total: nothing }
}

internal fn Usage.of_track(take track: Track) -> Usage {
  claim result.is_only_of(old track.counter) and result.records() == (old track).records()
  claim result.knowledge_of(old track.counter) == (old track).knowledge()

  var usage = Usage { tracks: Map(), total: track.bounds() }
  usage.tracks[track.counter] = track
  usage
}

// The least and the most that can have been used.
pub fn Usage.bounds(self) -> Bounds {
  claim are_extremes(result.least, result.most, @records())

  proof add_tracks(@tracks.values())
  @total
}

// Returns the amount, if only one fits the readings.
pub fn Usage.exact(self) -> i128? {
  claim every amount: i128 {
    (result == amount) == are_extremes(amount, amount, @records())
  }

  @bounds().exact()
}

// Lists the explanations that fit, counter by counter and from each reading to the next.
pub fn Usage.intervals(self) -> List<Interval> {
  claim describe(result, @records())

  var intervals = List<Interval>()
  spec var done = 0
  for _, track in @tracks {
    invariant done == @tracks.size - _rest.size()
      and describe(intervals, records_in(@tracks.values()[..done]))

    own = track.intervals()
    proof describe_both(intervals, records_in(@tracks.values()[..done]), own, track.records())
    intervals.append(own)
    spec done += 1
  }

  intervals
}

// Whether there was a rollover anywhere in this usage.
pub fn Usage.rollover(self) -> Verdict {
  claim if result is :certain {
    any record in @records() { record.must_roll_over() }
  }

  claim if result is :ruled_out {
    every record in @records() { not record.may_roll_over() }
  }

  intervals = @intervals()
  prove every interval in intervals {
    every record in @records() {
      if interval.rollover() is :certain and interval.is_part_of(record) { record.must_roll_over() }
    }
  }

  rollover_verdict(intervals)
}

// The first and last moments that all the counters cover. It's none if there are no counters, or if
// they share no moment.
pub fn Usage.coverage(self) -> Span? {
  claim every at: Moment {
    (result is some(span) and span.start <= at <= span.end)
      == (@tracks.size > 0 and @covers(at, at))
  }

  var shared: Span? = none
  for _, track in @tracks {
    invariant (shared is none) == (_rest.size() == @tracks.size)
    invariant every at: Moment {
      (shared is none or (shared is some(span) and span.start <= at <= span.end))
        == every name, done in @tracks { _rest.has(name) or covers(done.records(), at, at) }
    }

    shared = if shared is some(span) { try span.overlap(track.span()) } else { track.span() }
  }

  shared
}

// What was used from one moment to another. Every counter's readings have to cover that time.
pub fn Usage.during(self, start: Moment, end: Moment) -> Period fails BadPeriod {
  claim succeeds == (start <= end and @covers(start, end))
  claim if succeeds { @has_period(result, start, end) }

  @split([start, end])[0]
}

// What was used from each moment to the next. Unlike a loop of `during`, this goes through the
// readings just once.
pub fn Usage.split(self, moments: [Moment]) -> List<Period> fails BadPeriod {
  spec are_in_order = every i in 1..moments.size { moments[i - 1] <= moments[i] }

  claim succeeds
    == (moments.size >= 2 and are_in_order and @covers(moments[0], moments[moments.size - 1]))
  claim if succeeds {
    result.size == moments.size - 1
      and every i, period in result { @has_period(period, moments[i], moments[i + 1]) }
  }

  if moments.size < 2 { fail :too_few_moments }
  for i in 1..moments.size {
    if moments[i] < moments[i - 1] { fail :out_of_order(moments[i - 1], moments[i]) }
  }

  for counter, track in @tracks {
    covered = track.span()
    if moments[0] < covered.start or covered.end < moments[moments.size - 1] {
      fail :not_covered(counter, covered)
    }
  }

  ledgers = @tracks.map((_, track) => Ledger(track))
  prove ledgers.size == @tracks.size and every i, track in @tracks.values() {
    ledgers[i].counter == @tracks.keys()[i] and ledgers[i].records() == track.records()
  }

  proof keeps_records(@tracks.values(), ledgers)
  prove ledgers.map(ledger => ledger.counter) == @tracks.keys()
  List.filled_by(moments.size - 1, i => {
    Period.of(ledgers, Span { start: moments[i], end: moments[i + 1] })
  })
}

// Adds the usage of other counters.
pub fn Usage.add(take self, other: Usage) -> Usage fails Mismatch | TooLarge {
  spec overlaps = any counter, _ in other.tracks { (old @tracks).has(counter) }

  claim fails == (overlaps or old @total.most + other.total.most > i128.max_value())
  claim if succeeds {
    result.bounds().least == old @total.least + other.total.least
      and result.bounds().most == old @total.most + other.total.most
  }

  // Every counter of either usage is kept as it was, so none can be added again.
  claim if succeeds {
    result.tracks.entry_list() == (old @tracks).entry_list() + other.tracks.entry_list()
  }

  claim if succeeds { result.records() == (old self).records() + other.records() }

  for counter, _ in other.tracks {
    if @tracks.has(counter) { fail Mismatch { counter, reason: :counted_twice } }
  }

  var tracks = take @tracks
  for counter, track in other.tracks {
    invariant tracks.entry_list() + _rest.entry_list()
      == (old @tracks).entry_list() + other.tracks.entry_list()
    invariant every name, _ in _rest { not tracks.has(name) }

    tracks[counter] = track
  }

  prove tracks.values() == (old @tracks).values() + other.tracks.values()
  Usage { tracks, total: @total.checked_add(other.total) else fail TooLarge {} }
}

// Extends this usage by one of the same counters that starts with the readings that it ends with.
// Together they may need more than the rate allows, though each is explained by itself.
pub fn Usage.join(take self, later: Usage) -> Usage fails Mismatch | Unexplained | TooLarge {
  spec earlier = old self
  spec fits_together = (every counter, _ in later.tracks { earlier.tracks.has(counter) })
    and every counter, track in earlier.tracks {
      can_join(track.knowledge(), later.knowledge_of(counter))
    }

  spec all = earlier.tracks.values()
    .flat_map(track => joined(track.knowledge(), later.knowledge_of(track.counter)).records)

  claim (succeeds or fails TooLarge) == fits_together
  claim if fails TooLarge(_) { can_exceed(all, i128.max_value()) }
  claim if succeeds {
    result.records() == all and result.tracks.keys() == earlier.tracks.keys()
  }

  claim if succeeds {
    every counter, track in result.tracks {
      track.knowledge() == joined(earlier.knowledge_of(counter), later.knowledge_of(counter))
    }
  }

  @extend(later)
  self
}

// The same as `join`, for a usage that's stored in a table, a list or a field. It isn't copied, and
// a refusal leaves it as it was.
pub fn Usage.extend(edit self, later: Usage) fails Mismatch | Unexplained | TooLarge {
  claim if fails { identical(self, old self) }

  for counter, _ in later.tracks {
    if not @tracks.has(counter) { fail Mismatch { counter, reason: :missing } }
  }

  // Any counter may be refused, and so may their total, so nothing changes until all are checked.
  var splices = List<Splice>()
  for counter, track in @tracks {
    splices.push(track.splice(later.tracks.get(counter)
      else fail Mismatch { counter, reason: :missing }))
  }

  var total = nothing
  for splice in splices {
    total = total.checked_add(splice.bounds) else fail TooLarge {}
  }

  for i, splice in take splices { @tracks.value_at(i).join(splice) }
  @total = total
}

// Takes in an extra reading of one counter, from within its period, and keeps only the explanations
// that agree with it.
pub fn Usage.narrow(take self, counter: Str, reading: Reading) -> Usage
    fails Mismatch | Unexplained {
  spec before = old self

  claim succeeds == can_narrow(before.records_of(counter), reading)
  claim if succeeds {
    result.records_of(counter) == narrowed(before.records_of(counter), reading)
  }

  claim if succeeds { result.tracks.keys() == before.tracks.keys() }
  claim if succeeds {
    every other: Text {
      other == counter or result.tracks.get(other) == before.tracks.get(other)
    }
  }

  // The bounds never widen, so the total always fits.
  claim if succeeds {
    before.bounds().least <= result.bounds().least and result.bounds().most <= before.bounds().most
  }

  var tracks = take @tracks
  edit track = tracks.get(counter) else fail Mismatch { counter, reason: :missing }
  wider = track.bounds()
  track.narrow(reading)
  total = @total.revised(wider, track.bounds())
  Usage { tracks, total }
}

pub Usage is Shown {
  fn text(self) -> Text { "{@total}" }
}
