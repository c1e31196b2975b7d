// The difference between readings, as a value.

part usage/adding, usage/joining, usage/narrowing, usage/periods
part laws/periods, proofs/usage, spec/usage

import ./amount { Amount, is_within }
import ./bounds { Bounds, nothing }
import ./interval { Interval, Verdict, describe, describe_both, rollover_verdict }
import ./ledger { Ledger }
import ./mismatch { Mismatch, TooLarge }
import ./period { BadPeriod, Period, add_remainders, remainder_stays_within }
import ./places { Places }
import ./reading { Reading, Unexplained }
import ./span { Span }
import ./track { Track, TrackPlan, add_plan, add_stints, least_of, most_of }
import ./spec/billing {
  add_estimates, allows_no_more, covers, estimate_during, is_amount_of, track_estimate_is_least,
}
import ./spec/joining { can_join, joined }
import ./spec/knowledge { Knowledge }
import ./spec/narrowing { can_narrow, narrowed }
import ./spec/record { Record, are_extremes, can_exceed }

// What some counters counted, each from one of its readings to a later one.
pub type Usage {
  // In the order that they were added, which may be at either end.
  tracks: Deque<Track>,
  places: Places,
  total: Bounds,
}
  claim @total.least == least_in(@tracks.items()) and @total.most == most_in(@tracks.items())
  claim @places.are_of(@tracks.items())

// The order of the counters makes no difference.
pub Usage is Equal {
  fn equals(self, other: Usage) -> Bool {
    @tracks.size == other.tracks.size and @tracks.all(track => other.track(track.counter) == track)
  }
}

fn Usage.track(self, counter: Str) -> read Track? {
  claim if result is some(track) {
    track.counter == counter and @tracks.items().has(track)
  } else {
    every track in @tracks.items() { track.counter != counter }
  }

  @tracks[try @places.position(counter)]
}

// The usage of no counters, to start a sum with.
pub fn Usage.zero() -> Usage {
  claim result.records().size == 0

  Usage { tracks: Deque(), places: Places(), total: nothing }
}

internal fn Usage.of_track(take track: Track) -> Usage {
  claim result.is_only_of(old track.counter) and result.records() == (old track).records()
  claim result.knowledge_of(old track.counter) == (old track).knowledge()

  var usage = Usage.zero()
  usage.push_back(track)
  usage
}

fn Usage.push_back(edit self, take track: Track) {
  proved require not @places.has(track.counter)

  claim @tracks.items() == (old @tracks).items() + [old track]

  @places.push_back(track.counter)
  @total = @total.plus(track.bounds())
  @tracks.push_back(track)
}

fn Usage.push_front(edit self, take track: Track) {
  proved require not @places.has(track.counter)

  claim @tracks.items() == [old track] + (old @tracks).items()

  @places.push_front(track.counter)
  @total = @total.plus(track.bounds())
  @tracks.push_front(track)
}

// The least and the most that can have been used.
pub fn Usage.bounds(self) -> Bounds {
  claim are_extremes(result.least, result.most, @records())

  proof add_tracks(@tracks.items())
  @total
}

// Returns the amount, if only one fits the readings.
pub fn Usage.exact(self) -> i128? {
  claim every amount: i128 {
    (result == amount) == are_extremes(amount, amount, @records())
  }

  @bounds().exact()
}

// Lists the explanations that fit, counter by counter and from each reading to the next.
pub fn Usage.intervals(self) -> List<Interval> {
  claim describe(result, @records())

  var intervals = List<Interval>()
  for i, track in @tracks {
    own = track.intervals()
    proof describe_both(intervals, records_in(@tracks.items()[..i]), own, track.records())
    intervals.append(own)
  }

  intervals
}

// Whether there was a rollover anywhere in this usage.
pub fn Usage.rollover(self) -> Verdict {
  claim if result is :certain {
    any record in @records() { record.must_roll_over() }
  }

  claim if result is :ruled_out {
    every record in @records() { not record.may_roll_over() }
  }

  intervals = @intervals()
  prove every interval in intervals {
    every record in @records() {
      if interval.rollover() is :certain and interval.is_part_of(record) { record.must_roll_over() }
    }
  }

  rollover_verdict(intervals)
}

pub Usage is Shown {
  fn text(self) -> Text { "{@total}" }
}
