// The difference between readings, as a value.

import ./bounds { Bounds }
import ./interval { Interval, Verdict, rollover_verdict }
import ./mismatch { Mismatch, TooLarge }
import ./reading { Reading, Unexplained }
import ./track { Track }

// What some counters counted, each from one of its readings to a later one.
pub type Usage { tracks: Map<Text, Track>, total: Bounds }

pub Usage is Equal

const nothing = Bounds { least: 0, most: 0 }

// The usage of no counters, to start a sum with.
pub fn Usage.zero() -> Usage { Usage { tracks: Map(), total: nothing } }

internal fn Usage.of_track(take track: Track) -> Usage {
  var usage = Usage { tracks: Map(), total: track.bounds() }
  usage.tracks[track.counter] = track
  usage
}

fn Usage.of_tracks(take tracks: Map<Text, Track>) -> Usage fails TooLarge {
  var total = nothing
  for _, track in tracks {
    total = total.checked_add(track.bounds()) else fail TooLarge {}
  }

  Usage { tracks, total }
}

// The least and the most that can have been used.
pub fn Usage.bounds(self) -> Bounds { @total }

// Returns the amount, if only one fits the readings.
pub fn Usage.exact(self) -> i128? { @total.exact() }

// Lists the explanations that fit, counter by counter and from each reading to the next.
pub fn Usage.intervals(self) -> List<Interval> {
  var intervals = List<Interval>()
  for _, track in @tracks { intervals.append(track.intervals()) }
  intervals
}

// Whether there was a rollover anywhere in this usage.
pub fn Usage.rollover(self) -> Verdict { rollover_verdict(@intervals()) }

// Adds the usage of other counters.
pub fn Usage.add(take self, other: Usage) -> Usage fails Mismatch | TooLarge {
  spec overlaps = any counter, _ in other.tracks { (old @tracks).has(counter) }

  claim fails == (overlaps or old @total.most + other.total.most > i128.max_value())
  claim if succeeds {
    result.bounds().least == old @total.least + other.total.least
      and result.bounds().most == old @total.most + other.total.most
  }

  for counter, _ in other.tracks {
    if @tracks.has(counter) { fail Mismatch { counter, reason: :counted_twice } }
  }

  var tracks = take @tracks
  for counter, track in other.tracks { tracks[counter] = track }
  Usage { tracks, total: @total.checked_add(other.total) else fail TooLarge {} }
}

// Extends this usage by one of the same counters that starts with the readings that it ends with.
// Together they may need more than the rate allows, though each is explained by itself.
pub fn Usage.join(take self, later: Usage) -> Usage fails Mismatch | Unexplained | TooLarge {
  // No counter has a gap or an overlap at the seam.
  claim if succeeds {
    (every counter, _ in later.tracks { (old @tracks).has(counter) })
      and every counter, track in old @tracks {
        later.tracks.get(counter) is some(next) and track.meets(next)
      }
  }

  for counter, _ in later.tracks {
    if not @tracks.has(counter) { fail Mismatch { counter, reason: :missing } }
  }

  var tracks = take @tracks
  for counter, edit track in tracks {
    track.join(later.tracks.get(counter) else fail Mismatch { counter, reason: :missing })
  }

  Usage.of_tracks(tracks)
}

// Takes in an extra reading of one counter, from within its period, and keeps only the explanations
// that agree with it.
pub fn Usage.narrow(take self, counter: Str, reading: Reading) -> Usage
    fails Mismatch | Unexplained {
  var tracks = take @tracks
  edit track = tracks.get(counter) else fail Mismatch { counter, reason: :missing }
  track.narrow(reading)
  Usage.of_tracks(tracks) catch _ { panic("an extra reading widened the bounds") }
}

pub Usage is Shown {
  fn text(self) -> Text { "{@total}" }
}
