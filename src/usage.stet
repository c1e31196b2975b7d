// The difference between readings, as a value.

import ./bounds { Bounds }
import ./interval { Interval, Verdict, rollover_verdict }
import ./track { Track }

// What a counter counted from one reading to a later one.
pub type Usage { track: Track }

pub Usage is Equal

internal fn Usage.of_track(take track: Track) -> Usage { Usage { track } }

// The least and the most that can have been used.
pub fn Usage.bounds(self) -> Bounds { @track.bounds() }

// Returns the amount, if only one fits the readings.
pub fn Usage.exact(self) -> i128? { @bounds().exact() }

// Lists the explanations that fit, from each reading to the next.
pub fn Usage.intervals(self) -> List<Interval> { @track.intervals() }

// Whether there was a rollover anywhere in this usage.
pub fn Usage.rollover(self) -> Verdict { rollover_verdict(@intervals()) }

pub Usage is Shown {
  fn text(self) -> Text { "{@bounds()}" }
}
