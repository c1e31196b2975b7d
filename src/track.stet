// One counter's part of a usage: a run for each meter that it had, from one reading to another.

import ./bounds { Bounds }
import ./interval { Interval }
import ./mismatch { Mismatch }
import ./reading { Reading, Unexplained }
import ./run { Run }
import ./step { Explanation, Mark }

internal type Track { internal readonly counter: Text, runs: List<Run> } where runs.size > 0

pub Track is Equal

internal fn Track.new(counter: Str, take runs: List<Run>) -> Track { Track { counter, runs } }

internal fn Track.start(self) -> Reading {
  @runs[0].first().reading() else panic("a track starts with an unknown value")
}

internal fn Track.end(self) -> Reading {
  @runs[@runs.size - 1].last().reading() else panic("a track ends with an unknown value")
}

// The runs don't overlap, so even at the fastest rate over all of time, their sum fits.
internal fn Track.bounds(self) -> Bounds {
  Bounds { least: @runs.sum(run => run.bounds().least), most: @runs.sum(run => run.bounds().most) }
}

const replaced = Explanation { cause: :replaced, amount: Bounds { least: 0, most: 0 } }

internal fn Track.intervals(self) -> List<Interval> {
  var intervals = @runs[0].intervals(@counter)
  for i in 1..@runs.size {
    (from, to) = (@runs[i - 1].last(), @runs[i].first())
    intervals.push(Interval { counter: @counter, from, to, explanations: [replaced] })
    intervals.append(@runs[i].intervals(@counter))
  }

  intervals
}

internal spec fn Track.meets(self, later: Track) -> Bool {
  @runs[@runs.size - 1].last() == later.runs[0].first()
}

// A failure may leave the track partly joined.
internal fn Track.join(edit self, later: Track) fails Mismatch | Unexplained {
  claim if succeeds { (old self).meets(later) }

  if @end() != later.start() {
    fail Mismatch { counter: @counter, reason: :not_end_to_end(@end(), later.start()) }
  }

  rest = later.runs[0]
  if @runs[@runs.size - 1].meter != rest.meter or not @admits_opening(rest.opening()) {
    fail Mismatch { counter: @counter, reason: :different_meters }
  }

  opening = if @runs.size > 1 { none } else { latest(@runs[0].opening(), rest.opening()) }
  edit run = @runs[@runs.size - 1]
  {
    if opening != run.opening() { run = Run.through(run.meter, opening, run.period()) }
    run.extend(rest.period()[1..])
  } catch conflict {
    fail Unexplained { counter: @counter, problem: :too_fast(conflict) }
  }

  @runs.extend(later.runs[1..])
}

// Whether a later track's opening agrees with this one. Either track may have been made before a
// replacement was recorded, which only matters if it has readings from both sides of that.
fn Track.admits_opening(self, opening: Mark?) -> Bool {
  mark = opening else return true
  run = @runs[@runs.size - 1]
  own = if @runs.size > 1 { run.first() } else { run.opening() }
  if own is some(known) and known.at == mark.at { known == mark } else { mark.at <= run.first().at }
}

// If two openings differ, the earlier is of a meter that turned out to have been replaced.
fn latest(opening: Mark?, other: Mark?) -> Mark? {
  if opening is some(one) and other is some(two) and one.at < two.at {
    other
  } else {
    opening else other
  }
}

internal fn Track.narrow(edit self, reading: Reading) fails Mismatch | Unexplained {
  if not (@start().at <= reading.at <= @end().at) {
    fail Mismatch { counter: @counter, reason: :outside_period(reading) }
  }

  edit run = @runs[@runs.partition_point(earlier => earlier.first().at <= reading.at) - 1]
  if not run.meter.can_show(reading.value) {
    fail Unexplained { counter: @counter, problem: :out_of_range(reading) }
  }

  var marks = copy run.period()
  marks.insert(marks.partition_point(mark => mark.at <= reading.at), Mark.of_reading(reading))
  run = Run.through(run.meter, run.opening(), marks) catch conflict {
    fail Unexplained { counter: @counter, problem: :too_fast(conflict) }
  }
}
