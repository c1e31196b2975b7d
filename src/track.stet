// One counter's part of a usage: a stint for each meter that it had, from one reading to another.

part proofs/track

import ./bounds { Bounds, nothing }
import ./history { Event }
import ./interval { Interval, describe, describe_both }
import ./joining { agree, can_join, joined, meet, seam }
import ./mismatch { Mismatch }
import ./narrowing { can_narrow, narrowed, never_widens, with_reading }
import ./proofs/lists { keeps_rising }
import ./reading { Reading, Unexplained }
import ./record { Record, add_extremes, are_extremes, explains_start, marks_rise }
import ./span { Span }
import ./step { Explanation, Mark }
import ./stint { Stint }

internal type Track {
  internal readonly counter: Text,
  internal readonly stints: List<Stint>,
  // What the meters before the last one counted, so that no change has to go through them all.
  past: Bounds,
} where stints.size > 0
  claim are_back_to_back(@stints)
  claim @past.least == least_of(@stints[..@stints.size - 1])
  claim @past.most == most_of(@stints[..@stints.size - 1])

internal spec fn are_back_to_back(stints: [Stint]) -> Bool {
  every i in 1..stints.size { stints[i - 1].run.last().at == stints[i].run.first().at }
}

pub Track is Equal

internal fn Track.new(counter: Str, take stints: List<Stint>) -> Track {
  proved require are_back_to_back(stints)

  past = total_of(stints[..stints.size - 1])
  Track { counter, stints, past }
}

internal spec fn Track.records(self) -> [Record] { @stints.map(stint => stint.record()) }

fn Track.last(self) -> read Stint { @stints[@stints.size - 1] }

internal fn Track.start(self) -> Reading {
  @stints[0].run.first().reading() else panic("a track starts with an unknown value")
}

internal fn Track.end(self) -> Reading {
  @last().run.last().reading() else panic("a track ends with an unknown value")
}

internal fn Track.span(self) -> Span {
  claim @records().first()?.marks.first()?.at == result.start
  claim @records().last()?.marks.last()?.at == result.end

  Span { start: @start().at, end: @end().at }
}

internal fn Track.bounds(self) -> Bounds {
  claim result.least == least_of(@stints) and result.most == most_of(@stints)

  plus(@past, @last().bounds())
}

fn total_of(stints: [Stint]) -> Bounds {
  claim result.least == least_of(stints) and result.most == most_of(stints)

  var total = nothing
  for stint in stints { total = plus(total, stint.bounds()) }
  total
}

// The stints don't overlap, so even at the fastest rate over all of time, their sum fits.
fn plus(one: Bounds, other: Bounds) -> Bounds {
  Bounds { least: one.least + other.least, most: one.most + other.most }
}

const replaced = Explanation { cause: :replaced, amount: Bounds { least: 0, most: 0 } }

internal fn Track.intervals(self) -> List<Interval> {
  claim describe(result, @records())

  var intervals = @stints[0].intervals(@counter)
  for i in 1..@stints.size {
    // The intervals so far are those of the earlier meters.
    invariant describe(intervals, @records()[..i])

    (from, to) = (@stints[i - 1].run.last(), @stints[i].run.first())
    change = Interval { counter: @counter, from, to, explanations: [replaced] }
    proof describe_both(intervals, @records()[..i], [change], [])
    intervals.push(change)

    own = @stints[i].intervals(@counter)
    proof describe_both(intervals, @records()[..i], own, [@stints[i].record()])
    intervals.append(own)
  }

  intervals
}

// A failure may leave the track partly joined.
internal fn Track.join(edit self, later: Track) fails Mismatch | Unexplained {
  spec earlier = (old self).records()

  claim @counter == old @counter
  claim succeeds == can_join(earlier, later.records())
  claim if succeeds { @records() == joined(earlier, later.records()) }

  spec before = @last().record()
  spec after = later.stints[0].record()
  prove earlier[earlier.size - 1] == before and later.records()[0] == after
  prove meet(earlier, later.records()) == (@last().run.last() == later.stints[0].run.first())
  if @end() != later.start() {
    fail Mismatch { counter: @counter, reason: :not_end_to_end(@end(), later.start()) }
  }

  next = later.stints[0]
  if @last().run.meter != next.run.meter
      or not @admits_opening(next.run.opening())
      or not later.admits_closing(@last().closing) {
    fail Mismatch { counter: @counter, reason: :different_meters }
  }

  opening = if @stints.size > 1 { none } else { latest(@last().run.opening(), next.run.opening()) }
  closing = if later.stints.size > 1 { none } else { next.closing else @last().closing }
  spec whole = Record {
    meter: before.meter,
    opening,
    marks: before.marks + after.marks[1..],
    closing,
  }

  prove agree(earlier, later.records()) and seam(earlier, later.records()) == whole
  proof explains_start(whole, before.marks.size)
  prove whole.marks[..before.marks.size] == before.marks
  edit stint = @stints[@stints.size - 1]
  {
    if opening != stint.run.opening() {
      stint = Stint(stint.run.meter, opening, stint.run.period(), none)
    }

    stint.extend(next.run.period()[1..], closing)
  } catch conflict {
    fail Unexplained { counter: @counter, problem: :too_fast(conflict) }
  }

  shared = @stints.size - 1
  @stints.extend(later.stints[1..])
  @past = plus(@past, total_of(@stints[shared..@stints.size - 1]))
}

// Whether a later track's opening agrees with this one. Either track may have been made before a
// replacement was recorded, which only matters if it has readings from both sides of that.
fn Track.admits_opening(self, opening: Mark?) -> Bool {
  mark = opening else return true
  if @stints[1..].last_where(stint => stint.run.first() == mark) is not none { return true }

  run = @stints[0].run
  if run.opening() is some(own) and mark.at <= own.at { return mark == own or mark.at < own.at }

  // Replacements are recorded oldest first, so a track with a newer one would know of this one.
  @stints.size == 1 and mark.at <= run.first().at
}

// Whether an earlier track's closing agrees with this one.
fn Track.admits_closing(self, closing: Mark?) -> Bool {
  mark = closing else return true
  stint = @stints[0]
  own = if @stints.size > 1 { stint.run.last() } else { stint.closing }
  if own is some(known) { known == mark } else { stint.run.last().at < mark.at }
}

// If two openings differ, the earlier is of a meter that turned out to have been replaced.
fn latest(opening: Mark?, other: Mark?) -> Mark? {
  if opening is some(one) and other is some(two) and one.at < two.at {
    other
  } else {
    opening else other
  }
}

internal fn Track.narrow(edit self, reading: Reading) fails Mismatch | Unexplained {
  spec before = (old self).records()

  claim @counter == old @counter
  claim succeeds == can_narrow(before, reading)
  claim if succeeds { @records() == narrowed(before, reading) }
  claim least_of(old @stints) <= least_of(@stints) and most_of(@stints) <= most_of(old @stints)

  prove before[0].marks[0] == @stints[0].run.first()
  prove before[before.size - 1].marks.last() == @last().run.last()
  if not (@start().at <= reading.at <= @end().at) {
    fail Mismatch { counter: @counter, reason: :outside_period(reading) }
  }

  serving = @stints.partition_point(earlier => earlier.run.first().at <= reading.at) - 1
  proof is_serving(self, reading, serving)
  edit stint = @stints[serving]
  run = stint.run
  index = run.period().partition_point(mark => mark.at <= reading.at)
  proof never_widens(stint.record(), reading, index)
  spec more = with_reading(before[serving], reading)
  if not run.meter.can_show(reading.value) {
    prove more.all_marks()[more.start() + index].value == reading.value
    prove not more.is_explained()
    fail Unexplained { counter: @counter, problem: :out_of_range(reading) }
  }

  var marks = copy run.period()
  marks.insert(index, Mark.of_reading(reading))
  spec was = stint
  prove marks == more.marks
  wider = stint.bounds()
  stint = Stint(run.meter, run.opening(), marks, stint.closing) catch conflict {
    fail Unexplained { counter: @counter, problem: :too_fast(conflict) }
  }

  prove stint.record() == more
  proof bounds_stay_within(was, stint)
  narrower = stint.bounds()
  if serving < @stints.size - 1 { @past = @past.revised(wider, narrower) }
}
