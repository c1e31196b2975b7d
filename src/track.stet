// One counter's part of a usage: a stint for each meter that it had, from one reading to another.

part proofs/track

import ./agreement { are_of_one_counter }
import ./bounds { Bounds, nothing }
import ./interval { Interval, describe, describe_both }
import ./mismatch { Mismatch }
import ./reading { Reading, Unexplained }
import ./span { Span }
import ./step { Explanation, Mark }
import ./stint { News, Stint, StintPlan }
import ./timeline { intervals_of }
import ./proofs/lists { keeps_rising }
import ./spec/history { Event }
import ./spec/joining { can_join, joined, seam, stays_sound }
import ./spec/knowledge { Knowledge }
import ./spec/narrowing { can_narrow, narrowed, never_widens, with_reading }
import ./spec/record { Record, add_extremes, are_extremes, explains_start, marks_rise }

internal type Track {
  internal readonly counter: Text,
  internal readonly stints: List<Stint>,
  // What the meters before the last one counted, so that no change has to go through them all.
  past: Bounds,
} where stints.size > 0
  claim knowledge_of(@stints).is_sound()

  // A replacement within the period is only kept as the marks where two stints meet.
  claim every i in 1..@stints.size { @stints[i - 1].next is none and @stints[i].previous is none }
  claim @past.least == least_of(@stints[..@stints.size - 1])
  claim @past.most == most_of(@stints[..@stints.size - 1])

internal spec fn knowledge_of(stints: [Stint]) -> Knowledge {
  Knowledge {
    previous: stints.first()?.previous?.value,
    records: stints.map(stint => stint.record()),
    next: stints.last()?.next?.value,
  }
}

pub Track is Equal

internal fn Track.new(counter: Str, take stints: List<Stint>) -> Track {
  proved require knowledge_of(stints).is_sound()
  proved require every i in 1..stints.size {
    stints[i - 1].next is none and stints[i].previous is none
  }

  past = total_of(stints[..stints.size - 1])
  Track { counter, stints, past }
}

internal spec fn Track.records(self) -> [Record] { @stints.map(stint => stint.record()) }
internal spec fn Track.knowledge(self) -> Knowledge { knowledge_of(@stints) }

internal fn Track.last(self) -> read Stint { @stints[@stints.size - 1] }

internal fn Track.start(self) -> Reading {
  @stints[0].first().reading() else panic("a track starts with an unknown value")
}

internal fn Track.end(self) -> Reading {
  @last().last().reading() else panic("a track ends with an unknown value")
}

internal fn Track.span(self) -> Span {
  claim @records().first()?.marks.first()?.at == result.start
  claim @records().last()?.marks.last()?.at == result.end

  Span { start: @start().at, end: @end().at }
}

// Finds the stint that was in service at a moment, or the first for a moment before the period.
internal fn Track.index_at(self, at: Moment) -> Int {
  claim 0 <= result < @stints.size
  claim result == 0 or @stints[result].first().at <= at
  claim result + 1 == @stints.size or at < @stints[result + 1].first().at

  @stints[1..].partition_point(stint => stint.first().at <= at)
}

internal fn Track.bounds(self) -> Bounds {
  claim result.least == least_of(@stints) and result.most == most_of(@stints)

  @past.plus(@last().bounds())
}

// The stints don't overlap, so even at the fastest rate over all of time, their sum fits.
fn total_of(stints: [Stint]) -> Bounds {
  claim result.least == least_of(stints) and result.most == most_of(stints)

  var total = nothing
  for stint in stints { total = total.plus(stint.bounds()) }
  total
}

const replaced = Explanation { cause: :replaced, amount: Bounds { least: 0, most: 0 } }

internal fn Track.intervals(self) -> List<Interval> {
  claim describe(result, @records())

  var intervals = intervals_of(@stints[0], @counter)
  for i in 1..@stints.size {
    // The intervals so far are those of the earlier meters.
    invariant describe(intervals, @records()[..i])

    (from, to) = (@stints[i - 1].last(), @stints[i].first())
    change = Interval { counter: @counter, from, to, explanations: [replaced] }
    proof describe_both(intervals, @records()[..i], [change], [])
    intervals.push(change)

    own = intervals_of(@stints[i], @counter)
    proof describe_both(intervals, @records()[..i], own, [@stints[i].record()])
    intervals.append(own)
  }

  intervals
}

// A join of two tracks that's been checked and worked out, so that making it can't fail.
internal type TrackPlan {
  internal readonly later: read Track,
  // For the meter that's in both tracks. The later track's other stints are taken as they are.
  shared: StintPlan,
  // What the joined track will have counted.
  internal readonly bounds: Bounds,
}

// Whether this is the plan for those two tracks.
internal spec fn TrackPlan.joins(self, track: Track, later: Track) -> Bool {
  @later == later
    and can_join(track.knowledge(), later.knowledge())
    and @shared.news == track.news_from(later)
    and @shared.joins(track.last(), later.stints[0])
    and @bounds.least == track.past.least + @shared.bounds.least + least_of(later.stints[1..])
    and @bounds.most == track.past.most + @shared.bounds.most + most_of(later.stints[1..])
}

// Checks a join with the counter's next track, and changes nothing.
internal fn Track.plan_join(self, later: Track) -> TrackPlan fails Mismatch | Unexplained {
  from later

  claim succeeds == can_join(@knowledge(), later.knowledge())
  claim if succeeds { result.joins(self, later) }

  spec (earlier, after) = (@records(), later.records())
  prove earlier[earlier.size - 1] == @last().record() and after[0] == later.stints[0].record()
  if @end() != later.start() {
    fail Mismatch { counter: @counter, reason: :not_end_to_end(@end(), later.start()) }
  }

  if not are_of_one_counter(self, later) {
    fail Mismatch { counter: @counter, reason: :different_meters }
  }

  news = @news_from(later)
  prove seam(earlier, after) == @last().record_with(later.stints[0], news)
  shared = @last().plan_join(later.stints[0], news) catch conflict {
    fail Unexplained { counter: @counter, problem: :too_fast(conflict) }
  }

  bounds = @past.plus(shared.bounds).plus(total_of(later.stints[1..]))
  TrackPlan { later, shared, bounds }
}

internal fn Track.make_join(edit self, take plan: TrackPlan) {
  proved require plan.joins(self, plan.later)

  claim @counter == old @counter
  claim least_of(@stints) == (old plan).bounds.least and most_of(@stints) == (old plan).bounds.most
  claim @knowledge() == joined((old self).knowledge(), (old plan).later.knowledge())

  TrackPlan { later, shared, .. } = take plan
  proof stays_sound(@knowledge(), later.knowledge())
  index = @stints.size - 1
  @stints[index].make_join(later.stints[0], shared)
  @stints.extend(later.stints[1..])
  prove @records() == joined((old self).knowledge(), later.knowledge()).records
  prove @knowledge() == joined((old self).knowledge(), later.knowledge())
  prove every i, stint in @stints { stint.record() == @records()[i] }
  @past = @past.plus(total_of(@stints[index..@stints.size - 1]))
}

// Of two replacements before the period, the later one stands. The one after it is the later
// track's, unless that knows of none since the seam.
fn Track.news_from(self, later: Track) -> News {
  (own, other) = (@last(), later.stints[0])
  is_newer =
    other.previous is some(new) and not (own.previous is some(known) and new.at <= known.at)
  News {
    has_previous: @stints.size == 1 and is_newer,
    has_next: later.stints.size > 1 or other.next is not none,
  }
}

internal fn Track.narrow(edit self, reading: Reading) fails Mismatch | Unexplained {
  spec before = (old self).records()

  claim @counter == old @counter
  claim succeeds == can_narrow(before, reading)
  claim if succeeds {
    @knowledge() == Knowledge { ..(old self).knowledge(), records: narrowed(before, reading) }
  }

  claim if fails { self == old self }
  claim least_of(old @stints) <= least_of(@stints) and most_of(@stints) <= most_of(old @stints)

  prove before[0].marks[0] == @stints[0].first()
  prove before[before.size - 1].marks.last() == @last().last()
  if not (@start().at <= reading.at <= @end().at) {
    fail Mismatch { counter: @counter, reason: :outside_period(reading) }
  }

  serving = @index_at(reading.at)
  proof is_serving(self, reading, serving)
  edit stint = @stints[serving]
  index = stint.marks.partition_point(mark => mark.at <= reading.at)
  proof never_widens(stint.record(), reading, index)
  spec more = with_reading(before[serving], reading)
  if not stint.meter.can_show(reading.value) {
    proof shows_its_marks(more, index)
    fail Unexplained { counter: @counter, problem: :out_of_range(reading) }
  }

  spec was = stint
  wider = stint.bounds()
  stint.insert(index, Mark.of_reading(reading)) catch conflict {
    fail Unexplained { counter: @counter, problem: :too_fast(conflict) }
  }

  prove stint.record() == more
  proof bounds_stay_within(was, stint)
  proof narrowing_is_sound((old self).knowledge(), serving, index, Mark.of_reading(reading))
  narrower = stint.bounds()
  if serving < @stints.size - 1 { @past = @past.revised(wider, narrower) }
}
