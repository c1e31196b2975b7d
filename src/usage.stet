// The difference between readings, as a value.

part period_laws, proofs/usage

import ./amount { Amount, is_within }
import ./billing {
  add_estimates, allows_no_more, covers, estimate_during, is_amount_of, track_estimate_is_least,
}
import ./bounds { Bounds, nothing }
import ./interval { Interval, Verdict, describe, describe_both, rollover_verdict }
import ./joining { can_join, joined }
import ./knowledge { Knowledge }
import ./ledger { Ledger }
import ./mismatch { Mismatch, TooLarge }
import ./narrowing { can_narrow, narrowed }
import ./period { BadPeriod, Period, add_remainders, remainder_stays_within }
import ./places { Places }
import ./reading { Reading, Unexplained }
import ./record { Record, are_extremes, can_exceed }
import ./span { Span }
import ./track { TrackPlan, Track, add_plan, add_stints, least_of, most_of }

// What some counters counted, each from one of its readings to a later one.
pub type Usage {
  // In the order that they were added, which may be at either end.
  tracks: Deque<Track>,
  places: Places,
  total: Bounds,
}
  claim @total.least == least_in(@tracks.items()) and @total.most == most_in(@tracks.items())
  claim @places.are_of(@tracks.items())

// The order of the counters makes no difference.
pub Usage is Equal {
  fn equals(self, other: Usage) -> Bool {
    @tracks.size == other.tracks.size and @tracks.all(track => other.track(track.counter) == track)
  }
}

fn Usage.track(self, counter: Str) -> read Track? {
  claim if result is some(track) {
    track.counter == counter and @tracks.items().has(track)
  } else {
    every track in @tracks.items() { track.counter != counter }
  }

  @tracks[try @places.position(counter)]
}

spec fn Usage.counters(self) -> [Text] { @tracks.items().map(track => track.counter) }
spec fn least_in(tracks: [Track]) -> Int { tracks.sum(track => least_of(track.stints)) }
spec fn most_in(tracks: [Track]) -> Int { tracks.sum(track => most_of(track.stints)) }
spec fn records_in(tracks: [Track]) -> [Record] { tracks.flat_map(track => track.records()) }

// A record for each meter of each counter.
internal spec fn Usage.records(self) -> [Record] { records_in(@tracks.items()) }

internal spec fn Usage.knowledge_of(self, counter: Str) -> Knowledge {
  track = @track(counter) else return Knowledge { previous: none, records: [], next: none }
  track.knowledge()
}

// The records of one counter's meters, oldest first.
internal spec fn Usage.records_of(self, counter: Str) -> [Record] { @knowledge_of(counter).records }

internal spec fn Usage.is_only_of(self, counter: Str) -> Bool {
  @tracks.size == 1 and @places.has(counter)
}

spec fn Usage.covers(self, start: Moment, end: Moment) -> Bool {
  every track in @tracks.items() { covers(track.records(), start, end) }
}

// Whether this is what was used from one moment to the other, by each counter and in total.
spec fn Usage.has_period(self, period: Period, start: Moment, end: Moment) -> Bool {
  period.span.start == start
    and period.span.end == end
    and is_amount_of(period.total, @records(), period.span)
    and period.is_sum_of_counters()
    and period.counters.keys() == @counters()
    and every i, track in @tracks.items() {
      is_amount_of(period.counters.values()[i], track.records(), period.span)
    }
}

// The usage of no counters, to start a sum with.
pub fn Usage.zero() -> Usage {
  claim result.records().size == 0

  Usage { tracks: Deque(), places: Places(), total: nothing }
}

internal fn Usage.of_track(take track: Track) -> Usage {
  claim result.is_only_of(old track.counter) and result.records() == (old track).records()
  claim result.knowledge_of(old track.counter) == (old track).knowledge()

  var usage = Usage.zero()
  usage.push_back(track)
  usage
}

fn Usage.push_back(edit self, take track: Track) {
  proved require not @places.has(track.counter)

  claim @tracks.items() == (old @tracks).items() + [old track]

  @places.push_back(track.counter)
  @total = @total.plus(track.bounds())
  @tracks.push_back(track)
}

fn Usage.push_front(edit self, take track: Track) {
  proved require not @places.has(track.counter)

  claim @tracks.items() == [old track] + (old @tracks).items()

  @places.push_front(track.counter)
  @total = @total.plus(track.bounds())
  @tracks.push_front(track)
}

// The least and the most that can have been used.
pub fn Usage.bounds(self) -> Bounds {
  claim are_extremes(result.least, result.most, @records())

  proof add_tracks(@tracks.items())
  @total
}

// Returns the amount, if only one fits the readings.
pub fn Usage.exact(self) -> i128? {
  claim every amount: i128 {
    (result == amount) == are_extremes(amount, amount, @records())
  }

  @bounds().exact()
}

// Lists the explanations that fit, counter by counter and from each reading to the next.
pub fn Usage.intervals(self) -> List<Interval> {
  claim describe(result, @records())

  var intervals = List<Interval>()
  for i, track in @tracks {
    own = track.intervals()
    proof describe_both(intervals, records_in(@tracks.items()[..i]), own, track.records())
    intervals.append(own)
  }

  intervals
}

// Whether there was a rollover anywhere in this usage.
pub fn Usage.rollover(self) -> Verdict {
  claim if result is :certain {
    any record in @records() { record.must_roll_over() }
  }

  claim if result is :ruled_out {
    every record in @records() { not record.may_roll_over() }
  }

  intervals = @intervals()
  prove every interval in intervals {
    every record in @records() {
      if interval.rollover() is :certain and interval.is_part_of(record) { record.must_roll_over() }
    }
  }

  rollover_verdict(intervals)
}

// The first and last moments that all the counters cover. It's none if there are no counters, or if
// they share no moment.
pub fn Usage.coverage(self) -> Span? {
  claim every at: Moment {
    (result is some(span) and span.start <= at <= span.end)
      == (@tracks.size > 0 and @covers(at, at))
  }

  var shared: Span? = none
  for i, track in @tracks {
    invariant every at: Moment {
      (shared is none or (shared is some(span) and span.start <= at <= span.end))
        == every done in @tracks.items()[..i] { covers(done.records(), at, at) }
    }

    shared = if shared is some(span) { try span.overlap(track.span()) } else { track.span() }
  }

  shared
}

// What was used from one moment to another. Every counter's readings have to cover that time.
pub fn Usage.during(self, start: Moment, end: Moment) -> Period fails BadPeriod {
  claim succeeds == (start <= end and @covers(start, end))
  claim if succeeds { @has_period(result, start, end) }

  @split([start, end])[0]
}

// What was used from each moment to the next. Unlike a loop of `during`, this goes through the
// readings just once.
pub fn Usage.split(self, moments: [Moment]) -> List<Period> fails BadPeriod {
  spec are_in_order = every i in 1..moments.size { moments[i - 1] <= moments[i] }

  claim succeeds
    == (moments.size >= 2 and are_in_order and @covers(moments[0], moments[moments.size - 1]))
  claim if succeeds {
    result.size == moments.size - 1
      and every i, period in result { @has_period(period, moments[i], moments[i + 1]) }
  }

  if moments.size < 2 { fail :too_few_moments }
  for i in 1..moments.size {
    if moments[i] < moments[i - 1] { fail :out_of_order(moments[i - 1], moments[i]) }
  }

  for track in @tracks {
    covered = track.span()
    if moments[0] < covered.start or covered.end < moments[moments.size - 1] {
      fail :not_covered(track.counter, covered)
    }
  }

  ledgers = List.filled_by(@tracks.size, i => Ledger(@tracks[i]))
  prove ledgers.size == @tracks.size and every i, track in @tracks.items() {
    ledgers[i].counter == track.counter and ledgers[i].records() == track.records()
  }

  proof keeps_records(@tracks.items(), ledgers)
  prove ledgers.map(ledger => ledger.counter) == @counters()
  List.filled_by(moments.size - 1, i => {
    Period.of(ledgers, Span { start: moments[i], end: moments[i + 1] })
  })
}

// Adds the usage of other counters.
pub fn Usage.add(take self, take other: Usage) -> Usage fails Mismatch | TooLarge {
  spec left = old self
  spec right = old other
  spec overlaps = any track in right.tracks.items() { left.places.has(track.counter) }

  claim fails == (overlaps or left.total.most + right.total.most > i128.max_value())
  claim if succeeds {
    result.bounds().least == left.total.least + right.total.least
      and result.bounds().most == left.total.most + right.total.most
  }

  // Every counter of either usage is kept as it was, so none can be added again.
  claim if succeeds {
    result.tracks.items() == left.tracks.items() + right.tracks.items()
  }

  claim if succeeds { result.records() == left.records() + right.records() }

  @check_no_repeats(other)
  if @total.checked_add(other.total) is none { fail TooLarge {} }

  // The side with fewer counters is moved, so that a sum can be built up from either end.
  if @tracks.size >= other.tracks.size {
    @followed_by(take other.tracks)
  } else {
    other.preceded_by(take @tracks)
  }
}

// Fails with the first of the other's counters that this usage has too.
fn Usage.check_no_repeats(self, other: Usage) fails Mismatch {
  claim fails == any track in other.tracks.items() { @places.has(track.counter) }

  // A larger usage is only gone through if there's a repeat to name.
  is_smaller = @tracks.size < other.tracks.size
  if is_smaller and not @tracks.any(track => other.places.has(track.counter)) { return }

  for track in other.tracks {
    if @places.has(track.counter) {
      fail Mismatch { counter: track.counter, reason: :counted_twice }
    }
  }
}

fn Usage.followed_by(take self, take tracks: Deque<Track>) -> Usage {
  spec all = (old @tracks).items() + (old tracks).items()

  proved require are_distinct(all)

  claim result.tracks.items() == all

  while tracks.pop_front() is some(track) { @push_back(track) }
  self
}

fn Usage.preceded_by(take self, take tracks: Deque<Track>) -> Usage {
  spec all = (old tracks).items() + (old @tracks).items()

  proved require are_distinct(all)

  claim result.tracks.items() == all

  while tracks.pop_back() is some(track) {
    invariant tracks.items() + @tracks.items() == all

    @push_front(track)
  }

  self
}

// Extends this usage by one of the same counters that starts with the readings that it ends with.
// Together they may need more than the rate allows, though each is explained by itself.
pub fn Usage.join(take self, later: Usage) -> Usage fails Mismatch | Unexplained | TooLarge {
  spec earlier = old self

  claim (succeeds or fails TooLarge) == earlier.can_join(later)
  claim if fails TooLarge(_) {
    can_exceed(records_with(earlier.tracks.items(), later), i128.max_value())
  }

  claim if succeeds { result.is_join_of(earlier, later) }

  @extend(later)
  self
}

// The same as `join`, for a usage that's stored in a table, a list or a field. It isn't copied, and
// a refusal leaves it as it was.
pub fn Usage.extend(edit self, later: Usage) fails Mismatch | Unexplained | TooLarge {
  spec earlier = old self

  claim (succeeds or fails TooLarge) == earlier.can_join(later)
  claim if fails TooLarge(_) {
    can_exceed(records_with(earlier.tracks.items(), later), i128.max_value())
  }

  claim if succeeds { @is_join_of(earlier, later) } else { identical(self, earlier) }

  for track in later.tracks {
    if not @places.has(track.counter) { fail Mismatch { counter: track.counter, reason: :missing } }
  }

  // Any counter may be refused, and so may their total, so nothing changes until all are checked.
  var plans = List<TrackPlan>()
  for i, track in @tracks {
    invariant are_plans(plans, @tracks.items()[..i], later)

    next = later.track(track.counter)
      else fail Mismatch { counter: track.counter, reason: :missing }
    plans.push(track.plan_join(next))
  }

  proof add_plans(plans, @tracks.items(), later)
  var total = nothing
  for i, plan in plans {
    invariant total.least == plans[..i].sum(done => done.bounds.least)
    invariant total.most == plans[..i].sum(done => done.bounds.most)

    total = total.checked_add(plan.bounds) else fail TooLarge {}
  }

  spec planned = plans
  for i, plan in take plans {
    invariant @tracks.size == earlier.tracks.size
    invariant every j in 0..@tracks.size {
      if j < i {
        is_as_planned(@tracks.items()[j], earlier.tracks.items()[j], planned[j])
      } else {
        @tracks.items()[j] == earlier.tracks.items()[j]
      }
    }

    @tracks[i].make_join(plan)
  }

  proof total_as_planned(@tracks.items(), earlier.tracks.items(), planned, later)
  @total = total
}

spec fn Usage.can_join(self, later: Usage) -> Bool {
  (every track in later.tracks.items() { @places.has(track.counter) })
    and every track in @tracks.items() {
      can_join(track.knowledge(), later.knowledge_of(track.counter))
    }
}

spec fn records_with(tracks: [Track], later: Usage) -> [Record] {
  tracks.flat_map(track => joined(track.knowledge(), later.knowledge_of(track.counter)).records)
}

spec fn Usage.is_join_of(self, earlier: Usage, later: Usage) -> Bool {
  @records() == records_with(earlier.tracks.items(), later)
    and @counters() == earlier.counters()
    and every track in @tracks.items() {
      track.knowledge()
        == joined(earlier.knowledge_of(track.counter), later.knowledge_of(track.counter))
    }
}

// Takes in an extra reading of one counter, from within its period, and keeps only the explanations
// that agree with it.
pub fn Usage.narrow(take self, counter: Str, reading: Reading) -> Usage
    fails Mismatch | Unexplained {
  spec before = old self

  claim succeeds == can_narrow(before.records_of(counter), reading)
  claim if succeeds {
    result.records_of(counter) == narrowed(before.records_of(counter), reading)
  }

  claim if succeeds {
    (now, was) = (result.knowledge_of(counter), before.knowledge_of(counter))
    now.previous == was.previous and now.next == was.next
  }

  claim if succeeds { result.counters() == before.counters() }
  claim if succeeds {
    every other: Text {
      other == counter or result.track(other) == before.track(other)
    }
  }

  // The bounds never widen, so the total always fits.
  claim if succeeds {
    before.bounds().least <= result.bounds().least and result.bounds().most <= before.bounds().most
  }

  position = @places.position(counter) else fail Mismatch { counter, reason: :missing }
  edit track = @tracks[position]
  wider = track.bounds()
  track.narrow(reading)
  narrower = track.bounds()
  spec now = track
  prove @tracks.items() == before.tracks.items().with_item_at(position, now)
  proof revises_total(before.tracks.items(), position, now)
  @total = @total.revised(wider, narrower)
  self
}

pub Usage is Shown {
  fn text(self) -> Text { "{@total}" }
}
