part of usage

proof fn add_tracks(tracks: [Track]) {
  claim are_extremes(least_in(tracks), most_in(tracks), records_in(tracks))

  if tracks.last() is some(last) {
    others = tracks[..tracks.size - 1]
    add_tracks(others)
    add_stints(records_in(others), least_in(others), most_in(others), last.stints)
  }
}

proof fn stays_within(
  usage: Usage,
  settled: Usage,
  counter: Str,
  reading: Reading,
  before: Period,
  after: Period,
  span: Span,
) {
  require can_narrow(usage.records_of(counter), reading)
  require settled.records_of(counter) == narrowed(usage.records_of(counter), reading)
  require settled.counters() == usage.counters()
  require every other: Text {
    other == counter or settled.track(other) == usage.track(other)
  }

  require usage.has_period(before, span.start, span.end)
    and settled.has_period(after, span.start, span.end)

  spec wide = before.counters.values()
  spec narrow = after.counters.values()

  claim is_within(after.total, before.total)
  claim narrow.size == wide.size and every i, amount in narrow { is_within(amount, wide[i]) }

  prove every i in 0..narrow.size { is_within(narrow[i], wide[i]) } by {
    (name, track) = (usage.counters()[i], usage.tracks.items()[i])
    prove usage.track(name) == track and settled.track(name) == settled.tracks.items()[i]
    prove is_amount_of(wide[i], track.records(), span)
    prove is_amount_of(narrow[i], settled.tracks.items()[i].records(), span)
    if name == counter {
      allows_no_more(track, reading, span, narrow[i].bounds.least)
      allows_no_more(track, reading, span, narrow[i].bounds.most)
    }
  }

  sums_stay_within(narrow, wide)
}

proof fn sums_stay_within(narrow: [Amount], wide: [Amount]) {
  require narrow.size == wide.size and every i, amount in narrow { is_within(amount, wide[i]) }

  claim wide.sum(amount => amount.bounds.least) <= narrow.sum(amount => amount.bounds.least)
  claim narrow.sum(amount => amount.bounds.most) <= wide.sum(amount => amount.bounds.most)

  if narrow.size > 0 {
    sums_stay_within(narrow[..narrow.size - 1], wide[..wide.size - 1])
  }
}

proof fn keeps_records(tracks: [Track], ledgers: [Ledger]) {
  require ledgers.size == tracks.size
    and every i, track in tracks { ledgers[i].records() == track.records() }

  claim ledgers.flat_map(ledger => ledger.records()) == records_in(tracks)

  if tracks.size > 0 {
    keeps_records(tracks[..tracks.size - 1], ledgers[..ledgers.size - 1])
  }
}

spec fn are_distinct(tracks: [Track]) -> Bool {
  every j in 0..tracks.size {
    every i in 0..j { tracks[i].counter != tracks[j].counter }
  }
}

// Whether there's a plan for each track, with the later usage's track of the same counter.
spec fn are_plans(plans: [TrackPlan], tracks: [Track], later: Usage) -> Bool {
  plans.size == tracks.size and every i, plan in plans {
    plan.joins(tracks[i], plan.later)
      and later.knowledge_of(tracks[i].counter) == plan.later.knowledge()
  }
}

spec fn is_as_planned(now: Track, was: Track, plan: TrackPlan) -> Bool {
  now.counter == was.counter
    and now.knowledge() == joined(was.knowledge(), plan.later.knowledge())
    and least_of(now.stints) == plan.bounds.least
    and most_of(now.stints) == plan.bounds.most
}

proof fn add_plans(plans: [TrackPlan], tracks: [Track], later: Usage) {
  require are_plans(plans, tracks, later)

  claim are_extremes(
    plans.sum(one => one.bounds.least),
    plans.sum(one => one.bounds.most),
    records_with(tracks, later),
  )

  if plans.last() is some(last) {
    (others, before) = (plans[..plans.size - 1], tracks[..tracks.size - 1])
    add_plans(others, before, later)
    add_plan(
      records_with(before, later),
      others.sum(one => one.bounds.least),
      others.sum(one => one.bounds.most),
      tracks[tracks.size - 1],
      last,
    )
  }
}

proof fn total_as_planned(now: [Track], was: [Track], plans: [TrackPlan], later: Usage) {
  require are_plans(plans, was, later) and now.size == was.size
  require every i, track in now { is_as_planned(track, was[i], plans[i]) }

  claim least_in(now) == plans.sum(one => one.bounds.least)
    and most_in(now) == plans.sum(one => one.bounds.most)
  claim records_in(now) == records_with(was, later)

  if now.size > 0 {
    total_as_planned(now[..now.size - 1], was[..now.size - 1], plans[..now.size - 1], later)
  }
}

proof fn revises_total(tracks: [Track], i: Int, now: Track) {
  require 0 <= i < tracks.size and now.counter == tracks[i].counter

  spec revised = tracks.with_item_at(i, now)

  claim least_in(revised) == least_in(tracks) - least_of(tracks[i].stints) + least_of(now.stints)
  claim most_in(revised) == most_in(tracks) - most_of(tracks[i].stints) + most_of(now.stints)
  claim revised.map(track => track.counter) == tracks.map(track => track.counter)
}
