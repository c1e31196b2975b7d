part of usage

proof fn add_tracks(tracks: [Track]) {
  claim are_extremes(least_in(tracks), most_in(tracks), records_in(tracks))

  if tracks.last() is some(last) {
    others = tracks[..tracks.size - 1]
    add_tracks(others)
    add_stints(records_in(others), least_in(others), most_in(others), last.stints)
  }
}

proof fn stays_within(
  usage: Usage,
  settled: Usage,
  counter: Str,
  reading: Reading,
  before: Period,
  after: Period,
  span: Span,
) {
  require can_narrow(usage.records_of(counter), reading)
  require settled.records_of(counter) == narrowed(usage.records_of(counter), reading)
  require settled.counters() == usage.counters()
  require every other: Text {
    other == counter or settled.track(other) == usage.track(other)
  }

  require usage.has_period(before, span.start, span.end)
    and settled.has_period(after, span.start, span.end)

  spec wide = before.counters.values()
  spec narrow = after.counters.values()

  claim is_within(after.total, before.total)
  claim narrow.size == wide.size and every i, amount in narrow { is_within(amount, wide[i]) }

  prove every i in 0..narrow.size { is_within(narrow[i], wide[i]) } by {
    (name, track) = (usage.counters()[i], usage.tracks.items()[i])
    prove usage.track(name) == track and settled.track(name) == settled.tracks.items()[i]
    prove is_amount_of(wide[i], track.records(), span)
    prove is_amount_of(narrow[i], settled.tracks.items()[i].records(), span)
    if name == counter {
      allows_no_more(track, reading, span, narrow[i].bounds.least)
      allows_no_more(track, reading, span, narrow[i].bounds.most)
    }
  }

  sums_stay_within(narrow, wide)
}

proof fn sums_stay_within(narrow: [Amount], wide: [Amount]) {
  require narrow.size == wide.size and every i, amount in narrow { is_within(amount, wide[i]) }

  claim wide.sum(amount => amount.bounds.least) <= narrow.sum(amount => amount.bounds.least)
  claim narrow.sum(amount => amount.bounds.most) <= wide.sum(amount => amount.bounds.most)

  if narrow.size > 0 {
    sums_stay_within(narrow[..narrow.size - 1], wide[..wide.size - 1])
  }
}

proof fn keeps_records(tracks: [Track], ledgers: [Ledger]) {
  require ledgers.size == tracks.size
    and every i, track in tracks { ledgers[i].records() == track.records() }

  claim ledgers.flat_map(ledger => ledger.records()) == records_in(tracks)

  if tracks.size > 0 {
    keeps_records(tracks[..tracks.size - 1], ledgers[..ledgers.size - 1])
  }
}
