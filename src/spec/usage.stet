// The terms of the claims on `Usage`.

part of usage

spec fn Usage.counters(self) -> [Text] { @tracks.items().map(track => track.counter) }
spec fn least_in(tracks: [Track]) -> Int { tracks.sum(track => least_of(track.stints)) }
spec fn most_in(tracks: [Track]) -> Int { tracks.sum(track => most_of(track.stints)) }
spec fn records_in(tracks: [Track]) -> [Record] { tracks.flat_map(track => track.records()) }

// A record for each meter of each counter.
internal spec fn Usage.records(self) -> [Record] { records_in(@tracks.items()) }

internal spec fn Usage.knowledge_of(self, counter: Str) -> Knowledge {
  track = @track(counter) else return Knowledge { previous: none, records: [], next: none }
  track.knowledge()
}

// The records of one counter's meters, oldest first.
internal spec fn Usage.records_of(self, counter: Str) -> [Record] { @knowledge_of(counter).records }

internal spec fn Usage.is_only_of(self, counter: Str) -> Bool {
  @tracks.size == 1 and @places.has(counter)
}

spec fn Usage.covers(self, start: Moment, end: Moment) -> Bool {
  every track in @tracks.items() { covers(track.records(), start, end) }
}

// Whether this is what was used from one moment to the other, by each counter and in total.
spec fn Usage.has_period(self, period: Period, start: Moment, end: Moment) -> Bool {
  period.span.start == start
    and period.span.end == end
    and is_amount_of(period.total, @records(), period.span)
    and period.is_sum_of_counters()
    and period.counters.keys() == @counters()
    and every i, track in @tracks.items() {
      is_amount_of(period.counters.values()[i], track.records(), period.span)
    }
}

spec fn Usage.can_join(self, later: Usage) -> Bool {
  (every track in later.tracks.items() { @places.has(track.counter) })
    and every track in @tracks.items() {
      can_join(track.knowledge(), later.knowledge_of(track.counter))
    }
}

spec fn records_with(tracks: [Track], later: Usage) -> [Record] {
  tracks.flat_map(track => joined(track.knowledge(), later.knowledge_of(track.counter)).records)
}

spec fn Usage.is_join_of(self, earlier: Usage, later: Usage) -> Bool {
  @records() == records_with(earlier.tracks.items(), later)
    and @counters() == earlier.counters()
    and every track in @tracks.items() {
      track.knowledge()
        == joined(earlier.knowledge_of(track.counter), later.knowledge_of(track.counter))
    }
}
