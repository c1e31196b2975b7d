// What a usage says about the time from one moment to another.

part of usage

// The first and last moments that all the counters cover. It's none if there are no counters, or if
// they share no moment.
pub fn Usage.coverage(self) -> Span? {
  claim every at: Moment {
    (result is some(span) and span.start <= at <= span.end)
      == (@tracks.size > 0 and @covers(at, at))
  }

  var shared: Span? = none
  for i, track in @tracks {
    invariant every at: Moment {
      (shared is none or (shared is some(span) and span.start <= at <= span.end))
        == every done in @tracks.items()[..i] { covers(done.records(), at, at) }
    }

    shared = if shared is some(span) { try span.overlap(track.span()) } else { track.span() }
  }

  shared
}

// What was used from one moment to another. Every counter's readings have to cover that time.
pub fn Usage.during(self, start: Moment, end: Moment) -> Period fails BadPeriod {
  claim succeeds == (start <= end and @covers(start, end))
  claim if succeeds { @has_period(result, start, end) }

  @split([start, end])[0]
}

// What was used from each moment to the next. Unlike a loop of `during`, this goes through the
// readings just once.
pub fn Usage.split(self, moments: [Moment]) -> List<Period> fails BadPeriod {
  spec are_in_order = every i in 1..moments.size { moments[i - 1] <= moments[i] }

  claim succeeds
    == (moments.size >= 2 and are_in_order and @covers(moments[0], moments[moments.size - 1]))
  claim if succeeds {
    result.size == moments.size - 1
      and every i, period in result { @has_period(period, moments[i], moments[i + 1]) }
  }

  if moments.size < 2 { fail :too_few_moments }
  for i in 1..moments.size {
    if moments[i] < moments[i - 1] { fail :out_of_order(moments[i - 1], moments[i]) }
  }

  for track in @tracks {
    covered = track.span()
    if moments[0] < covered.start or covered.end < moments[moments.size - 1] {
      fail :not_covered(track.counter, covered)
    }
  }

  ledgers = List.filled_by(@tracks.size, i => Ledger(@tracks[i]))
  prove ledgers.size == @tracks.size and every i, track in @tracks.items() {
    ledgers[i].counter == track.counter and ledgers[i].records() == track.records()
  }

  proof keeps_records(@tracks.items(), ledgers)
  prove ledgers.map(ledger => ledger.counter) == @counters()
  List.filled_by(moments.size - 1, i => {
    Period.of(ledgers, Span { start: moments[i], end: moments[i + 1] })
  })
}
