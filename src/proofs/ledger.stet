part of ledger

spec fn are_in_turn(timelines: [Timeline]) -> Bool {
  every j in 0..timelines.size {
    every i in 0..=j {
      timelines[i].span.start <= timelines[j].span.start
        and timelines[i].span.end <= timelines[j].span.end
    }
  }
}

proof fn all_are_in_turn(timelines: [Timeline]) {
  require every i in 1..timelines.size { timelines[i - 1].span.end == timelines[i].span.start }

  claim are_in_turn(timelines)
}

// Meters that weren't in service add nothing.
proof fn are_idle(ledger: Ledger, span: Span, first: Int, end: Int) {
  require 0 <= first <= end <= ledger.timelines.size
  require every i in first..end {
    ledger.timelines[i].span.end < span.start or span.end < ledger.timelines[i].span.start
  }

  claim is_amount_of(zero, ledger.records()[first..end], span)

  prove every i in first..end { is_amount_of_one(zero, ledger.records()[i], span) } by {
    is_idle(ledger.timelines[i], span)
  }

  of_idle_meters(ledger.records()[first..end], span)
}
