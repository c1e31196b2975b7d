// What was used from one moment to another, whether or not there are readings at those moments.

import ./amount { Amount, zero }
import ./span { Span }
import ./timeline { Timeline }
import ./track { Track }

// The counters are in the order that they were added to the usage.
pub data Period { span: Span, total: Amount, counters: Map<Text, Amount> }

pub Period is Shown {
  fn text(self) -> Text { "{@total}" }
}

pub type BadPeriod =
  | too_few_moments
  // The second moment was given after the first, but is earlier.
  | out_of_order(Moment, Moment)
  // The moments reach outside this counter's readings, which have this span.
  | not_covered(Text, Span)

pub BadPeriod is Shown {
  fn text(self) -> Text {
    match self {
      :too_few_moments => "a period needs two moments, for its start and its end"
      :out_of_order(first, second) => "{second} was given after {first}, but is earlier"
      :not_covered(counter, span) => "{counter}: its readings only cover {span.start} to {span.end}"
    }
  }
}

// A timeline for each of one counter's meters, oldest first.
internal data Ledger { counter: Text, timelines: List<Timeline> }

internal fn Ledger.new(track: Track) -> Ledger {
  Ledger { counter: track.counter, timelines: track.stints.map(stint => Timeline(stint)) }
}

fn Ledger.amount(self, span: Span) -> Amount {
  first = @timelines.partition_point(timeline => timeline.span.end <= span.start)
  var total = zero
  for timeline in @timelines[first..] {
    if timeline.span.start >= span.end { break }
    total = total.plus(timeline.amount(span))
  }

  total
}

internal fn Period.of(ledgers: [Ledger], span: Span) -> Period {
  var total = zero, counters = Map<Text, Amount>()
  for ledger in ledgers {
    amount = ledger.amount(span)
    counters[ledger.counter] = amount
    total = total.plus(amount)
  }

  Period { span, total, counters }
}
