// One counter's part of a usage, prepared for any number of periods.

part proofs/ledger

import ./amount { Amount, zero }
import ./span { Span }
import ./timeline { Timeline, is_idle }
import ./track { Track }
import ./spec/billing { add_amounts, is_amount_of, is_amount_of_one, of_idle_meters, of_one_meter }
import ./spec/record { Record }

// A timeline for each of the counter's meters, oldest first.
internal type Ledger { internal readonly counter: Text, timelines: List<Timeline> }
  claim are_in_turn(@timelines)

internal fn Ledger.new(track: Track) -> Ledger {
  claim result.counter == track.counter and result.records() == track.records()

  timelines = track.stints.map(stint => Timeline(stint))
  proof all_are_in_turn(timelines)
  Ledger { counter: track.counter, timelines }
}

internal spec fn Ledger.records(self) -> [Record] { @timelines.map(timeline => timeline.record) }

internal fn Ledger.amount(self, span: Span) -> Amount {
  claim is_amount_of(result, @records(), span)

  first = @timelines.partition_point(timeline => timeline.span.end < span.start)
  end = @timelines.partition_point(timeline => timeline.span.start <= span.end)
  proof are_idle(self, span, 0, first)
  var total = zero
  for i in first..end {
    // The total so far is that of all the earlier meters, including those that were skipped.
    invariant is_amount_of(total, @records()[..i], span)

    amount = @timelines[i].amount(span)
    proof of_one_meter(amount, @records()[i], span)
    proof add_amounts(total.plus(amount), total, @records()[..i], amount, [@records()[i]], span)
    total = total.plus(amount)
  }

  proof are_idle(self, span, end, @timelines.size)
  proof add_amounts(total, total, @records()[..end], zero, @records()[end..], span)
  total
}
