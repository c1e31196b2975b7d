// What was used from one moment to another, whether or not there are readings at those moments.

part laws/remainder, proofs/remainder, remainder

import ./amount { Amount, is_within, zero }
import ./bounds { Bounds }
import ./ledger { Ledger }
import ./span { Span }
import ./spec/billing { add_amounts, is_amount_of }
import ./spec/record { Record }

// The counters are in the order that they were added to the usage.
pub data Period { span: Span, total: Amount, counters: Map<Text, Amount> }

pub Period is Shown {
  fn text(self) -> Text { "{@total}" }
}

pub type BadPeriod =
  | too_few_moments
  // The second moment was given after the first, but is earlier.
  | out_of_order(Moment, Moment)
  // The moments reach outside this counter's readings, which have this span.
  | not_covered(Text, Span)

pub BadPeriod is Shown {
  fn text(self) -> Text {
    match self {
      :too_few_moments => "a period needs two moments, for its start and its end"
      :out_of_order(first, second) => "{second} was given after {first}, but is earlier"
      :not_covered(counter, span) => "{counter}: its readings only cover {span.start} to {span.end}"
    }
  }
}

internal fn Period.of(ledgers: [Ledger], span: Span) -> Period {
  proved require every j in 0..ledgers.size {
    every i in 0..j { ledgers[i].counter != ledgers[j].counter }
  }

  claim result.span == span and result.is_of(ledgers)

  var total = zero, counters = Map<Text, Amount>()
  for i, ledger in ledgers {
    invariant is_amount_of(total, records_in(ledgers[..i]), span)
    invariant is_sum(total, counters.values())
    invariant counters.keys() == ledgers[..i].map(done => done.counter)
    invariant every j in 0..i {
      is_amount_of(counters.values()[j], ledgers[j].records(), span)
    }

    amount = ledger.amount(span)
    prove not counters.has(ledger.counter)
    counters[ledger.counter] = amount
    proof add_amounts(
      total.plus(amount),
      total,
      records_in(ledgers[..i]),
      amount,
      ledger.records(),
      span,
    )
    prove records_in(ledgers[..i + 1]) == records_in(ledgers[..i]) + ledger.records()
    total = total.plus(amount)
  }

  Period { span, total, counters }
}

internal spec fn Period.is_of(self, ledgers: [Ledger]) -> Bool {
  is_amount_of(@total, records_in(ledgers), @span)
    and @is_sum_of_counters()
    and @counters.keys() == ledgers.map(ledger => ledger.counter)
    and every i, ledger in ledgers { is_amount_of(@counters.values()[i], ledger.records(), @span) }
}

internal spec fn Period.is_sum_of_counters(self) -> Bool { is_sum(@total, @counters.values()) }

spec fn is_sum(total: Amount, amounts: [Amount]) -> Bool {
  total.bounds.least == amounts.sum(amount => amount.bounds.least)
    and total.bounds.most == amounts.sum(amount => amount.bounds.most)
    and total.estimate == amounts.sum(amount => amount.estimate)
}

spec fn records_in(ledgers: [Ledger]) -> [Record] { ledgers.flat_map(ledger => ledger.records()) }
