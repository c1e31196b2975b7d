// It makes no difference how a counter's readings are handed over. These laws check the terms of
// the claims on `Usage` against those on `Counter.across`, which are defined without them.

part of counter

// Joining two usages of a counter is accepted just when all their readings are, and knows the
// same.
internal proof fn joining_is_as_across(counter: Counter, earlier: [Reading], later: [Reading]) {
  require counter.can_explain(earlier) and counter.can_explain(later)
  require earlier[earlier.size - 1] == later[0]

  spec all = earlier + later[1..]

  claim joined(counter.knowledge(earlier), counter.knowledge(later)) == counter.knowledge(all)
  claim can_join(counter.knowledge(earlier), counter.knowledge(later)) == counter.can_explain(all)

  first = counter.serving_at(earlier[0].at)
  shared = counter.serving_at(later[0].at)
  last = counter.serving_at(later[later.size - 1].at)
  lists_records(counter, earlier)
  lists_records(counter, later)
  lists_records(counter, all)

  meters = counter.installations

  // Only the meter at the seam has readings on both sides of it.
  prove every i in first..shared { meters[i].record(earlier) == meters[i].record(all) } by {
    ignores_later(meters[i], earlier, later)
  }

  prove every i in shared + 1..=last { meters[i].record(later) == meters[i].record(all) } by {
    ignores_earlier(meters[i], earlier, later)
  }

  (before, after) = (counter.records(earlier), counter.records(later))
  shares_seam(meters[shared], earlier, later, before, after)

  // Both know the same replacements on each side of the seam.
  knows_soundly(counter, earlier)
  knows_soundly(counter, later)
  agrees_at_seam(counter.knowledge(earlier), counter.knowledge(later))
  prove counter.knowledge(earlier).change_before(before.size - 1)
    == counter.knowledge(later).previous
  prove counter.knowledge(later).change_before(1) == counter.knowledge(earlier).next
  prove joined(counter.knowledge(earlier), counter.knowledge(later)).records == counter.records(all)
}

// An extra reading from within the period is accepted just when it would have been among the
// others, and gives the same records.
internal proof fn narrowing_is_as_across(
  counter: Counter,
  before: [Reading],
  extra: Reading,
  after: [Reading],
) {
  spec others = before + after
  spec all = before + [extra] + after

  require counter.can_explain(others) and others[0].at <= extra.at <= others[others.size - 1].at
  require (every reading in before { reading.at <= extra.at })
    and every reading in after { extra.at < reading.at }

  claim narrowed(counter.records(others), extra) == counter.records(all)
  claim can_narrow(counter.records(others), extra) == counter.can_explain(all)

  keeps_period(before, extra, after)
  first = counter.serving_at(others[0].at)
  serving = counter.serving_at(extra.at)
  last = counter.serving_at(others[others.size - 1].at)
  lists_records(counter, others)
  lists_records(counter, all)

  meters = counter.installations
  prove meters[serving].serves(extra.at) and first <= serving <= last
  prove every i in first..=last {
    meters[i].record(others).has_begun_by(extra.at) == (i <= serving)
  } by {
    spans_period(meters[i], others)
  }

  prove every i in first..=last {
    meters[i].record(all)
      == if i == serving {
        with_reading(meters[i].record(others), extra)
      } else {
        meters[i].record(others)
      }
  } by {
    takes_extra(meters[i], before, extra, after)
  }

  records = counter.records(others)
  spans_period(meters[last], others)
  prove every i, record in records { record.has_begun_by(extra.at) == (i <= serving - first) }
}
