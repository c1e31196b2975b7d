part of billing

// The same as `is_amount_of`, for one meter.
pub spec fn is_amount_of_one(amount: Amount, record: Record, period: Span) -> Bool {
  course = course_of(record, period)
  course.has_extremes(amount.bounds.least, amount.bounds.most)
    and amount.estimate == estimate_of(course)
    and course.can_use(amount.estimate)
}

pub proof fn of_one_meter(amount: Amount, record: Record, period: Span) {
  require is_amount_of_one(amount, record, period)

  claim is_amount_of(amount, [record], period)

  prove fit_during(Shares { amounts: [amount.bounds.least] }, [record], period)
  prove fit_during(Shares { amounts: [amount.bounds.most] }, [record], period)
  prove fit_during(Shares { amounts: [amount.estimate] }, [record], period)
}

pub proof fn add_amounts(
  sum: Amount,
  one: Amount,
  records: [Record],
  other: Amount,
  others: [Record],
  period: Span,
) {
  require is_amount_of(one, records, period) and is_amount_of(other, others, period)
  require sum.bounds.least == one.bounds.least + other.bounds.least
  require sum.bounds.most == one.bounds.most + other.bounds.most
  require sum.estimate == one.estimate + other.estimate

  claim is_amount_of(sum, records + others, period)

  add_totals(records, one.bounds.least, others, other.bounds.least, period)
  add_totals(records, one.bounds.most, others, other.bounds.most, period)
  add_totals(records, one.estimate, others, other.estimate, period)
  prove every shares: Shares {
    if fit_during(shares, records + others, period) {
      sum.bounds.least <= shares.amounts.sum() <= sum.bounds.most
    }
  } by {
    prove fit_during(Shares { amounts: shares.amounts[..records.size] }, records, period)
  }
}

proof fn add_totals(records: [Record], total: Int, others: [Record], more: Int, period: Span) {
  require can_total_during(records, period, total) and can_total_during(others, period, more)

  claim can_total_during(records + others, period, total + more)

  prove every one: Shares {
    every other: Shares {
      both = Shares { amounts: one.amounts + other.amounts }
      if fit_during(one, records, period) and fit_during(other, others, period) {
        fit_during(both, records + others, period)
          and both.amounts.sum() == one.amounts.sum() + other.amounts.sum()
      }
    }
  }
}

pub proof fn of_idle_meters(records: [Record], period: Span) {
  require every record in records { is_amount_of_one(zero, record, period) }

  claim is_amount_of(zero, records, period)

  if records.last() is some(last) {
    others = records[..records.size - 1]
    of_idle_meters(others, period)
    of_one_meter(zero, last, period)
    add_amounts(zero, zero, others, zero, [last], period)
  }
}

pub proof fn add_estimates(records: [Record], start: Moment, cut: Moment, end: Moment) {
  require start <= cut <= end

  claim estimate_during(records, Span { start, end: cut })
      + estimate_during(records, Span { start: cut, end })
    == estimate_during(records, Span { start, end })

  if records.size > 0 { add_estimates(records[..records.size - 1], start, cut, end) }
}

// Over all of a meter's time in a usage, the estimate is the least that it can have used.
proof fn meter_estimate_is_least(record: Record, period: Span, least: Int, most: Int) {
  require record.has_extremes(least, most)
  require period.start <= record.marks[0].at
    and record.marks[record.marks.size - 1].at <= period.end

  claim estimate_of(course_of(record, period)) == least

  (meter, marks) = (record.meter, record.all_marks())
  (first, last) = (record.start(), record.start() + record.marks.size - 1)
  marks_rise(record)
  prove every history: [Event] {
    if record.allows(history) and record.used(history) == least {
      estimate_of(course_of(record, period)) == least
    }
  } by {
    totals_least_at(history, meter, marks, marks.size - 1, first)
    totals_least_at(history, meter, marks, marks.size - 1, last)
    counts_no_less(history, meter, marks, first, last)
    slowest_explains(history, meter, marks)
    slowest_counts_least(meter, marks, first, last)
  }
}

proof fn stints_estimate_is_least(stints: [Stint], period: Span) {
  require every stint in stints {
    period.start <= stint.first().at and stint.last().at <= period.end
  }

  claim estimate_during(stints.map(stint => stint.record()), period) == least_of(stints)

  if stints.last() is some(last) {
    others = stints[..stints.size - 1]
    stints_estimate_is_least(others, period)
    meter_estimate_is_least(last.record(), period, last.bounds().least, last.bounds().most)
  }
}

pub proof fn track_estimate_is_least(track: Track) {
  spec start = track.stints[0].first().at
  spec end = track.stints[track.stints.size - 1].last().at

  claim start <= end
    and estimate_during(track.records(), Span { start, end }) == least_of(track.stints)

  prove every stint in track.stints { stint.first().at <= stint.last().at } by {
    marks_rise(stint.record())
  }

  keeps_rising(track.stints, stint => stint.first().at.micros())
  stints_estimate_is_least(track.stints, Span { start, end })
}
