part of billing

// The same as `is_amount_of`, for one meter.
internal spec fn is_amount_of_one(amount: Amount, record: Record, period: Span) -> Bool {
  course = course_of(record, period)
  course.has_extremes(amount.bounds.least, amount.bounds.most)
    and amount.estimate == estimate_of(course)
    and course.can_use(amount.estimate)
}

internal proof fn of_no_meters(period: Span) {
  claim is_amount_of(zero, [], period)

  prove fit_during(Shares { amounts: [] }, [], period)
}

internal proof fn of_one_meter(amount: Amount, record: Record, period: Span) {
  require is_amount_of_one(amount, record, period)

  claim is_amount_of(amount, [record], period)

  prove fit_during(Shares { amounts: [amount.bounds.least] }, [record], period)
  prove fit_during(Shares { amounts: [amount.bounds.most] }, [record], period)
  prove fit_during(Shares { amounts: [amount.estimate] }, [record], period)
}

internal proof fn add_amounts(
  sum: Amount,
  one: Amount,
  records: [Record],
  other: Amount,
  others: [Record],
  period: Span,
) {
  require is_amount_of(one, records, period) and is_amount_of(other, others, period)
  require sum.bounds.least == one.bounds.least + other.bounds.least
  require sum.bounds.most == one.bounds.most + other.bounds.most
  require sum.estimate == one.estimate + other.estimate

  claim is_amount_of(sum, records + others, period)

  add_totals(records, one.bounds.least, others, other.bounds.least, period)
  add_totals(records, one.bounds.most, others, other.bounds.most, period)
  add_totals(records, one.estimate, others, other.estimate, period)
  prove every shares: Shares {
    if fit_during(shares, records + others, period) {
      sum.bounds.least <= shares.amounts.sum() <= sum.bounds.most
    }
  } by {
    prove fit_during(Shares { amounts: shares.amounts[..records.size] }, records, period)
    prove fit_during(Shares { amounts: shares.amounts[records.size..] }, others, period)
  }
}

proof fn add_totals(records: [Record], total: Int, others: [Record], more: Int, period: Span) {
  require can_total_during(records, period, total) and can_total_during(others, period, more)

  claim can_total_during(records + others, period, total + more)

  prove every one: Shares {
    every other: Shares {
      both = Shares { amounts: one.amounts + other.amounts }
      if fit_during(one, records, period) and fit_during(other, others, period) {
        fit_during(both, records + others, period)
          and both.amounts.sum() == one.amounts.sum() + other.amounts.sum()
      }
    }
  }
}

internal proof fn of_idle_meters(records: [Record], period: Span) {
  require every record in records { is_amount_of_one(zero, record, period) }

  claim is_amount_of(zero, records, period)

  if records.last() is some(last) {
    others = records[..records.size - 1]
    of_idle_meters(others, period)
    of_one_meter(zero, last, period)
    add_amounts(zero, zero, others, zero, [last], period)
    prove others + [last] == records
  } else {
    of_no_meters(period)
  }
}
