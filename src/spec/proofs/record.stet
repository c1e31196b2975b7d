part of record

// The same as `are_extremes`, for one meter.
pub spec fn Record.has_extremes(self, least: Int, most: Int) -> Bool {
  @can_use(least) and @can_use(most) and every history: [Event] {
    if @allows(history) { least <= @used(history) <= most }
  }
}

pub proof fn add_extremes(
  records: [Record],
  least: Int,
  most: Int,
  next: Record,
  next_least: Int,
  next_most: Int,
) {
  require are_extremes(least, most, records) and next.has_extremes(next_least, next_most)

  claim are_extremes(least + next_least, most + next_most, records + [next])

  add_share(records, least, next, next_least)
  add_share(records, most, next, next_most)
  prove every shares: Shares {
    if shares.fit(records + [next]) {
      least + next_least <= shares.amounts.sum() <= most + next_most
    }
  } by {
    prove Shares { amounts: shares.amounts[..records.size] }.fit(records)
  }
}

proof fn add_share(records: [Record], total: Int, next: Record, amount: Int) {
  require can_total(records, total) and next.can_use(amount)

  claim can_total(records + [next], total + amount)

  prove every shares: Shares {
    more = Shares { amounts: shares.amounts + [amount] }
    if shares.fit(records) {
      more.fit(records + [next]) and more.amounts.sum() == shares.amounts.sum() + amount
    }
  }
}

// Whatever explains a record also explains its first marks, with no closing.
pub proof fn explains_start(record: Record, count: Int) {
  require 0 < count <= record.marks.size

  spec start = Record { ..record, marks: record.marks[..count], closing: none }

  claim if record.is_explained() { start.is_explained() }

  rest = record.marks[count..] + listed(record.closing)
  stays_unexplained(record.meter, start.all_marks(), rest)
}

pub proof fn marks_rise(record: Record) {
  require record.is_explained()

  claim every j in 0..record.marks.size {
    every i in 0..=j { record.marks[i].at <= record.marks[j].at }
  }

  all = record.all_marks()
  prove every i, mark in record.marks { mark == all[record.start() + i] }
  keeps_rising(record.marks, mark => mark.at.micros())
}
