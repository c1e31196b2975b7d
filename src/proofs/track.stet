part of track

internal spec fn least_of(stints: [Stint]) -> Int { stints.sum(stint => stint.bounds().least) }
internal spec fn most_of(stints: [Stint]) -> Int { stints.sum(stint => stint.bounds().most) }

internal proof fn add_stints(records: [Record], least: Int, most: Int, stints: [Stint]) {
  require are_extremes(least, most, records)

  claim are_extremes(
    least + least_of(stints),
    most + most_of(stints),
    records + stints.map(stint => stint.record()),
  )

  if stints.last() is some(last) {
    others = stints[..stints.size - 1]
    earlier = records + others.map(stint => stint.record())
    add_stints(records, least, most, others)
    add_extremes(
      earlier,
      least + least_of(others),
      most + most_of(others),
      last.record(),
      last.bounds().least,
      last.bounds().most,
    )
  }
}

// Only this stint gets the reading, so only it can refuse it.
proof fn is_serving(track: Track, reading: Reading, index: Int) {
  require 0 <= index < track.stints.size and track.stints[index].first().at <= reading.at
  require index + 1 == track.stints.size or reading.at < track.stints[index + 1].first().at

  spec records = track.records()
  spec more = with_reading(records[index], reading)

  claim narrowed(records, reading) == records.with_item_at(index, more)
  claim more.is_explained() == every record in narrowed(records, reading) { record.is_explained() }

  prove every stint in track.stints { stint.first().at <= stint.last().at }

  keeps_rising(track.stints, stint => stint.first().at.micros())
  prove every i, record in records { record.has_begun_by(reading.at) == (i <= index) }
}

// Nothing explains a value that the meter can't show.
proof fn shows_its_marks(record: Record, index: Int) {
  require 0 <= index < record.marks.size

  claim if record.is_explained() { record.marks[index].suits(record.meter) }

  prove record.all_marks()[record.start() + index] == record.marks[index]
}

proof fn bounds_stay_within(before: Stint, after: Stint) {
  require every history: [Event] {
    if after.record().allows(history) { before.record().can_use(after.record().used(history)) }
  }

  claim before.bounds().least <= after.bounds().least
    and after.bounds().most <= before.bounds().most

  prove before.record().can_use(after.bounds().least)
  prove before.record().can_use(after.bounds().most)
}

// An extra mark moves no replacement, if it's after its meter's first and before its closing.
proof fn narrowing_is_sound(knowledge: Knowledge, serving: Int, index: Int, mark: Mark) {
  require knowledge.is_sound() and 0 <= serving < knowledge.records.size

  spec record = knowledge.records[serving]

  require 0 < index <= record.marks.size
  require index < record.marks.size or record.marks[index - 1].at == mark.at

  spec more = Record { ..record, marks: record.marks[..index] + [mark] + record.marks[index..] }

  claim Knowledge { ..knowledge, records: knowledge.records.with_item_at(serving, more) }.is_sound()
}

internal proof fn add_plan(
  records: [Record],
  least: Int,
  most: Int,
  track: Track,
  plan: TrackPlan,
) {
  require are_extremes(least, most, records) and plan.joins(track, plan.later)

  claim are_extremes(
    least + plan.bounds.least,
    most + plan.bounds.most,
    records + joined(track.knowledge(), plan.later.knowledge()).records,
  )

  (past, own) = (track.stints[..track.stints.size - 1], plan.shared.bounds)
  earlier = records + past.map(stint => stint.record())
  shared = seam(track.records(), plan.later.records())
  add_stints(records, least, most, past)
  add_extremes(earlier, least + least_of(past), most + most_of(past), shared, own.least, own.most)
  add_stints(
    earlier + [shared],
    least + least_of(past) + own.least,
    most + most_of(past) + own.most,
    plan.later.stints[1..],
  )
}
