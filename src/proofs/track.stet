part of track

internal spec fn least_of(stints: [Stint]) -> Int { stints.sum(stint => stint.bounds().least) }
internal spec fn most_of(stints: [Stint]) -> Int { stints.sum(stint => stint.bounds().most) }

internal proof fn add_stints(records: [Record], least: Int, most: Int, stints: [Stint]) {
  require are_extremes(least, most, records)

  claim are_extremes(
    least + least_of(stints),
    most + most_of(stints),
    records + stints.map(stint => stint.record()),
  )

  if stints.last() is some(last) {
    others = stints[..stints.size - 1]
    earlier = records + others.map(stint => stint.record())
    add_stints(records, least, most, others)
    add_extremes(
      earlier,
      least + least_of(others),
      most + most_of(others),
      last.record(),
      last.bounds().least,
      last.bounds().most,
    )
    prove earlier + [last.record()] == records + stints.map(stint => stint.record())
  }
}
