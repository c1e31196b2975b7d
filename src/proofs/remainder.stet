part of period

spec fn are_parts_of(first: Period, second: Period, whole: Period) -> Bool {
  first.counters.keys() == whole.counters.keys()
    and second.counters.keys() == whole.counters.keys()
    and every i, amount in whole.counters.values() {
      first.counters.values()[i].estimate + second.counters.values()[i].estimate == amount.estimate
    }
}

internal proof fn add_remainders(
  first: Period,
  second: Period,
  whole: Period,
  main: Str,
  submeters: [Str],
) {
  require are_parts_of(first, second, whole)

  claim if first.remainder(main, submeters) returns earlier
      and second.remainder(main, submeters) returns later {
    whole.remainder(main, submeters) returns left
      and earlier.estimate + later.estimate == left.estimate
  }

  add_shares(first, second, whole, submeters)

  // Names that a part accepts are accepted by the whole.
  prove every name: Text { first.counters.has(name) == whole.counters.has(name) }
}

proof fn add_shares(first: Period, second: Period, whole: Period, names: [Str]) {
  require are_parts_of(first, second, whole)

  claim estimate_in(first.amounts_of(names)) + estimate_in(second.amounts_of(names))
    == estimate_in(whole.amounts_of(names))

  if names.size > 0 { add_shares(first, second, whole, names[..names.size - 1]) }
}

spec fn is_narrower(after: Period, before: Period) -> Bool {
  after.counters.keys() == before.counters.keys() and every i, amount in after.counters.values() {
    is_within(amount, before.counters.values()[i])
  }
}

internal proof fn remainder_stays_within(
  after: Period,
  before: Period,
  main: Str,
  submeters: [Str],
) {
  require is_narrower(after, before)

  claim if before.remainder(main, submeters) returns wide
      and after.remainder(main, submeters) returns narrow {
    is_within(narrow, wide)
  }

  shares_stay_within(after, before, submeters)
}

proof fn shares_stay_within(after: Period, before: Period, names: [Str]) {
  require is_narrower(after, before)

  claim least_in(before.amounts_of(names)) <= least_in(after.amounts_of(names))
  claim most_in(after.amounts_of(names)) <= most_in(before.amounts_of(names))

  if names.size > 0 { shares_stay_within(after, before, names[..names.size - 1]) }
}
