// What a landlord can rely on in a remainder, whatever its formula.

part of period

// Whatever the counters really used within their bounds, the remainder is within its own, and the
// submeters aren't reported as having counted too much.
pub proof fn remainder_includes_the_truth(
  period: Period,
  main: Str,
  submeters: [Str],
  whole: i128,
  used: [i128],
) {
  require period.amount_of(main).bounds.has(whole) and used.sum() <= whole
  require used.size == submeters.size
    and every i, name in submeters { period.amount_of(name).bounds.has(used[i]) }

  claim if period.remainder(main, submeters) returns left {
    left.bounds.least <= whole - used.sum() <= left.bounds.most
  }

  claim not (period.remainder(main, submeters) fails :submeters_exceed(_))
}

// The landlord is never billed for less than nothing, or for more than the whole building.
pub proof fn remainder_is_part_of_main(period: Period, main: Str, submeters: [Str]) {
  claim if period.remainder(main, submeters) returns left {
    period.counters.get(main) is some(whole)
      and 0 <= left.estimate <= whole.estimate
      and left.bounds.most <= whole.bounds.most
      and (submeters.size > 0 or left == whole)
  }
}

pub proof fn order_of_submeters_is_ignored(period: Period, main: Str, one: [Str], other: [Str]) {
  require is_permutation(one, other)

  claim if period.remainder(main, one) returns left {
    period.remainder(main, other) returns same and same == left
  }

  permutation_map(one, other, name => period.amount_of(name))
}
