// What a main meter counted in a period beyond its submeters.

part of period

pub type BadRemainder =
  // The period has no counter of this name.
  | missing(Text)
  // This name was already given, as the main meter or as a submeter.
  | given_twice(Text)
  // The submeters' least is more than this main meter's most. A reading may be wrong, but honest
  // ones can get this too, since a submeter may tick just before its main meter does.
  | submeters_exceed(Text)
  // The submeters may fit within this main meter, and would leave an amount within these bounds.
  // But their estimate is more than its own, so the remainder's would be negative.
  | estimates_exceed(Text, Bounds)

pub BadRemainder is Shown {
  fn text(self) -> Text {
    match self {
      :missing(counter) => "{counter}: the period doesn't have this counter"
      :given_twice(counter) => "{counter}: this counter is given twice"
      :submeters_exceed(main) => "{main}: its submeters counted more than it can have"
      :estimates_exceed(main, bounds) => {
        "{main}: the remainder is {bounds}, but its estimate would be negative"
      }
    }
  }
}

// What the main meter counted that its submeters didn't. It goes by this period's amounts alone,
// and is never negative.
pub fn Period.remainder(self, main: Str, submeters: [Str]) -> Amount fails BadRemainder {
  spec own = @amount_of(main)
  spec taken = @amounts_of(submeters)
  spec are_names_good = @counters.has(main) and @are_good(main, submeters)

  claim never panics
  claim succeeds == (are_names_good and estimate_in(taken) <= own.estimate)
  claim if succeeds { is_remainder(result, own, taken) }

  // The bill is shared out in full.
  claim if succeeds { result.estimate + estimate_in(taken) == own.estimate }

  claim if fails :missing(name) {
    not @counters.has(name) and @is_first_bad(name, main, submeters)
  }

  claim if fails :given_twice(name) { @counters.has(name) and @is_first_bad(name, main, submeters) }
  claim if fails :submeters_exceed(name) {
    are_names_good and name == main and least_in(taken) > own.bounds.most
  }

  claim if fails :estimates_exceed(name, bounds) {
    are_names_good and name == main and is_left(bounds, own, taken)
  }

  whole = @counters.get(main) else fail :missing(main)
  var given = Set.of([main]), shares = List<Amount>()
  for i, name in submeters {
    invariant shares == @amounts_of(submeters[..i]) and @are_good(main, submeters[..i])
    invariant every other: Text {
      given.has(other) == (other == main or submeters[..i].has(other))
    }

    if given.has(name) { fail :given_twice(name) }
    given.add(name)
    shares.push(@counters.get(name) else fail :missing(name))
  }

  take_off(main, whole, shares)
}

// The shares come off one at a time, since in a period that a caller built, their sum may not fit.
fn take_off(main: Str, whole: Amount, shares: [Amount]) -> Amount fails BadRemainder {
  claim succeeds == (estimate_in(shares) <= whole.estimate)
  claim if succeeds { is_remainder(result, whole, shares) }
  claim if fails e {
    match e {
      :submeters_exceed(name) => name == main and least_in(shares) > whole.bounds.most
      :estimates_exceed(name, bounds) => name == main and is_left(bounds, whole, shares)
      :missing(_) | :given_twice(_) => false
    }
  }

  var bounds = whole.bounds
  for i, share in shares {
    invariant is_left(bounds, whole, shares[..i])

    bounds = bounds.less(share.bounds) else fail :submeters_exceed(main)
  }

  var estimate = whole.estimate
  for i, share in shares {
    invariant 0 <= estimate == whole.estimate - estimate_in(shares[..i])

    // Stopping at 0 would bill the submeters for more than the main meter's estimate.
    if share.estimate > estimate { fail :estimates_exceed(main, bounds) }
    estimate -= share.estimate
  }

  Amount { bounds, estimate }
}

spec fn least_in(amounts: [Amount]) -> Int { amounts.sum(amount => amount.bounds.least) }
spec fn most_in(amounts: [Amount]) -> Int { amounts.sum(amount => amount.bounds.most) }
spec fn estimate_in(amounts: [Amount]) -> Int { amounts.sum(amount => amount.estimate) }

spec fn is_left(bounds: Bounds, whole: Amount, shares: [Amount]) -> Bool {
  bounds.least == max(whole.bounds.least - most_in(shares), 0)
    and bounds.most == whole.bounds.most - least_in(shares)
}

spec fn is_remainder(left: Amount, whole: Amount, shares: [Amount]) -> Bool {
  is_left(left.bounds, whole, shares) and left.estimate == whole.estimate - estimate_in(shares)
}

spec fn Period.amount_of(self, name: Str) -> Amount { @counters.get(name) else zero }
spec fn Period.amounts_of(self, names: [Str]) -> [Amount] { names.map(name => @amount_of(name)) }

// Whether a submeter is one of the period's counters, and wasn't given before.
spec fn Period.is_good(self, main: Str, submeters: [Str], i: Int) -> Bool {
  0 <= i < submeters.size
    and @counters.has(submeters[i])
    and submeters[i] != main
    and every j in 0..i { submeters[j] != submeters[i] }
}

spec fn Period.are_good(self, main: Str, submeters: [Str]) -> Bool {
  every i in 0..submeters.size { @is_good(main, submeters, i) }
}

spec fn Period.is_first_bad(self, name: Str, main: Str, submeters: [Str]) -> Bool {
  if not @counters.has(main) { return name == main }
  any i in 0..submeters.size {
    submeters[i] == name and @are_good(main, submeters[..i]) and not @is_good(main, submeters, i)
  }
}
