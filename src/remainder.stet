// What a main meter counted in a period beyond its submeters.

part of period

pub type BadRemainder =
  // The period has no counter of this name.
  | missing(Text)
  // This name was already given, as the main meter or as a submeter.
  | given_twice(Text)
  // The submeters' least is more than this main meter's most, so nothing can explain them.
  | submeters_exceed(Text)
  // The submeters may fit within this main meter, and would leave an amount within these bounds.
  // But their estimate is more than its own, so the remainder's would be negative.
  | estimates_exceed(Text, Bounds)

pub BadRemainder is Shown {
  fn text(self) -> Text {
    match self {
      :missing(counter) => "{counter}: the period doesn't have this counter"
      :given_twice(counter) => "{counter}: this counter is given twice"
      :submeters_exceed(main) => "{main}: its submeters counted more than it can have"
      :estimates_exceed(main, bounds) => {
        "{main}: the remainder is {bounds}, but its estimate would be negative"
      }
    }
  }
}

// What the main meter counted that its submeters didn't. It goes by this period's amounts alone,
// and is never negative.
pub fn Period.remainder(self, main: Str, submeters: [Str]) -> Amount fails BadRemainder {
  whole = @counters.get(main) else fail :missing(main)
  var given = Set.of([main]), shares = List<Amount>()
  for name in submeters {
    if given.has(name) { fail :given_twice(name) }
    given.add(name)
    shares.push(@counters.get(name) else fail :missing(name))
  }

  take_off(main, whole, shares)
}

// The shares come off one at a time, since in a period that a caller built, their sum may not fit.
fn take_off(main: Str, whole: Amount, shares: [Amount]) -> Amount fails BadRemainder {
  var bounds = whole.bounds
  for share in shares {
    bounds = bounds.less(share.bounds) else fail :submeters_exceed(main)
  }

  var estimate = whole.estimate
  for share in shares {
    // Stopping at 0 would bill the submeters for more than the main meter's estimate.
    if share.estimate > estimate { fail :estimates_exceed(main, bounds) }
    estimate -= share.estimate
  }

  Amount { bounds, estimate }
}
