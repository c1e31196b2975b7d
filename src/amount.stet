import ./bounds { Bounds, nothing }

// How much was used in a period. The estimate is the one whole number that a bill needs.
pub data Amount { bounds: Bounds, estimate: i128 } where bounds.least <= estimate <= bounds.most

// Returns the amount, if only one fits.
pub fn Amount.exact(self) -> i128? { @bounds.exact() }

internal const zero = Amount { bounds: nothing, estimate: 0 }

// No period has more than its whole usage, whose total fits.
internal fn Amount.plus(self, other: Amount) -> Amount {
  (least, most) = (@bounds.least + other.bounds.least, @bounds.most + other.bounds.most)
  Amount { bounds: Bounds { least, most }, estimate: @estimate + other.estimate }
}

pub Amount is Shown {
  fn text(self) -> Text {
    if @exact() is none { "{@bounds}, estimate {@estimate}" } else { "{@bounds}" }
  }
}

internal spec fn is_within(inner: Amount, outer: Amount) -> Bool {
  outer.bounds.least <= inner.bounds.least and inner.bounds.most <= outer.bounds.most
}
