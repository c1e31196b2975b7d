import ./bounds { Bounds, nothing }

// How much was used in a period.
pub data Amount { bounds: Bounds }

// Returns the amount, if only one fits.
pub fn Amount.exact(self) -> i128? { @bounds.exact() }

internal const zero = Amount { bounds: nothing }

// No period has more than its whole usage, whose total fits.
internal fn Amount.plus(self, other: Amount) -> Amount {
  (least, most) = (@bounds.least + other.bounds.least, @bounds.most + other.bounds.most)
  Amount { bounds: Bounds { least, most } }
}
