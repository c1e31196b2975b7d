// The least and the most that an amount can be. Both are included.
pub data Bounds { least: i128, most: i128 } where 0 <= least <= most

// Returns the amount, if it can only be one.
pub fn Bounds.exact(self) -> i128? {
  if @least == @most { @least } else { none }
}

pub fn Bounds.has(self, amount: i128) -> Bool { @least <= amount <= @most }

// Returns none if the sum doesn't fit in an i128.
pub fn Bounds.checked_add(self, other: Bounds) -> Bounds? {
  most = try @most.checked_add(other.most)
  Bounds { least: @least + other.least, most }
}

// For a sum that's known to fit.
internal fn Bounds.plus(self, other: Bounds) -> Bounds {
  Bounds { least: @least + other.least, most: @most + other.most }
}

internal const nothing = Bounds { least: 0, most: 0 }

// A sum, after one of its terms has changed.
internal fn Bounds.revised(self, was: Bounds, now: Bounds) -> Bounds {
  Bounds { least: @least - was.least + now.least, most: @most - was.most + now.most }
}

// What's left of an amount without a part of it, which can't be less than 0. It's none if the part
// is certainly larger.
internal fn Bounds.less(self, part: Bounds) -> Bounds? {
  if part.least > @most { return none }
  Bounds { least: max(@least - part.most, 0), most: @most - part.least }
}

pub Bounds is Shown {
  fn text(self) -> Text {
    if @exact() is some(amount) { "exactly {amount}" } else { "{@least} to {@most}" }
  }
}

expect "{Bounds { least: 3, most: 3 }}" == "exactly 3"
expect "{Bounds { least: 0, most: 3 }}" == "0 to 3"
expect [1, 2, 3, 4].filter(amount => Bounds { least: 2, most: 3 }.has(amount)) == [2, 3]
