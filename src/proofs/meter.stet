part of meter

spec fn is_in_lowest_terms(rate: Rate) -> Bool { are_coprime(rate.amount, rate.per.micros()) }

spec fn are_coprime(one: Int, other: Int) -> Bool {
  every factor: Int {
    if factor > 1 { one % factor != 0 or other % factor != 0 }
  }
}

proof fn divides_out(amount: Int, micros: Int) {
  require 0 <= amount <= Int.max_value() and 0 < micros <= 1 << 60

  spec divisor = amount.gcd(micros)

  claim amount / divisor * divisor == amount and micros / divisor * divisor == micros
  claim every factor: Int {
    if factor > 1 {
      amount / divisor % factor != 0 or micros / divisor % factor != 0
    }
  } by {
    if amount / divisor % factor == 0 and micros / divisor % factor == 0 {
      is_multiple(amount, amount / divisor / factor, divisor * factor)
      prove divisor < divisor * factor <= micros
    }
  }
}

proof fn is_multiple(product: Int, times: Int, factor: Int) {
  require factor > 0 and times >= 0 and product == times * factor

  claim product % factor == 0
}

// Two equal fractions, as multiples of a third.
spec data Multiples { amount: Int, micros: Int, first: Int, second: Int }

// This is Euclid's algorithm, on both fractions at once.
spec fn as_multiples(amount: Int, micros: Int, other_amount: Int, other_micros: Int) -> Multiples {
  require amount >= 0 and other_amount >= 0 and micros > 0 and other_micros > 0
  require amount * other_micros == other_amount * micros

  claim result.first > 0 and result.second > 0 and result.amount >= 0 and result.micros > 0
  claim amount == result.amount * result.first and micros == result.micros * result.first
  claim other_amount == result.amount * result.second
    and other_micros == result.micros * result.second

  decreases micros + other_micros

  if micros == other_micros { return Multiples { amount, micros, first: 1, second: 1 } }
  if micros < other_micros {
    less = as_multiples(amount, micros, other_amount - amount, other_micros - micros)
    return Multiples { ..less, second: less.first + less.second }
  }

  less = as_multiples(amount - other_amount, micros - other_micros, other_amount, other_micros)
  Multiples { ..less, first: less.first + less.second }
}

proof fn is_unique(one: Rate, other: Rate) {
  require is_in_lowest_terms(one) and is_in_lowest_terms(other)
  require one.amount * other.per.micros() == other.amount * one.per.micros()

  claim one == other

  both = as_multiples(one.amount, one.per.micros(), other.amount, other.per.micros())
  is_multiple(one.amount, both.amount, both.first)
  is_multiple(other.amount, both.amount, both.second)
}
