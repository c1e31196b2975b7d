// Compares remainders with a model that tries every amount within each counter's bounds.

import rolling { Amount, BadRemainder, Period }
import ./helpers { amount, hours, range }

type Small = Int where 0 <= it <= 3
type Name = house | flat | shop | shed | attic

// An amount, by its least and how far its estimate and its most are above that.
data Drawn { least: Small, to_estimate: Small, to_most: Small }

fn Drawn.amount(self, scale: Int = 1) -> Amount {
  estimate = (@least + @to_estimate) * scale
  amount(@least * scale, estimate + @to_most * scale, estimate)
}

// The total plays no part in a remainder, and there's never an attic.
fn period_of(amounts: [Amount]) -> Period {
  var counters = Map<Text, Amount>()
  for i, own in amounts { counters[Name.all[i].name] = own }
  Period { span: hours(0, 1), total: amount(0, 0, estimate: 0), counters }
}

fn first_bad_name(period: Period, names: [Str]) -> BadRemainder? {
  for i, name in names {
    if not period.counters.has(name) { return :missing(name) }
    if names[..i].has(name) { return :given_twice(name) }
  }

  none
}

// All that the main meter can have counted beyond its submeters.
fn possible_remainders(whole: Amount, shares: [Amount]) -> List<i128> {
  var left = List<i128>()
  for counted in whole.bounds.least..=whole.bounds.most { left.push(counted) }
  for share in shares {
    var next = Set<i128>()
    for counted in share.bounds.least..=share.bounds.most {
      next.extend(left.map(n => n - counted))
    }

    left = next.keys()
  }

  left.filter(n => n >= 0)
}

fn expect_as_modeled(period: Period, main: Str, submeters: [Str]) {
  if first_bad_name(period, [main] + submeters) is some(refusal) {
    expect period.remainder(main, submeters) fails e and e == refusal
    return
  }

  whole = period.counters.get(main) else panic("no main meter")
  shares = submeters.filter_map(name => period.counters.get(name))
  possible = possible_remainders(whole, shares).sorted()
  if possible.is_empty() {
    expect period.remainder(main, submeters) fails e and e == :submeters_exceed(main)
    return
  }

  bounds = range(possible[0], possible[possible.size - 1])
  estimate = whole.estimate - shares.sum(share => share.estimate)
  if estimate < 0 {
    expect period.remainder(main, submeters) fails e and e == :estimates_exceed(main, bounds)
  } else {
    expect period.remainder(main, submeters) == Amount { bounds, estimate }
  }
}

test "any names get the remainder or the refusal that the model finds" (
  drawn: [Drawn; 4],
  main: Name,
  submeters: List<Name>,
) {
  period = period_of(drawn.map(own => own.amount()))
  expect_as_modeled(period, main.name, submeters.map(submeter => submeter.name))
}

test "the model agrees on three submeters of a larger meter, in any order" (
  house: Drawn,
  submeters: [Drawn; 3],
) {
  period = period_of([house.amount(scale: 3)] + submeters.map(own => own.amount()))
  for order in ["flat shop shed", "shed shop flat", "shop flat shed"] {
    expect_as_modeled(period, "house", order.words().list())
  }
}

test "submeters whose sum outgrows an i128 don't overflow" {
  top = i128.max_value()
  (full, unknown) = (amount(top, top, estimate: top), amount(0, top, estimate: 0))
  names = ["flat", "shop"]
  expect period_of([full, unknown, unknown]).remainder("house", names) == amount(0, top, top)
  expect period_of([full, full, full]).remainder("house", names) fails :submeters_exceed("house")

  busy = amount(0, top, estimate: top)
  expect period_of([full, busy, busy]).remainder("house", names) fails e
    and e == :estimates_exceed("house", range(0, top))
}
