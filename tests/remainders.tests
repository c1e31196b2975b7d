// What a main meter counted beyond its submeters.

import rolling { BadRemainder, Counter, Meter, Period, Rate, Reading, Usage }
import ./helpers { amount, at, dial, hour, range, replaced, replacement }

const submeter = Meter { ..dial, max_rate: Rate { amount: 10, per: 1h } }

// The counters, each read at hours 0 and 10.
fn building(house: i128 = 950) -> Usage {
  Counter("house", dial)
    .between(at(0, 50), at(10, house))
    .add(Counter("flat", submeter).between(at(0, 200), at(10, 290)))
    .add(Counter("shop", submeter).between(at(0, 40), at(10, 90)))
}

fn during(usage: Usage, start: Int, end: Int) -> Period { usage.during(hour(start), hour(end)) }

test "a remainder is the main meter less just the submeters that are named, in any order" {
  period = during(building(), 0, 10)
  expect period.remainder("house", ["flat"]).exact() == 810
  expect period.remainder("house", ["flat", "shop"]).exact() == 760
  expect period.remainder("house", ["shop", "flat"]).exact() == 760
  expect period.remainder("house", []).exact() == 900
  expect period.total.exact() == 1040
}

test "a remainder between readings has bounds and an estimate" {
  period = during(building(), 0, 8)
  expect period.counters.values().map(own => own.bounds)
    == [range(700, 800), range(70, 80), range(30, 50)]
  expect "{period.remainder("house", ["flat"])}" == "620 to 730, estimate 648"
  expect period.remainder("house", ["flat", "shop"]) == amount(570, 700, estimate: 608)
  expect period.remainder("house", []) == period.counters.get("house")
  expect "{during(building(), 3, 3).remainder("house", ["flat"])}" == "exactly 0"
}

test "each period of a split has its own remainder" {
  expect building().split([0, 4, 10].map(hour)).map(period => period.remainder("house", ["flat"]))
    == [amount(260, 370, estimate: 324), amount(440, 550, estimate: 486)]
}

test "the first name that's missing or given twice is refused" {
  period = during(building(), 0, 10)
  expect period.remainder("attic", ["cellar"]) fails :missing("attic")
  expect period.remainder("house", ["cellar", "flat", "flat"]) fails :missing("cellar")
  expect period.remainder("house", ["flat", "flat"]) fails :given_twice("flat")
  expect period.remainder("house", ["house"]) fails :given_twice("house")
  expect period.remainder("house", ["flat", "shop", "flat", "cellar"]) fails :given_twice("flat")
  expect period.remainder("house", ["cellar", "cellar"]) fails :missing("cellar")
  expect period.remainder("attic", ["attic"]) fails :missing("attic")
  expect during(Usage.zero(), 0, 10).remainder("house", []) fails :missing("house")
}

fn with_replaced_flat(closing: i128?) -> Period {
  flat = replaced(Counter("flat", submeter), [replacement(2, closing)])
  house = Counter("house", dial).between(at(0, 900), at(4, 250))
  during(house.add(flat.between(at(0, 10), at(4, 12))), 0, 4)
}

test "a submeter may have been replaced" {
  expect with_replaced_flat(25).remainder("house", ["flat"]).exact() == 323
  expect with_replaced_flat(none).remainder("house", ["flat"]) == amount(318, 338, estimate: 338)
}

// The house counted 50, or 1050 if it rolled over.
fn with_possible_rollover(flat: i128) -> Usage {
  Counter("house", dial)
    .between(at(0, 100), at(12, 150))
    .add(Counter("flat", submeter).between(at(0, 0), at(12, flat)))
}

test "a remainder allows for a possible rollover, until a reading settles it" {
  usage = with_possible_rollover(flat: 20)
  expect during(usage, 0, 12).remainder("house", ["flat"]) == amount(30, 1030, estimate: 30)

  settled = usage.narrow("house", at(6, 650))
  expect during(settled, 0, 12).remainder("house", ["flat"]).exact() == 1030
}

test "a remainder of the largest meters doesn't overflow" {
  meter = Meter { ..dial, capacity: 1 << 120, max_rate: Rate { amount: 1 << 62, per: 1us } }
  end = hour(0) + 1us * (1 << 40)
  house = Counter("house", meter).between(at(0, 0), Reading { at: end, value: 1 << 100 })
  flat = Counter("flat", meter).between(at(0, 0), Reading { at: end, value: 1 << 99 })
  expect house.add(flat).during(hour(0), end).remainder("house", ["flat"]).exact() == 1 << 99
}

test "a remainder's least is never below 0" {
  period = during(building(house: 250), 0, 8)
  expect period.counters.get("house") == amount(0, 200, estimate: 160)
  expect period.remainder("house", ["flat"]) == amount(0, 130, estimate: 88)
  expect period.remainder("house", ["flat", "shop"]) == amount(0, 100, estimate: 48)
}

test "submeters may count all that their main meter did, but no more" {
  expect during(building(house: 190), 0, 10).remainder("house", ["flat", "shop"]).exact() == 0

  period = during(building(house: 189), 0, 10)
  expect period.remainder("house", ["flat"]).exact() == 49
  expect period.remainder("house", ["flat", "shop"]) fails :submeters_exceed("house")
}

test "a remainder is refused if its estimate would be negative, though some amounts fit" {
  expect during(with_possible_rollover(flat: 50), 0, 12).remainder("house", ["flat"])
    == amount(0, 1000, estimate: 0)

  usage = with_possible_rollover(flat: 51)
  expect during(usage, 0, 12).remainder("house", ["flat"]) fails e
    and e == :estimates_exceed("house", range(0, 999))

  settled = usage.narrow("house", at(6, 650))
  expect during(settled, 0, 12).remainder("house", ["flat"]).exact() == 999
}

test "rounding alone can take the submeters' estimate past the main meter's" {
  usage = Counter("house", dial)
    .between(at(0, 0), at(10, 2))
    .add(Counter("flat", submeter).between(at(0, 0), at(10, 1)))
    .add(Counter("shop", submeter).between(at(0, 0), at(10, 1)))
  expect during(usage, 0, 10).remainder("house", ["flat", "shop"]).exact() == 0
  expect during(usage, 5, 10).remainder("house", ["flat", "shop"]) fails e
    and e == :estimates_exceed("house", range(0, 2))
}

test "a bad name is refused before submeters that counted too much" {
  period = during(building(), 0, 10)
  expect period.remainder("flat", ["house"]) fails :submeters_exceed("flat")
  expect period.remainder("flat", ["house", "cellar"]) fails :missing("cellar")
  expect period.remainder("flat", ["house", "house"]) fails :given_twice("house")
}

test "each refusal of a remainder prints as a message" {
  expect "{BadRemainder.missing("attic")}" == "attic: the period doesn't have this counter"
  expect "{BadRemainder.given_twice("flat")}" == "flat: this counter is given twice"
  expect "{BadRemainder.submeters_exceed("house")}"
    == "house: its submeters counted more than it can have"
  expect "{BadRemainder.estimates_exceed("house", range(0, 950))}"
    == "house: the remainder is 0 to 950, but its estimate would be negative"
}

test "honest readings can be refused, if a submeter ticks before its main meter" {
  usage = Counter("house", dial)
    .across([at(0, 0), at(1, 0), at(2, 5)])
    .add(Counter("flat", dial).across([at(0, 0), at(1, 1), at(2, 1)]))
  expect during(usage, 0, 1).remainder("house", ["flat"]) fails :submeters_exceed("house")
  expect during(usage, 1, 2).remainder("house", ["flat"]).exact() == 5
  expect during(usage, 0, 2).remainder("house", ["flat"]).exact() == 4
}
