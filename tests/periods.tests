// What was used from one moment to another.

import rolling { Amount, BadPeriod, Counter, Meter, Period, Rate, Reading, Replacement, Usage }
import ./helpers { amount, at, dial, gas, hour, hours, replaced, replacement }

fn kiln() -> Usage { Counter("kiln", dial).between(at(0, 900), at(4, 250)) }
fn oven() -> Usage { Counter("oven", dial).between(at(1, 10), at(7, 70)) }

fn used(usage: Usage, start: Int, end: Int) -> Amount { usage.during(hour(start), hour(end)).total }
fn minute(n: Int) -> Moment { Moment.epoch() + 1m * n }

test "a period needs no readings at its ends" {
  usage = Counter("main", Meter { ..dial, capacity: 100_000 })
    .across([at(0, 0), at(24, 240), at(48, 600), at(72, 840)])
  expect used(usage, 12, 60) == amount(360, 840, estimate: 600)
  expect used(usage, 12, 60).exact() is none
  expect used(usage, 24, 48).exact() == 360
  expect used(usage, 30, 30).exact() == 0
}

test "the rate bounds a period from both sides" {
  expect used(kiln(), 0, 1) == amount(50, 100, estimate: 87)
  expect used(kiln(), 1, 3) == amount(150, 200, estimate: 175)
  expect used(kiln(), 3, 4) == amount(50, 100, estimate: 88)
  expect used(kiln(), 0, 3) == amount(250, 300, estimate: 262)
}

test "a split gives each period from one moment to the next" {
  periods = kiln().split([0, 1, 3, 3, 4].map(hour))
  expect periods.map(period => period.span) == [hours(0, 1), hours(1, 3), hours(3, 3), hours(3, 4)]
  expect periods.map(period => "{period}")
    == ["50 to 100, estimate 87", "150 to 200, estimate 175", "exactly 0", "50 to 100, estimate 88"]
}

test "a period may hold part of a possible rollover, until a reading settles it" {
  usage = Counter("kiln", dial).between(at(0, 100), at(12, 150))
  expect used(usage, 0, 6) == amount(0, 600, estimate: 25)
  expect used(usage, 3, 9) == amount(0, 600, estimate: 25)

  settled = usage.narrow("kiln", at(6, 650))
  expect used(settled, 0, 6).exact() == 550
  expect used(settled, 3, 9) == amount(450, 600, estimate: 525)
}

fn across_replacement(closing: i128?) -> Usage {
  replaced(gas, [replacement(2, closing)]).between(at(0, 100), at(5, 60))
}

test "a period adds up the meters on both sides of a replacement" {
  expect used(across_replacement(250), 1, 3) == amount(50, 160, estimate: 95)
  expect used(across_replacement(none), 1, 3) == amount(0, 160, estimate: 20)
}

test "a period may hold a reset" {
  usage = Counter("port", Meter { ..dial, can_reset: true }).between(at(0, 500), at(2, 30))
  expect used(usage, 0, 1) == amount(0, 100, estimate: 15)
  expect used(usage, 0, 2) == amount(30, 200, estimate: 30)
}

fn slow_ticks() -> Usage {
  log = [(0, 0), (600, 1), (601, 2)].map(((n, value)) => Reading { at: minute(n), value })
  Counter("slow", Meter { ..dial, max_rate: Rate { amount: 1, per: 1h } }).across(log)
}

test "a later reading says when an earlier unit came" {
  expect slow_ticks().split([0, 570, 600, 601].map(minute)).map(period => period.total)
    == [amount(1, 1, estimate: 1), amount(0, 0, estimate: 0), amount(1, 1, estimate: 1)]
}

test "a closing after the last reading raises the estimate too" {
  var slow = Counter("slow", Meter { ..dial, max_rate: Rate { amount: 1, per: 1h } })
  log = [at(0, 0), at(10, 1)]
  expect slow.across(log).during(minute(0), minute(570)).total == amount(0, 1, estimate: 0)
  slow.replace(Replacement { at: minute(601), closing: 2 })
  expect slow.across(log).during(minute(0), minute(570)).total == amount(1, 1, estimate: 1)
}

test "a period prints its estimate, unless its bounds are exact" {
  expect "{kiln().during(hour(0), hour(1))}" == "50 to 100, estimate 87"
  expect "{kiln().during(hour(0), hour(4))}" == "exactly 350"
}

test "a sum gives each counter's amount, in the order that they were added" {
  sum = kiln().add(oven())
  period = sum.during(hour(1), hour(3))
  expect sum.coverage() == hours(1, 4)
  expect period.span == hours(1, 3)
  expect period.total == amount(150, 260, estimate: 195)
  expect period.counters.get("kiln") == amount(150, 200, estimate: 175)
  expect period.counters.get("oven") == amount(0, 60, estimate: 20)
  expect period.counters.keys() == ["kiln", "oven"]
  expect oven().add(kiln()).during(hour(1), hour(3)).counters.keys() == ["oven", "kiln"]
}

test "a period outside a counter's readings is refused, naming the first such counter" {
  sum = kiln().add(oven())
  expect used(sum, 0, 3) fails e and e == :not_covered("oven", hours(1, 7))
  expect used(sum, 1, 5) fails e and e == :not_covered("kiln", hours(0, 4))
  expect used(sum, 0, 5) fails e and e == :not_covered("kiln", hours(0, 4))
  expect used(sum, 5, 5) fails e and e == :not_covered("kiln", hours(0, 4))
  expect used(oven().add(kiln()), 0, 5) fails e and e == :not_covered("oven", hours(1, 7))
}

test "an opening or a closing doesn't extend what's covered" {
  usage = replaced(gas, [0, 9].map(n => replacement(n, 0))).between(at(2, 0), at(4, 0))
  expect used(usage, 1, 4) fails e and e == :not_covered("gas", hours(2, 4))
  expect used(usage, 2, 5) fails e and e == :not_covered("gas", hours(2, 4))
}

test "moments that are out of order are refused first" {
  expect used(kiln().add(oven()), 9, 1) fails e and e == :out_of_order(hour(9), hour(1))
  expect used(Usage.zero(), 9, 1) fails :out_of_order(_, _)
}

test "a split is refused as a whole, for its list before its counters" {
  sum = kiln().add(oven())
  expect sum.split([]) fails :too_few_moments
  expect sum.split([hour(2)]) fails :too_few_moments
  expect sum.split([hour(9)]) fails :too_few_moments
  expect Usage.zero().split([hour(2)]) fails :too_few_moments
  expect sum.split([0, 3, 2, 1, 9].map(hour)) fails e and e == :out_of_order(hour(3), hour(2))

  // Only "oven" lacks the first period, but "kiln" is the first counter that lacks any.
  expect sum.split([0, 2, 5].map(hour)) fails e and e == :not_covered("kiln", hours(0, 4))
}

test "each refusal prints as a message" {
  expect "{BadPeriod.too_few_moments}" == "a period needs two moments, for its start and its end"
  expect "{BadPeriod.out_of_order(hour(9), hour(1))}"
    == "1970-01-01T01:00:00.000Z was given after 1970-01-01T09:00:00.000Z, but is earlier"
  expect "{BadPeriod.not_covered("oven", hours(1, 7))}"
    == "oven: its readings only cover 1970-01-01T01:00:00.000Z to 1970-01-01T07:00:00.000Z"
}

test "a usage of no counters has nothing in any period" {
  expect Usage.zero().during(hour(-5), hour(5))
    == Period { span: hours(-5, 5), total: amount(0, 0, estimate: 0), counters: Map() }
}

test "a period of the largest meter doesn't overflow" {
  max_rate = Rate { amount: 1 << 62, per: 1us }
  end = Reading { at: hour(0) + 1us * (1 << 40), value: 1 << 100 }
  usage = Counter("vast", Meter { ..dial, capacity: 1 << 120, max_rate }).between(at(0, 0), end)
  expect usage.during(hour(0), hour(0) + 1us * (1 << 39)).total
    == amount(0, 1 << 100, estimate: 1 << 99)
}

test "a rollover that a reset also fits is estimated as the reset" {
  log = [at(0, 990), at(1, 40)]
  expect "{used(gas.across(log), 0, 1)}" == "exactly 50"
  expect "{used(Counter("gas", Meter { ..dial, can_reset: true }).across(log), 0, 1)}"
    == "40 to 100, estimate 40"
}
