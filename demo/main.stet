// A program that uses the package, on an odometer, a router's byte counter, two water meters, a
// monthly bill and a landlord's share.

import rolling { Counter, Meter, Rate, Reading, Replacement, Usage }

const new_year = Moment.from_seconds(1_798_761_600)
const day = 24h

fn reading(after: Duration, value: i128) -> Reading { Reading { at: new_year + after, value } }

fn show(title: Str, usage: Usage) {
  Console.print("{title}: {usage}, rollover {usage.rollover().name.replace("_", " ")}")
  for interval in usage.intervals() {
    explanations = interval.explanations.map(explanation => "{explanation}")
    Console.print("  {interval.counter}: {explanations.join(" or ")}")
  }
}

fn show_odometer() {
  max_rate = Rate { amount: 200, per: 1h }
  van = Counter("van", Meter { capacity: 1_000_000, max_rate, can_reset: false })
  show("Kilometers", van.between(reading(0s, 999_900), reading(day, 150)))

  for problem in van.problems([reading(day, 150), reading(day * 2, 140)]) {
    Console.print("Unexplained: {problem}")
  }
}

fn show_router() {
  max_rate = Rate { amount: 12_500_000, per: 1s }
  uplink = Counter("uplink", Meter { capacity: 1 << 32, max_rate, can_reset: true })
  bytes = uplink.between(reading(0s, 3_000_000_000), reading(6m, 3_100_000_000))
  show("Bytes", bytes)
  show("With a reading halfway", bytes.narrow("uplink", reading(3m, 3_040_000_000)))
}

fn show_water() {
  meter = Meter { capacity: 100_000, max_rate: Rate { amount: 3, per: 1h }, can_reset: false }
  garden = Counter("garden", meter)
  var house = Counter("house", meter)
  house.replace(Replacement { at: new_year + day * 40, closing: 52_016, opening: 0 })

  january = house.between(reading(0s, 52_000), reading(day * 31, 52_012))
  february = house.between(reading(day * 31, 52_012), reading(day * 59, 7))
  outside = garden.between(reading(0s, 310), reading(day * 59, 312))
  show("Cubic meters", january.join(february).add(outside))
}

// The meters are read on no particular day, and the price changes as February starts.
fn show_bills() {
  meter = Meter { capacity: 100_000, max_rate: Rate { amount: 2, per: 1h }, can_reset: false }
  flat = Counter("flat", meter)
    .across([reading(day * -4, 99_900), reading(day * 26, 200), reading(day * 62, 632)])
  shed = Counter("shed", meter).between(reading(0s, 40), reading(day * 59, 99))

  months = [("January", 30), ("February", 32)]
  for i, period in flat.add(shed).split([new_year, new_year + day * 31, new_year + day * 59]) {
    (month, cents_each) = months[i]
    Console.print("{month}: {period}, billed at {period.total.estimate * cents_each} cents")
    for name, amount in period.counters { Console.print("  {name}: {amount}") }
  }
}

// The house's meter also counts what goes through the tenants' meters.
fn show_landlords_share() {
  meter = Meter { capacity: 100_000, max_rate: Rate { amount: 2, per: 1h }, can_reset: false }
  house = Counter("house", meter).between(reading(0s, 5000), reading(day * 32, 6280))
  flat = Counter("flat", meter).between(reading(0s, 200), reading(day * 31, 620))
  shop = Counter("shop", meter).between(reading(0s, 40), reading(day * 31, 640))

  january = house.add(flat).add(shop).during(new_year, new_year + day * 31)
  Console.print("The landlord's share: {january.remainder("house", ["flat", "shop"])}")
  for name, amount in january.counters { Console.print("  {name}: {amount}") }
}

fn main() {
  show_odometer()
  show_router()
  show_water()
  show_bills()
  show_landlords_share()
}
