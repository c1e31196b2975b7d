# rolling
This is a Stet package that works out how much was used from the readings of a counter, such as an odometer, a byte counter or a water meter. Subtracting one reading from another goes wrong once the counter has rolled over, reset or had its meter replaced. This package allows for all three. It gives an exact amount if only one fits the readings, and otherwise the least and the most that can have been used. If nothing can explain the readings, it reports them and never adjusts them.

## Finding what was used
Add the package to your program with `stet add DIR local/rolling`, where DIR is this folder. Then describe your counter, tell it of any replacements, oldest first, and give it readings.

```stet
import local/rolling { Counter, Meter, Rate, Reading, Replacement }

fn hour(n: Int) -> Moment { Moment.epoch() + 1h * n }
fn reading(n: Int, value: Int) -> Reading { Reading { at: hour(n), value } }

fn main() {
  // Three digits, which go up by at most 100 an hour.
  meter = Meter { capacity: 1000, max_rate: Rate { amount: 100, per: 1h }, can_reset: false }
  var kiln = Counter("kiln", meter)
  kiln.replace(Replacement { at: hour(13), closing: 180, opening: 0 })

  morning = kiln.between(reading(0, 100), reading(12, 150))
  Console.print("{morning}")  // 50 to 1050
  for interval in morning.intervals() {
    // counted up (exactly 50)
    // rolled over once (exactly 1050)
    for explanation in interval.explanations { Console.print("{explanation}") }
  }

  settled = morning.narrow("kiln", reading(6, 650))
  Console.print("{settled}, rollover {settled.rollover().name}")  // exactly 1050, rollover certain

  afternoon = kiln.between(reading(12, 150), reading(14, 20))
  oven = Counter("oven", meter).between(reading(0, 990), reading(1, 15))
  Console.print("{settled.join(afternoon).add(oven)}")  // exactly 1125
}
```

A `Meter` shows 0 to `capacity - 1`, and then rolls over to 0. It counts no faster than its `max_rate`. If it `can_reset`, it may also go back to 0 at any time, and what it counted before then is still usage.

A `Replacement` has the old meter's last value as its `closing`, and the new meter's first as its `opening`. Leave either out if you don't know it, and give a `meter` if the limits changed. A known restart is a replacement with `opening: 0`.

`between` takes two readings and `across` takes a list, and both return a `Usage`. They fail with `Unexplained` if the readings are out of range, out of order or too fast, and `problems` lists all such faults. A usage has these calls:
- `exact()` returns the amount if only one fits, and `bounds()` returns the least and the most. Not every amount between those need be possible.
- `intervals()` lists what may have happened from each reading to the next, and `rollover()` says whether a rollover is `:ruled_out`, `:possible` or `:certain`.
- `narrow(name, reading)` takes in an extra reading from within the usage, which may settle what happened.
- `join(later)` joins on a usage of the same counters that starts with the readings that this one ends with.
- `add(other)` adds a usage of other counters, which are told apart by name alone. You can start a sum with `Usage.zero()`, and join or narrow it like any other usage.

Usages that don't go together fail with `Mismatch`, and a total that outgrows an `i128` fails with `TooLarge`. `replace` fails with `BadReplacement`. Every failure prints as a message. demo/main.stet is a longer example, and src/README.md is the place to start if you want to change the package.

### What to watch for
**A reading at the very moment of a replacement is of the new meter.** So give the old meter's last value as the closing, and not as a reading. Otherwise the new meter seems to fall from that value to its next one, which can make a false rollover that's called certain.

**The rate rounds up.** A meter may be about to tick when it's read, so at 1 an hour it can go up by 1 within a second, but not twice in that hour. The limit holds between any two moments, so a join can be narrower than the sum of its parts, or be refused as too fast. It makes no difference whether you write 60 an hour or 1 a minute.

**A replacement outside a usage is evidence too.** It adds nothing, but the meter had to get from its opening to the first reading, and from the last reading to its closing. That can narrow the bounds, or rule a reading out.

**Make a usage again after you change its counter's past.** A usage keeps the replacements that were known when it was made, which are those between its readings and the nearest on each side. `join` refuses two usages that contradict each other about those, as `:different_meters`. A usage that only missed a later replacement still joins, unless it counts straight through it or gives the meter other limits. But two mistakes can't be caught:
- A replacement that you withdrew can look like one that wasn't recorded yet, and then the join keeps it.
- `narrow` can't know of a replacement that was recorded after the usage was made, so it may give a wrong amount as exact.

So when you correct or withdraw a replacement, make each usage that knew of it, or now would, again from its readings. When you record one, do the same for each usage that ends at or after it.

## Keeping a usage up to date
`join` makes a new usage, so it copies one that's stored in a table, a list or a field. `extend` makes the same join in place, and a refusal leaves the usage just as it was.

```stet
import local/rolling { Counter, Meter, Rate, Reading }

fn minute(n: Int, value: Int) -> Reading { Reading { at: Moment.epoch() + 1m * n, value } }

fn main() {
  meter = Meter { capacity: 1000, max_rate: Rate { amount: 100, per: 1h }, can_reset: false }
  gas = Counter("gas", meter)
  var usages = Map.of_pairs([("gas", gas.across([minute(0, 0)]))])

  // The first is delivered twice.
  for (start, end) in [(0, 1), (0, 1), (1, 2)] {
    next = gas.between(minute(start, start), minute(end, end))
    usages["gas"].extend(next) catch refusal { Log.line("skipped: {refusal}") }
  }

  Console.print("{usages["gas"]}")  // exactly 2
}
```

## Making a monthly bill
Meters are seldom read at midnight on the first. `during(start, end)` says what was used between any two moments, and `split` does that from each moment of a list to the next. Nothing is projected, so they fail with `BadPeriod` unless the moments are in order and within `usage.coverage()`, which is the time that all its counters' readings cover.

```stet
import local/rolling { Counter, Meter, Rate, Reading }
import time { Date }

// This is midnight UTC. For local months, get the moments from a time zone.
fn midnight(date: Str) -> Moment { (Date.parse(date) else panic("not a date")).start_of_day() }

fn main() {
  meter = Meter { capacity: 100_000, max_rate: Rate { amount: 2, per: 1h }, can_reset: false }
  usage = Counter("flat", meter).across([
    Reading { at: midnight("2026-12-28"), value: 99_900 },
    Reading { at: midnight("2027-01-27"), value: 200 },
    Reading { at: midnight("2027-03-04"), value: 632 },
  ])

  cents_each = [30, 32]
  for i, month in usage.split(["2027-01-01", "2027-02-01", "2027-03-01"].map(midnight)) {
    // 108 to 540, estimate 320: 9600 cents
    // 48 to 432, estimate 336: 10752 cents
    Console.print("{month}: {month.total.estimate * cents_each[i]} cents")
  }
}
```

Each answer is a `Period`, which has an `Amount` in `total` and one for each counter in `counters`, in the order they were added. An amount's `bounds` are the least and the most that can have been counted then, given all the readings. Its `estimate` is the one number that a bill needs. It assumes that the meter counted the least that fits from each reading to the next, and at as steady a pace as its rate allows. So a rollover that's only possible adds nothing, and nor does the time between a reading and an unknown opening or closing.

**A busy counter that can reset is underbilled.** Each rollover that a reset also fits is estimated as a reset, since that counts less. If the kiln's meter reads 990 and then 40 an hour later, it used exactly 50. If that meter can reset, the hour is "40 to 100, estimate 40".

**A new reading can change the estimate for a month that you've billed.** The estimates for the parts of a period add up to the whole's, though their bounds needn't, but that only holds within one usage. So bill the estimate for all the time so far, less what you've billed before.

## Finding a landlord's share
A building's main meter also counts what goes through its tenants' submeters. `remainder` takes them off, which leaves the stairs and the boiler. Don't bill `period.total` here, since it has the tenants' units twice.

```stet
import local/rolling { Counter, Meter, Rate, Reading }

fn hour(n: Int) -> Moment { Moment.epoch() + 1h * n }
fn reading(n: Int, value: Int) -> Reading { Reading { at: hour(n), value } }

fn main() {
  meter = Meter { capacity: 1000, max_rate: Rate { amount: 100, per: 1h }, can_reset: false }
  submeter = Meter { ..meter, max_rate: Rate { amount: 10, per: 1h } }
  house = Counter("house", meter).between(reading(0, 50), reading(10, 950))
  flat = Counter("flat", submeter).between(reading(0, 200), reading(10, 290))
  shop = Counter("shop", submeter).between(reading(0, 40), reading(10, 90))

  // The estimates are 720 for the house, 72 for the flat and 40 for the shop.
  period = house.add(flat).add(shop).during(hour(0), hour(8))
  landlord = period.remainder("house", ["flat", "shop"])
  Console.print("{landlord}")  // 570 to 700, estimate 608
}
```

A remainder's estimate is the main meter's less the submeters', so the building's bill is shared out in full. Its least is the main meter's least less the submeters' most, or 0 if that's negative, and its most is the main meter's most less the submeters' least. It goes by that period's amounts alone, and never takes a submeter as evidence that the main meter rolled over, so its bounds may be wider than the readings allow.

**The landlord's estimate takes up whatever a tenant's unknown closing hides.** The tenant's old meter is estimated to have counted nothing after its last reading, but the main meter counted it all.

`remainder` fails with `BadRemainder` if a name is missing or given twice, and then in these two cases, which both name the main meter:
- It's `:submeters_exceed` if the submeters' least is more than the main meter's most. A reading may be wrong, or a submeter may not be behind that meter. But honest readings can get this too when little is used, since a submeter may tick before its main meter does.
- Otherwise it's `:estimates_exceed`, with the remainder's bounds, if the submeters' estimate is more than the main meter's. No tenant's estimate gives way. This can come from a rollover that's only possible, from meters that were read at different times, or from rounding when the landlord's share is under one unit for each submeter. Extra readings or a longer period may settle it.

## Speed
A year of readings at one a minute takes about 0.1 s. Joining them one at a time takes 0.3 s, by `join` in a variable or by `extend` anywhere, even if you catch refusals. Splitting that year into hours takes 0.1 s, and into minutes 0.4 s. Totaling 100,000 counters takes 0.1 s, with the sum on either side of `add`, and taking them all off a main meter takes 0.01 s.

`intervals`, `rollover`, `during` and `split` each go through all the readings again, so ask for many periods with one `split`. These take quadratic time:
- Overlapping periods, such as the last 24 hours at every hour, need a `during` each, which is slow for many of them.
- Joining newest first goes through the later usage's readings each time, so 10,000 such joins take 2 s.
- Joining, adding or narrowing copies the usage if your loop still needs the old one, as it does if that's stored or if it catches a failure and goes on. `stet check` warns of this. To join, use `extend`.
- A join that brings news of a replacement from before the usage's start goes through its readings again, even if it's refused, so many such joins are slow.
- `narrow` goes through its meter's readings, so use `across` to take in many of them.
- Readings that are each timed to barely allow a reset are slow. 10,000 of them take 3 s, and so does a period that holds them all.

## What's proved and what's only tested
An amount *fits* if a meter could have counted it, given its limits and all that the usage knows. The following are proved for any number of readings, replacements and counters.
- **Readings** are accepted just when there's at least one, they're in order and something explains them. The usage keeps each as it was given.
- **A replacement** is recorded as given, unless it isn't the latest or has a value out of range. Two meters are kept as equal just if their limits are.
- **The bounds** of a usage or a period include every amount that fits, and each bound is such an amount.
- **The explanations** include whatever really happened. If a rollover is called certain, there was one. If it's ruled out, there was none in any interval without a reset.
- **A sum** keeps every counter and adds their bounds. It's refused just when a counter is on both sides or the total is too large.
- **A join** is accepted just when the usages have the same counters, meet end to end, agree on the meter and the replacements, and can be explained together, unless the total is too large. It counts nothing twice, and keeps every reading and replacement, except a replacement that's no longer the nearest before it. A refused `extend` changes nothing.
- **An extra reading** is accepted just when it's within its counter's readings and can be explained with them. It never widens the bounds of a usage, a period or a remainder, though it can get a remainder refused.
- **Joining and narrowing agree with `across`,** if one `Counter` made the usages and no replacement was recorded in between.
- **A period** is given just when there are two or more moments, they're in order and every counter covers them. `during` and `split` give the same answer.
- **An estimate** for a counter or a total is an amount that fits. Wherever a period is cut, the parts' estimates add up to the whole's.
- **A remainder** is given or refused just as described above, and never panics. Its bounds include what was really left, if each counter's use was within its own bounds and the submeters used no more than the main meter.
- **Remainders' estimates add up** wherever a period is cut, if both parts have one. But a part can be refused though the whole isn't, and then the other part's estimate is more than the whole's.

The proofs have these limits:
- Except for `remainder`, they're about calls that don't panic, and they say whether a call fails but not what it reports.
- They go by what a usage knows, which may be out of date, and by each rate in lowest terms.
- A remainder's bounds and estimate needn't be amounts that the readings allow.
- They take the definitions in src/spec/ as right, such as those of "fits", of the estimate and of agreeing on replacements.

It's checked at run time that no `Bounds` are negative, and that no `Amount` has an estimate outside its bounds.

The rest is only tested:
- A model that tries every history of a tiny meter checks the definitions of "fits" and of the estimate, and that a rate allows the same in lowest terms. It also checks that intervals are in order, that no impossible explanation is listed, and that each verdict on a rollover is the right one (tests/model.tests).
- A model of every counter over nine moments checks that usages agree on the replacements just if one counter could have made both, and neither counts straight through one (tests/joins/every_counter.tests).
- Other tests check that a usage still joins after a replacement outside it is recorded, what refusals and intervals name, how answers and refusals print, and how `==` compares usages.
- That the calls other than `remainder` never panic is tested with meters, times and values of any size (tests/extremes.tests).
