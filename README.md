# rolling
A Stet package for the readings of counters that roll over, reset or get replaced, such as odometers, byte counters and water meters. The difference between two readings is a `Usage`. It's an exact amount where only one is possible and bounds otherwise, and it lists the explanations that fit.

Add it to your program with `stet add DIR local/rolling`, where DIR is this folder.

```stet
import local/rolling { Counter, Meter, Rate, Reading, Replacement }

fn hour(n: Int) -> Moment { Moment.epoch() + 1h * n }
fn reading(n: Int, value: Int) -> Reading { Reading { at: hour(n), value } }

fn main() {
  // Three digits, which go up by at most 100 an hour.
  meter = Meter { capacity: 1000, max_rate: Rate { amount: 100, per: 1h }, can_reset: false }
  var kiln = Counter("kiln", meter)
  kiln.replace(Replacement { at: hour(13), closing: 180, opening: 0 })

  morning = kiln.between(reading(0, 100), reading(12, 150))
  Console.print("{morning}")  // 50 to 1050
  for interval in morning.intervals() {
    // counted up (exactly 50)
    // rolled over once (exactly 1050)
    for explanation in interval.explanations { Console.print("{explanation}") }
  }

  settled = morning.narrow("kiln", reading(6, 650))
  Console.print("{settled}, rollover {settled.rollover().name}")  // exactly 1050, rollover certain

  afternoon = kiln.between(reading(12, 150), reading(14, 20))
  oven = Counter("oven", meter).between(reading(0, 990), reading(1, 15))
  Console.print("{settled.join(afternoon).add(oven)}")  // exactly 1125
}
```

demo/main.stet is a longer program, with resets, a reading that can't be explained, a bill for two meters and a landlord's share.

## Keeping a usage up to date
`join` makes a new usage, so it copies one that's stored in a table, a list or a field. `extend` joins onto it where it is. It has the same answers and refusals, and a refusal leaves the usage just as it was, for all its counters.

```stet
import local/rolling { Counter, Meter, Rate, Reading }

fn minute(n: Int, value: Int) -> Reading { Reading { at: Moment.epoch() + 1m * n, value } }

fn main() {
  meter = Meter { capacity: 1000, max_rate: Rate { amount: 100, per: 1h }, can_reset: false }
  gas = Counter("gas", meter)
  var usages = Map.of_pairs([("gas", gas.across([minute(0, 0)]))])

  // The first is delivered twice.
  for (start, end) in [(0, 1), (0, 1), (1, 2)] {
    next = gas.between(minute(start, start), minute(end, end))
    usages["gas"].extend(next) catch refusal { Log.line("skipped: {refusal}") }
  }

  Console.print("{usages["gas"]}")  // exactly 2
}
```

## A monthly bill
Meters are seldom read at midnight on the first. `during` says what was used between any two moments, and `split` does that for a list of them.

```stet
import local/rolling { Counter, Meter, Rate, Reading }
import time { Date }

// This is midnight UTC. For local months, get the moments from a time zone.
fn midnight(date: Str) -> Moment { (Date.parse(date) else panic("not a date")).start_of_day() }

fn main() {
  meter = Meter { capacity: 100_000, max_rate: Rate { amount: 2, per: 1h }, can_reset: false }
  usage = Counter("flat", meter).across([
    Reading { at: midnight("2026-12-28"), value: 99_900 },
    Reading { at: midnight("2027-01-27"), value: 200 },
    Reading { at: midnight("2027-03-04"), value: 632 },
  ])

  cents_each = [30, 32]
  for i, month in usage.split(["2027-01-01", "2027-02-01", "2027-03-01"].map(midnight)) {
    // 108 to 540, estimate 320: 9600 cents
    // 48 to 432, estimate 336: 10752 cents
    Console.print("{month}: {month.total.estimate * cents_each[i]} cents")
  }
}
```

**The bounds** are the least and the most that can have been counted in the period, given all that the usage knows, inside the period or outside it. A unit belongs to the period if a reading at its end would have counted it, and one at its start wouldn't.

**The estimate assumes** two things about the time from each reading, opening or closing to the next:
- The meter counted the least that fits. So a rollover or a reset that's only possible adds nothing, and nor does the time between a reading and an unknown opening or closing.
- It counted at a steady pace, rounded down to whole units. Where that would leave more than the rate allows before a later reading or closing, units are moved earlier, by just enough.

That makes a running total, and an estimate is the total at the period's end less that at its start. So the estimates for the parts of a period add up to the one for the whole, though their bounds needn't. This holds within one usage. A new reading can change the estimate for a month that you've already billed, so to correct for that, bill the estimate for all the time so far, less what you've billed before.

## A landlord's share
A building's main meter also counts what goes through its tenants' submeters. `remainder` takes them off, which leaves the stairs and the boiler.

```stet
import local/rolling { Counter, Meter, Rate, Reading }

fn hour(n: Int) -> Moment { Moment.epoch() + 1h * n }
fn reading(n: Int, value: Int) -> Reading { Reading { at: hour(n), value } }

fn main() {
  meter = Meter { capacity: 1000, max_rate: Rate { amount: 100, per: 1h }, can_reset: false }
  submeter = Meter { ..meter, max_rate: Rate { amount: 10, per: 1h } }
  house = Counter("house", meter).between(reading(0, 50), reading(10, 950))
  flat = Counter("flat", submeter).between(reading(0, 200), reading(10, 290))
  shop = Counter("shop", submeter).between(reading(0, 40), reading(10, 90))

  // The estimates are 720 for the house, 72 for the flat and 40 for the shop.
  period = house.add(flat).add(shop).during(hour(0), hour(8))
  landlord = period.remainder("house", ["flat", "shop"])
  Console.print("{landlord}")  // 570 to 700, estimate 608
}
```

Its bounds run from the main meter's least less the submeters' most, to the main meter's most less the submeters' least. Its estimate is the main meter's less the submeters', so the building's bill is shared out in full. Don't bill `period.total` here, since it has the tenants' units twice.

**It goes by that period's amounts alone.** It doesn't look at the readings again or at other periods, and a submeter is never taken as evidence that its main meter rolled over. So its bounds may be wider than the readings allow.

**It's never negative.** A least that would be below 0 is 0, and two cases are refused:
- `:submeters_exceed(main)`: the submeters' least is more than the main meter's most. A reading may be wrong, or one of them may not be behind that meter. But it can also happen when little is used, since a submeter may tick before its main meter does.
- `:estimates_exceed(main, bounds)`: the submeters may fit, and would leave an amount within those bounds, but their estimate is more than the main meter's. No share of 0 or more would add up. This can come from a rollover that's only possible, from meters that were read at different times, or from rounding, where the landlord's share of the period is less than one unit for each submeter. Extra readings or a longer period may settle it.

## Calls
| Call | What it does |
|-|-|
| `Counter(name, meter)` | Describes a counter. A meter shows 0 to `capacity - 1`, and a capacity of `1 << 64` is fine. If it `can_reset`, it may go back to 0 at any time. |
| `counter.replace(replacement)` | Records a replacement, oldest first. Leave out `closing` or `opening` if it isn't known, and give `meter` if the limits changed. A known restart is a replacement with `opening: 0`. |
| `counter.between(earlier, later)`, `counter.across(readings)` | The usage from the first reading to the last. |
| `counter.problems(readings)` | Lists what can't be explained, without stopping at the first. |
| `usage.exact()`, `usage.bounds()` | The amount if only one fits, and the least and most that do. Amounts are `i128`. |
| `usage.intervals()` | The explanations from each reading to the next: `:counted_up`, `:rolled_over(most_times)`, `:reset` or `:replaced`, each with its own bounds. |
| `usage.rollover()`, `interval.rollover()` | `:ruled_out`, `:possible` or `:certain`. |
| `usage.join(later)` | Joins usages of the same counters, if `later` starts with the readings that `usage` ends with. |
| `usage.extend(later)` | The same join, made in place. A refusal changes nothing. |
| `usage.add(other)`, `Usage.zero()` | Adds usages of different counters. Sums can be joined and narrowed too. |
| `usage.narrow(name, reading)` | Takes in an extra reading from within the period. |
| `usage.coverage()` | The `Span` from the first to the last moment that all its counters cover. It's none if there are no counters, or they share no moment. |
| `usage.during(start, end)` | The `Period` from one moment to another. Nothing is projected, so every counter's readings have to cover it. |
| `usage.split(moments)` | The `Period` from each moment to the next. |
| `period.total`, `period.counters` | An `Amount` for all the counters, and a Map with one for each, in the order they were added. An amount has `bounds`, `exact()` and `estimate`. |
| `period.remainder(main, submeters)` | The `Amount` that the counter named `main` counted beyond those named in the list. |

A call fails with `Unexplained` for readings that are out of range, out of order or too fast, and with `Mismatch` for usages that don't go together. `replace` fails with `BadReplacement`, and a total that outgrows an `i128` with `TooLarge`. `during` and `split` fail with `BadPeriod`, which is `:too_few_moments`, `:out_of_order(first, second)` or `:not_covered(counter, span)`. `remainder` fails with `BadRemainder`. That's `:missing(name)` or `:given_twice(name)` for the first bad name, starting with the main meter, or else one of the two refusals above. Each prints as a message.

**The rate rounds up.** A meter may be about to tick when it's read, so at 1 an hour it can go up by 1 within a second, but not twice in that hour. The limit holds between any two readings of a meter. So a join can be narrower than the sum of its parts, or be reported as too fast. It makes no difference how a rate is written, so a usage at 60 an hour joins one at 1 a minute.

**A replacement outside the period is evidence too.** It adds nothing to a usage, but the meter had to get from its opening to the first reading, and from the last reading to its closing. That can narrow the bounds, or rule a reading out.

**Make a usage again after you change its counter's past.** A usage keeps what was known when it was made: the replacements in its period and the nearest on each side, each with its time, closing, opening and both meters' limits. `join` refuses two usages as `:different_meters` if that can't have come from one counter whose replacements were recorded oldest first and never changed. So it notices a correction that they differ on, including an unknown value that was filled in. A usage that was only made before a replacement was recorded still joins, unless it counts straight through that replacement or gives the shared meter other limits. There are two limits:
- **A withdrawn replacement can look like one that wasn't recorded yet.** If the old usage has it, and the new one knows of none after it, the join keeps it.
- **`narrow` can't know of a replacement that was recorded after the usage was made.** It takes the extra reading to be of the old meter, and may give a wrong amount as exact.

So when you correct or withdraw a replacement, make each usage again that knew of it or now would, from its readings and the up-to-date counter. When you record one, do the same for each usage that ends at or after it.

**Speed.** A year of readings at one a minute takes about 0.1 s, or 0.3 s if they're joined one at a time, by `join` in a variable or by `extend` anywhere. Totaling 100,000 counters takes 0.1 s, with the sum so far on either side of `add`. Splitting the year into hours takes 0.1 s, and into minutes 0.4 s. `intervals`, `usage.rollover()`, `during` and `split` go through all the readings again, so ask for many periods with one `split`. `remainder` only looks at the counters that it's given, and takes about 0.01 s for 100,000. These take quadratic time:
- Joining newest first, since `join` goes through the later usage's readings. 10,000 such joins take 2 s.
- Joining, adding or narrowing in a loop that still needs the old usage, as it does if that's stored or if it catches a failure and goes on. Each call copies the usage, which `stet check` warns of. To join, use `extend`.
- Many joins that each bring news of a replacement from before the usage's start, even if they're refused, since each goes through its readings again.
- Narrowing one meter many times, since `narrow` goes through that meter's readings. Use `across`.
- Readings that are each timed to barely allow a reset. 10,000 of them take 3 s, and so does a period that holds them all.

## What's proved
An amount *fits* if a meter could have counted it, given its limits and the readings, openings and closings that the usage knows. For any number of readings, replacements and counters, it's proved that:
- **Readings.** `between` and `across` accept readings just when there's at least one, they're in order, and something explains them for each meter that was in service. `problems` is empty in just those cases. The usage keeps each reading as given, with the meter that it's of.
- **Replacements.** `replace` records just what it's given, with the rate in lowest terms. It refuses only a replacement that isn't the latest or has a value out of range, and then changes nothing. A usage from `between` or `across` knows the replacements in its period and the nearest on each side, in full.
- **Rates.** A counter keeps two meters as equal just if their capacities, their rates as fractions, and whether they can reset are the same (src/meter.stet).
- **Bounds.** However a usage was made, its bounds include every amount that fits, and each bound is such an amount. So `exact` gives an amount just when only one fits.
- **Explanations.** A usage has an interval between each two neighboring readings or replacements, and whatever really happened there is among its explanations. If a rollover is called certain, there's one in everything that could have happened. If it's ruled out, there was none in any interval without a reset.
- **Adding.** `add` keeps every counter of both usages, the left side's and then the right's, and sums their bounds. It fails just when a counter is on both sides or the total is too large.
- **Joining.** `join` and `extend` accept just the usages that have the same counters, meet end to end, give the shared meter the same limits, agree on the replacements, and can be explained together, unless the total is too large. They keep every reading of both, and the shared ones once. They also keep each replacement that either knew of, in full, except one that's no longer the nearest before the period, and add none.
- **Agreeing on the replacements.** Usages that are joined never tell of one moment's replacement in two ways. Neither lacks one that the other knows of, if it's in its period, or if it knows of a later one, unless the one that it lacks is older than its nearest before its period. If both know the counter's first meter, they agree on its limits (src/knowledge.stet).
- **A refused `extend`** leaves the usage just as it was.
- **Narrowing.** `narrow` accepts a reading just when it's within its counter's period and can be explained with the others. It keeps them all, leaves other counters alone, and never widens the bounds.
- **Joining and narrowing agree with `across`.** For usages made by the same `Counter`, with no replacement recorded in between, joining end to end and narrowing within the period accept just what `across` would of all the readings, and give the same bounds (src/laws.stet).
- **Periods.** `during` and `split` answer just when there are two or more moments, they're in order, and every counter covers them. If there's a counter, `coverage` gives just the moments that they all cover. Each period has every counter in order, and their sum. For each counter and in total, its bounds include every amount that fits, and each bound is such an amount. Both calls give the same answer, and an extra reading never widens its bounds.
- **Estimates.** A counter's estimate, or a period's total estimate, is an amount that fits, so it's within its bounds. It's the rise in the running total of src/estimate.stet. Wherever a period is cut, the two parts' estimates add up to the whole's, which from a counter's first reading to its last is its least amount (src/period_laws.stet).
- **Remainders.** `remainder` answers just when the period has every name, none is given twice, and the submeters' estimate is no more than the main meter's. Its bounds and estimate are then as described above, so its estimate and the submeters' add up to the main meter's. Otherwise it gives the refusal described above. The order of the submeters doesn't change a remainder, and with none it's the main meter's amount. It never panics.
- **A remainder's bounds.** Whatever the counters used within their bounds, if the submeters used no more than the main meter, the difference is within the remainder's bounds, and `:submeters_exceed` isn't reported (src/remainder_laws.stet). An extra reading never widens those bounds, though it can lead to a refusal.
- **Remainders add up, unless a part is refused.** Wherever a period is cut, if both parts have a remainder then so does the whole, and their estimates add up to its estimate (src/period_laws.stet). A part can be refused though the whole isn't, and then the other part's estimate is more than the whole's.

**Where the proofs stop:**
- Except for `remainder`, they're about calls that don't panic, and they say whether a call fails but not what it reports.
- They go by what a usage knows, which may be out of date, as described above.
- They go by each rate in lowest terms. That this allows just what the given rate does is tested against the model below.
- A remainder's bounds and estimate needn't be amounts that the readings allow.
- They take the definitions of "fits" as right (src/history.stet, record.stet, passage.stet and billing.stet). The tests check those against a model that tries every history of a tiny meter (tests/model.tests).

**Checked at run time:** no `Bounds` are ever negative, and no `Amount` has an estimate outside its bounds.

**Only tested:**
- Against that model: that no impossible explanation is listed, that intervals are in order, that no reset hides a rollover that was ruled out, and that a rollover is only called possible if neither other verdict applies.
- Against that model too: that src/estimate.stet's running total is raised by just enough, as described above.
- What a report names and says (tests/reports.tests), which `BadPeriod` is reported and how a period prints (tests/periods.tests), how a `BadRemainder` prints (tests/remainders.tests), which counter an interval names, and that a replacement is listed as an interval from its closing to its opening.
- That usages agree on the replacements just if one counter could have made both and neither counts straight through one, against every counter over nine moments (tests/contradictions.tests).
- That `extend` reports the same refusal as `join`, which repeated counter `add` names, and that `==` on usages ignores the order of their counters (tests/extending.tests and adding.tests).
- That usages made before and after a replacement was recorded still join, if it keeps the meter's limits and is outside the older usage's period (tests/knowledge.tests).
- That the calls other than `remainder` never panic, with meters, times and values of any size (tests/extremes.tests).
