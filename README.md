# rolling
A Stet package for the readings of counters that roll over, reset or get replaced, such as odometers, byte counters and water meters. The difference between two readings is a `Usage`. It's an exact amount where only one is possible and bounds otherwise, and it lists the explanations that fit.

Add it to your program with `stet add DIR local/rolling`, where DIR is this folder.

```stet
import local/rolling { Counter, Meter, Rate, Reading, Replacement }

fn hour(n: Int) -> Moment { Moment.epoch() + 1h * n }
fn reading(n: Int, value: Int) -> Reading { Reading { at: hour(n), value } }

fn main() {
  // Three digits, which go up by at most 100 an hour.
  meter = Meter { capacity: 1000, max_rate: Rate { amount: 100, per: 1h }, can_reset: false }
  var kiln = Counter("kiln", meter)
  kiln.replace(Replacement { at: hour(13), closing: 180, opening: 0 })

  morning = kiln.between(reading(0, 100), reading(12, 150))
  Console.print("{morning}")  // 50 to 1050
  for interval in morning.intervals() {
    // counted up (exactly 50)
    // rolled over once (exactly 1050)
    for explanation in interval.explanations { Console.print("{explanation}") }
  }

  settled = morning.narrow("kiln", reading(6, 650))
  Console.print("{settled}, rollover {settled.rollover().name}")  // exactly 1050, rollover certain

  afternoon = kiln.between(reading(12, 150), reading(14, 20))
  oven = Counter("oven", meter).between(reading(0, 990), reading(1, 15))
  Console.print("{settled.join(afternoon).add(oven)}")  // exactly 1125
}
```

demo/main.stet is a longer program, with resets and a reading that can't be explained.

## Calls
| Call | What it does |
|-|-|
| `Counter(name, meter)` | Describes a counter. A meter shows 0 to `capacity - 1`, and a capacity of `1 << 64` is fine. If it `can_reset`, it may go back to 0 at any time. |
| `counter.replace(replacement)` | Records a replacement, oldest first. Leave out `closing` or `opening` if it isn't known, and give `meter` if the limits changed. A known restart is a replacement with `opening: 0`. |
| `counter.between(earlier, later)`, `counter.across(readings)` | The usage from the first reading to the last. |
| `counter.problems(readings)` | Lists what can't be explained, without stopping at the first. |
| `usage.exact()`, `usage.bounds()` | The amount if only one fits, and the least and most that do. Amounts are `i128`. |
| `usage.intervals()` | The explanations from each reading to the next: `:counted_up`, `:rolled_over(most_times)`, `:reset` or `:replaced`, each with its own bounds. |
| `usage.rollover()`, `interval.rollover()` | `:ruled_out`, `:possible` or `:certain`. |
| `usage.join(later)` | Joins usages of the same counters, if `later` starts with the readings that `usage` ends with. |
| `usage.add(other)`, `Usage.zero()` | Adds usages of different counters. Sums can be joined and narrowed too. |
| `usage.narrow(name, reading)` | Takes in an extra reading from within the period. |

A call fails with `Unexplained` for readings that are out of range, out of order or too fast, and with `Mismatch` for usages that don't go together. `replace` fails with `BadReplacement`, and a total that outgrows an `i128` with `TooLarge`. Each prints as a message.

**The rate rounds up.** A meter may be about to tick when it's read, so at 1 an hour it can go up by 1 within a second, but not twice in that hour. The limit holds between any two readings of a meter. So a join can be narrower than the sum of its parts, or be reported as too fast.

**Speed.** A year of readings at one a minute takes about 0.1 s, or 0.25 s if they're joined one at a time. `narrow`, `intervals` and `usage.rollover()` go through the readings again, and a usage is copied if you still need it after `join` or `add`. The worst case is quadratic: 10,000 readings that are each timed to barely allow a reset take 3 s.

## What's proved
src/history.stet defines what a meter can do. For any number of readings of **one meter**, it's proved that:
- The bounds include every amount that the meter's limits allow, and each bound is an amount that it really could have counted. So the amount is exact just when only one fits.
- Readings that are in range and in order are refused just when nothing explains them, and are otherwise kept as given.
- Whatever really happened in an interval is among its explanations.
- If an interval's rollover is called certain, the meter rolled over in everything that could have happened.

It's also proved that `add` sums the bounds, and fails just when a counter is on both sides or the total doesn't fit, and that `join` never accepts usages that don't meet end to end in every counter.

**Checked at run time:** no bounds are ever negative.

**Only tested:** checking the order and range of readings, dividing them among replaced meters and totaling those, what `join` and `narrow` return (including that an extra reading never widens the bounds), that no impossible explanation is listed, what a report says, and that no call panics. Most of this is compared with a model that tries every history of a tiny meter (tests/model.tests).
