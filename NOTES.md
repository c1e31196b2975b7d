# Notes

## Rules that always hold
1. Usage is never negative.
2. The bounds of a usage or a period include every whole amount that the counter's limits allow, and each bound is such an amount. So I get an exact amount just when only one fits.
3. A rollover is called certain only when no other explanation fits.
4. Readings that nothing can explain are reported as I gave them, and never adjusted. Readings that something can explain are accepted.
5. An extra reading never widens the bounds of a usage or a period.
6. A counter's readings get the same bounds, or are refused, whether they're given at once, joined or added by `narrow`.
7. Joining and adding never count anything twice. A join never gives me an amount from two usages that contradict each other about a replacement. It never skips a gap, or a replacement that either usage knew of, except one that a later one before the period supersedes.
8. A refused join leaves my stored usage as it was, for all its counters.
9. An estimate is always within its period's bounds. However I divide a usage's time, nothing is billed twice or lost: the parts' estimates add up to the whole's, which from a counter's first reading to its last is its least amount.
10. Whenever I'm given a remainder, its estimate and the submeters' add up to the main meter's, so the building's bill is shared out in full.

## Other rules
These are the ones that neither SPEC.md nor README.md gives.

### Readings
- A capacity is at most 2^120.
- Each new meter may be about to tick, so the rate rounds up once for each meter. A reset isn't assumed to clear the hidden fraction.
- One reading gives a usage of exactly 0, and no readings is a problem. A repeated reading is accepted, and two different values at one moment are reported as too fast.
- Readings that are out of order are reported and not sorted, and then no other problem is listed.
- A report of too fast counting names the shortest stretch that shows it. The search starts afresh at its end, so one stray reading may appear in two reports.
- Any number of rollovers in one interval is one explanation, and so is any number of resets.

### Joins and sums
- A usage knows each of its replacements by its time, closing, opening and both meters' limits, and an unknown value differs from a known one. If it knows of none up to its start, it has the counter's first meter. A join keeps what either usage knew, though of those before the period only the latest stands. It fails with `:different_meters` if the two give the shared meter different limits, if one counts straight through a replacement that the other knows of, or if what they know can't have come from one counter whose replacements were recorded oldest first and never changed.
- Usages that know different things aren't `==`. The order of their counters makes no difference to that, and nor does how a rate is written, so any two rates of 0 are the same. `==` on a `Rate` or a `Meter` itself goes by its fields.
- Usages needn't cover the same period to be added. A sum has the left side's counters and then the right's, and a refusal names the right's first that's on both.
- Two periods of one counter can be joined but never added, even if they don't overlap. To total such periods, use `checked_add` on their bounds.

### Periods
- A unit belongs to a period if a reading at its end would have counted it and one at its start wouldn't. So a period of no length has exactly 0.
- A period's estimate is a counter's estimated running total at its end, less that at its start. From each reading, opening or closing to the next, that total rises by the least amount that fits there, spread evenly over the time and rounded down. Wherever the meter couldn't get from it to the totals at its later readings and closing within its rate, it's raised to the least from which it could.
- Fewer than two moments, or a moment earlier than the one before it, is refused first, and the first such pair is named. A moment may repeat.
- Then moments that reach before a counter's first reading or after its last are refused, even if the period has no length or an opening or a closing is known out there. The refusal names the first such counter in the order they were added, with the times of its first and last readings.
- A usage of no counters has exactly 0 in any period, but covers no moments. Counters that share just one moment cover that moment.
- A period or an amount prints as its bounds and, unless those are exact, its estimate, marked as one.

### Remainders
- The order of the submeters makes no difference, and counters that aren't named play no part. With no submeters, a remainder is the main meter's amount.
- A name that the period doesn't have, or that was already given, is refused before anything else. The refusal names the first such, looking at the main meter and then along the list.
