# Notes

## Open questions
There are none.

## Rules that always hold
1. Usage is never negative.
2. The bounds include every whole amount that the counter's limits allow, and I get an exact amount just when only one fits.
3. A rollover is called certain only when no other explanation fits.
4. Readings that nothing can explain are reported as I gave them, and never adjusted. Readings that something can explain are accepted.
5. Joining and adding never count anything twice, and joining never skips a gap or a replacement that either usage knew of, except an opening that a later one before the period supersedes.
6. An extra reading never widens the bounds.
7. A counter's readings get the same bounds, or are refused, whether they're given at once, joined or added by `narrow`.
8. A period's bounds include every amount that fits, each bound is such an amount, and an extra reading never widens them.
9. However I divide a usage's time, nothing is billed twice or lost: the parts' estimates add up to the whole's, which from a counter's first reading to its last is its least amount.
10. An estimate is always within its period's bounds.
11. Whenever I'm given a remainder, its estimate and the submeters' add up to the main meter's, so the building's bill is shared out in full.
12. A join never gives me an amount from two usages that contradict each other about a replacement.
13. A refused join leaves my stored usage as it was, for all its counters.

## Other rules
- The fastest rate rounds up. A counter shows only whole units, and may be just about to tick when it's read, so one that counts 1 an hour can go up by 1 within a second. It can't do so twice in that hour: the limit holds between any two moments of a meter, whether or not it was read then.
- Rates that allow exactly the same, such as 60 an hour and 1 a minute or any two of 0, are the same limit, in a join and when usages are compared. A `Rate` or a `Meter` itself is plain data, so `==` on those goes by their fields.
- The user says of each meter whether it can reset. A reset puts it back to zero, and what it counted before then is still usage.
- A reading at the very moment of a replacement is of the new meter.
- A usage knows the replacements in its period and the nearest on each side, each in full: its time, closing, opening and both meters' limits. An unknown value differs from a known one. Usages that know different things aren't `==`.
- A join keeps what either usage knew. It fails with `:different_meters` if that can't have come from one counter whose replacements were recorded oldest first and never changed, if they give the shared meter different limits, or if one counts straight through a replacement that the other knows of.
- A usage that knows of no replacement up to its start has the counter's first meter. So two such usages have to agree on that meter's limits, even if one goes on to replace it.
- Where two usages that may be joined know of replacements at different times before their period, the later one stands.
- Usages needn't cover the same period to be added, since two counters are seldom read at the same moment.
- A year of readings, one a minute, can be joined onto a stored usage in about a second, even by a caller that catches refusals.
- 50,000 counters can be totaled in about a second at most, whichever side the sum so far is on. A sum has the left side's counters and then the right's, and a refusal names the right's first that's on both.
- The slow cases that README.md lists may stay slow.
- Counters are told apart by name alone. Two periods of one counter can be joined but never added, even if they don't overlap. To total such periods, use `checked_add` on their bounds.
- Readings that are out of order are reported and not sorted, and then no other problem is listed.
- A repeated reading is accepted. Two different values at one moment are reported as too fast.
- One reading gives a usage of exactly 0. No readings is a problem.
- A report of too fast counting names the shortest stretch that shows it. The search starts afresh at its end, so one stray reading may appear in two reports.
- A usage keeps what was known when it was made. A replacement that's recorded later doesn't change it.
- Each new meter may be about to tick, so the rate rounds up once for each meter. A reset isn't assumed to clear the hidden fraction.
- Any number of rollovers in one interval is one explanation, and so is any number of resets. Not every amount between the bounds need be possible.
- A capacity is at most 2^120.

### Periods
- Any usage can be asked what was used from one moment to another, for each counter and in total. Asking leaves it as it was.
- A unit belongs to a period if a reading at its end would have counted it and one at its start wouldn't. So a period of no length has exactly 0. Readings, openings and closings outside the period are evidence too.
- A period's estimate is a counter's estimated running total at its end, less that at its start. From each reading, opening or closing to the next, that total rises by the least amount that fits there, spread evenly over the time and rounded down. Wherever the meter couldn't get from it to the totals at its later readings and closing within its rate, it's raised to the least from which it could.
- A list of moments gives each period from one to the next, the same as if it were asked for alone. Splitting a year of readings, one a minute, into hours or into minutes takes about a second at most.
- Fewer than two moments, or a moment earlier than the one before it, is refused first, and the first such pair is named. A moment may repeat.
- Then moments that reach before a counter's first reading or after its last are refused, even if the period has no length or an opening or a closing is known out there. The refusal names the first such counter in the order they were added, with the times of its first and last readings.
- A usage of no counters has exactly 0 in any period, but covers no moments. Counters that share just one moment cover that moment.
- A period prints as its bounds and, unless those are exact, its estimate, marked as one.

### Remainders
- Any period can be asked for what one of its counters, the main meter, counted beyond a list of others, its submeters. The answer is an amount, and prints as one. Asking leaves the period as it was.
- Its bounds run from the main meter's least less the submeters' most, or from 0 if that's negative, to the main meter's most less the submeters' least. Its estimate is the main meter's less the submeters'.
- It goes by that period's amounts alone. So its bounds include every amount that fits, but unlike a counter's (rules 2 and 8), they may be wider than the readings allow.
- The order of the submeters makes no difference, and counters that aren't named play no part. With no submeters, it's the main meter's amount.
- A name that the period doesn't have, or that was already given, is refused first. The refusal names the first such, looking at the main meter and then along the list, and says which is wrong with it.
- Then it's refused if the submeters' least is more than the main meter's most, and otherwise if their estimate is more than the main meter's. These two refusals name the main meter, and the second gives the remainder's bounds. No estimate gives way, since no tenant's bill should be changed silently.
- Each refusal prints as a message.
