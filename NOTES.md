# Notes

## Open questions
- **Does the fastest rate round up or down?** Up. A counter shows only whole units, and may be just about to tick when it's read, so one that counts 1 an hour can go up by 1 within a second. It can't do so twice in that hour: the limit holds between any two readings of a meter, and not only between neighbors.
- **Can every counter reset?** The user has to say, for each meter. A reset puts it back to zero, and what it counted before then is still usage.
- **Which meter does a reading belong to, at the very moment of a replacement?** The new one.
- **What if two usages were made with different knowledge of a replacement?** A usage knows those in its period, and the nearest on each side. A join keeps what either knew, and fails with `:different_meters` if they record a replacement differently, if one counts straight through a replacement that the other knows of, or if the earlier one lacks such a replacement but has a newer one in its period. Make that usage again from the up-to-date counter. A correction that neither usage knows of goes unnoticed. The alternative is for every usage to carry its counter's whole history.
- **Must usages cover the same period to be added?** No, since two counters are seldom read at the same moment.
- **Do any of the slow cases in README.md have to be fast?** The spec gives no sizes, so they're left. The likeliest is a collector that joins each new reading and carries on after a refusal. It would need a new call, which extends a usage in place and changes nothing if it fails.

## Rules that always hold
1. Usage is never negative.
2. The bounds include every whole amount that the counter's limits allow, and I get an exact amount just when only one fits.
3. A rollover is called certain only when no other explanation fits.
4. Readings that nothing can explain are reported as I gave them, and never adjusted. Readings that something can explain are accepted.
5. Joining and adding never count anything twice, and joining never skips a gap or a replacement that either usage knew of.
6. An extra reading never widens the bounds.
7. A counter's readings get the same bounds, or are refused, whether they're given at once, joined or added by `narrow`.

## Other rules
- Counters are told apart by name alone. Two periods of one counter can be joined but never added, even if they don't overlap. To total such periods, use `checked_add` on their bounds.
- Readings that are out of order are reported and not sorted, and then no other problem is listed.
- A repeated reading is accepted. Two different values at one moment are reported as too fast.
- One reading gives a usage of exactly 0. No readings is a problem.
- A report of too fast counting names the shortest stretch that shows it. The search starts afresh at its end, so one stray reading may appear in two reports.
- A usage keeps what was known when it was made. A replacement that's recorded later doesn't change it.
- Each new meter may be about to tick, so the rate rounds up once for each meter. A reset isn't assumed to clear the hidden fraction.
- Any number of rollovers in one interval is one explanation, and so is any number of resets. Not every amount between the bounds need be possible.
- A capacity is at most 2^120.
