# Reviews

## 2027-01-08, at c93e1f9
I found two bugs, neither of them in `remainder`. In the cases below, a meter has a capacity of 1,000, counts at most 100 an hour and can't reset, unless the case says otherwise.

### What I tried
- README.md's three examples, from a program that adds the package, and the demo.
- 30,000 simulated buildings whose true use was known, with rollovers, resets, replacements, unknown openings and closings, repeated readings and odd names. Bounds, explanations, verdicts, periods and remainders all agreed with the truth. `join` and `narrow` agreed with `across`, and `split` with `during`.
- The largest capacities, rates, times and totals, and a `Period` built by hand. Nothing panicked.
- The time taken by a year of readings in 14 shapes, including nearly all ties, by 200 flats billed hourly for a year, and by sums built from each side.
- Corrected replacements, and the other gaps that README.md and NOTES.md name.

### Bugs
**1. A join misses a corrected replacement, and gives a wrong exact amount.**
- Input: "gas" is replaced at hour 2, with closing 150 and opening 0. Take its usage from 100 at hour 0 to 10 at hour 3. The closing was mistyped, so describe the counter again with closing 250, and take its usage from 10 at hour 3 to 60 at hour 5. Join the two.
- Right answer: `:different_meters`. NOTES.md says that a usage knows the nearest replacement on each side, and that a join fails if the two "record a replacement differently". Its exception is only for a correction that neither usage knows of.
- What it did: it gave "exactly 110", where the corrected counter gives exactly 210 across those readings.
- The mirror case joins too: the usages meet before the replacement, and one has opening 5 and the other 0.

**2. Adding a sum to a counter's usage, in a loop, takes minutes.**
- Input: 50,000 counters, each reading 0 at hour 0 and 10 at hour 1, totaled by `sum = one.add(sum)`.
- Right answer: the total within seconds. `sum = sum.add(one)` takes 0.04 s, and README.md's list of slow cases doesn't have this one. `stet check` gives no warning.
- What it did: it gave the right total after 7 minutes. It took 9 s for 10,000 counters, and 37 s for 20,000.

### For the owner to decide
1. **Ordinary buildings get `:estimates_exceed`** (NOTES.md, question 2). Take water meters of capacity 100,000 and at most 3 an hour, all read 30 days apart. The house uses 210, and 20 flats use 5 to 14 each, twice over. The landlord's share is exactly 20, but split into days, 11 of the 30 are refused. The other 19 add up to 55, so a caller who skips the refused days overbills the landlord.
2. **A remainder can be refused though it's exact.** The house reads 0 and 10 at hours 0 and 2, and the flat 0, 0 and 10 at hours 0, 1 and 2. The second hour fails with "the remainder is exactly 0, but its estimate would be negative". The first has an estimate of 5, though the two hours together have exactly 0.
3. **Honest readings can get `:submeters_exceed`.** A submeter may tick just before its main meter does. The house reads 0, 0 and 5 at hours 0, 1 and 2, and the flat 0, 1 and 1. The first hour is refused.
4. **A longer period hides submeters that counted too much.** The house reads 0, 0 and 100 at hours 0, 5 and 10, and the flat 0, 50 and 50. Hours 0 to 5 are refused, but hours 0 to 10 give exactly 50. The ticket asks for this, since it goes by one period's amounts.
5. **The landlord pays for a tenant's unknown closing.** From hour 0 to 9, the house reads 0 and 100. The flat reads 0 and 10, counts at most 10 an hour, and is replaced at hour 8 with opening 0 and no closing. The remainder is "10 to 90, estimate 90". The ticket's case 5 does the same.
6. **A join keeps a replacement that was withdrawn.** Take bug 1's first counter from 100 at hour 0 to 100 at hour 3. Join that to a usage from there to 200 at hour 5, made by a counter with no replacement. It gives exactly 250, where that counter gives exactly 100.
7. **Narrowing a sum is slow in a loop that catches failures.** One reading for each of 10,000 counters takes 13 s. `stet check` warns of it, but README.md lists it only for joining and adding.

## 2027-01-08, at 1a2db2e
I found one more bug, again in `join`. The code hasn't changed since the review above, so its two bugs stand. Meters are as they are there, unless a case says otherwise.

### What I tried
- Whether answers are tight as well as true. I wrote a brute-force model of NOTES.md's rules that has no hidden fraction, and ran 99,000 small logs through both, with replacements that change the limits, readings at the moment of a replacement, and times before 1970. Bounds, explanations, verdicts, periods, estimates, `problems` and `narrow`'s messages were all the same.
- For 88,000 of those, three usages made as the replacements were being recorded, and joined in both groupings. Both equaled `across`.
- A replacement whose time is corrected, and narrowing a usage that's out of date.
- A stored usage after a failed `join`, `add` or `narrow`, a usage joined or added to itself, and one shared by 16 tasks. Nothing was lost or changed.
- The tests as JavaScript and as Wasm. All 117 pass on each.
- The time taken by a long-running caller: one that joins sums, records replacements as it goes, mixes in out-of-date usages, or keeps its usage in a field, a List or a Map.

### Bugs
**1. A join counts a replacement twice if its time was corrected, and gives a wrong exact amount.**
- Input: "gas" is replaced once, with closing 100 and opening 0, and that's mistakenly recorded at hour 2. Take its usage from 0 at hour 0 to 80 at hour 3. Describe the counter again with the replacement at hour 4, and take its usage from 80 at hour 3 to 10 at hour 5. Join the two.
- Right answer: `:different_meters`. NOTES.md says that a join fails if the usages "record a replacement differently", and its rule 5 that a join never counts anything twice. These can't be two replacements, since they're recorded oldest first, and the later usage has none before hour 4.
- What it did: it gave "exactly 210", and listed the same replacement at hours 2 and 4. The corrected counter gives exactly 110 across those readings.
- This isn't the earlier review's bug 1, or the gap that README.md describes. Those are about a replacement outside a usage's period, and here each usage has all of it inside its own.

### For the owner to decide
1. **A usage that's kept in a field, a List or a Map is copied at every join.** A year of readings at one a minute, each added by `@usage = @usage.join(next)`, took 4 minutes, against 0.12 s in a local variable. `stet check` warns, and it's a form of a listed slow case. But this caller catches no failure, and the warning's advice is to edit in place, for which the package has no call. `replace(edit @usage, Usage.zero()).join(next)` takes 0.13 s, but a refusal would then lose the usage.
2. **The old meter's last reading, stamped with the time of its replacement, makes a certain rollover.** It's replaced at hour 24 with closing 700 and no opening, and the readings are 600, 700 and 20 at hours 20, 24 and 28. That's exactly 420, rollover certain, since the 700 is taken as the new meter's. A microsecond earlier, it's 100 to 500, rollover possible. NOTES.md has this rule, but README.md doesn't, and logs that only have dates would meet it.
3. **A counter that can reset is underbilled at every rollover.** A 32-bit port counts at most 12,500,000 a second, really counts 10,000,000, never resets, and is read every 5 minutes. For 30 days its estimate is 16.9 TB, 35% under the true 25.9 TB, since each rollover is billed as a reset. The bounds hold, and the estimate follows NOTES.md.
4. **`narrow` can make an out-of-date usage exactly wrong.** From 100 at hour 0 to 150 at hour 12 is 50 to 1,050. Then record a replacement at hour 9 with closing 300 and opening 0, and narrow that usage by 20 at hour 10. It's exactly 1,050, rollover certain, where `across` gives exactly 350. README.md warns of out-of-date amounts only for `join`.
5. **Overlapping periods are slow.** One `split` can't give them, and `during` goes through all the readings each time. The last 24 hours, at each hour of a year of readings at one a minute, took 74 s.
