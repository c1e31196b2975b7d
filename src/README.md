# The way through src/
A `Counter` (counter.stet) has an `Installation` for each meter that it has had. `across` hands each of those its share of the readings, and builds a usage from what they return.

## What a usage holds
Each of these types is in the file of its name, and holds the one below it.

| Type | What it is |
|-|-|
| `Usage` | A track for each counter, their total, and the `Places` that find a track by name. Its calls for adding, joining, narrowing and periods are in usage/. |
| `Track` | One counter from one reading to another, with a stint for each meter that it had in that time. |
| `Stint` | One meter's marks in that time. A `Mark` is a reading, an opening or a closing. The first and last stints also have the nearest replacement outside that time, as a `Change`. |
| `Standing` | All that a meter's marks so far say about its next ones, so that a join needn't go through them again. |
| `Tally` | One way through the marks: the units that were counted, and the fraction of a unit that the meter may be hiding. A standing has the slowest, and those that could still end up highest. |

A `Step` is two neighboring marks, and knows what could have happened between them. `Standing.walk` goes through the steps. Where one is too fast, a `Stretch` looks back for the readings to report.

A join has two halves, so that a refusal changes nothing. `Usage.extend` first calls `plan_join` on every track, which checks the join and works it out, and only then calls `make_join`, which can't fail. A track does the same with the stint at the seam. agreement.stet decides whether two tracks agree on their replacements.

## What a period is worked out from
`during` and `split` build these from a usage, and then drop them. `intervals` uses timelines too.

| Type | What it is |
|-|-|
| `Ledger` | A track, with a timeline for each stint. |
| `Timeline` | A stint's marks, with the largest and the smallest fraction that the meter can be hiding at each. |
| `Leg` | One step of a timeline, with the fractions at its ends. It knows what can have been counted in any part of that step. |

`Period` adds up the ledgers' amounts, and remainder.stet takes submeters off a main meter.

## What's never compiled
- spec/ defines the terms that the claims use. Start with history.stet, which says what a meter can really do. These definitions judge the code, so keep them independent of it, however alike they look.
- laws/ has the claims that compare several calls, such as that joining agrees with `across`.
- proofs/ and spec/proofs/ have the lemmas, each in a part of the module that it serves.

Terms that only describe one module's own state are at the end of its file.

## Tests
tests/ has a file for each subject, and those on joins are in tests/joins/. They use only the public calls, and share tests/helpers.tests. test/scale.stet times the largest inputs.
