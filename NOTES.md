# Notes

## Open questions
- **Does the fastest rate round up or down?** Up. A counter shows only whole units, and may be just about to tick when it's read, so one that counts 1 an hour can go up by 1 within a second. It can't do so twice in that hour: the limit holds between any two readings of a meter, and not only between neighbors.
- **Can every counter reset?** The user has to say, for each meter. A reset puts it back to zero, and what it counted before then is still usage.
- **Which meter does a reading belong to, at the very moment of a replacement?** The new one.
- **Must usages cover the same period to be added?** No, since two counters are seldom read at the same moment.

## Rules that always hold
1. Usage is never negative.
2. The bounds include every whole amount that the counter's limits allow, and I get an exact amount just when only one fits.
3. A rollover is called certain only when no other explanation fits.
4. Readings that nothing can explain are reported as I gave them, and never adjusted. Readings that something can explain are accepted.
5. Joining and adding never count anything twice, and joining never skips a gap.
6. An extra reading never widens the bounds.
