// A meter's estimated running total, in terms that the claims use. None of this is compiled.

part proofs/estimate

import ../meter { Meter }
import ../step { Mark }
import ../proofs/lists { keeps_rising }
import ./history { Event, explains, used }
import ./passage { Course, least_amount, parts }

pub spec fn estimate_of(course: Course) -> Int {
  (meter, marks, steps) = (course.meter, course.marks, course.marks.size - 1)
  running_total(meter, marks, steps, course.period.end)
    - running_total(meter, marks, steps, course.period.start)
}

// What the first `steps` steps have added to the total by this moment.
pub spec fn running_total(meter: Meter, marks: [Mark], steps: Int, at: Moment) -> Int {
  if steps <= 0 or steps >= marks.size { return 0 }
  running_total(meter, marks, steps - 1, at)
    + rise(meter, marks[steps - 1], marks[steps], head_start(meter, marks, steps), at)
}

// A step's least amount is spread evenly, unless the meter then couldn't finish it in time with the
// fraction that it needs.
pub spec fn rise(meter: Meter, from: Mark, to: Mark, needed: Int, at: Moment) -> Int {
  (amount, unit) = (least_amount(meter, from, to), meter.max_rate.per.micros())
  if at >= to.at { return amount }
  if at < from.at { return 0 }

  even = amount * (at.micros() - from.at.micros()) / (to.at.micros() - from.at.micros())
  max(even, amount - (unit - 1 - needed + parts(meter.max_rate, at, to.at)).floor_div(unit))
}

// The fraction that the meter needs at a mark, to get to all the later ones in time.
pub spec fn head_start(meter: Meter, marks: [Mark], i: Int) -> Int {
  decreases marks.size - i

  claim result >= 0

  if i < 0 or i >= marks.size - 1 { return 0 }
  max(head_start(meter, marks, i + 1) - spare_parts(meter, marks[i], marks[i + 1]), 0)
}

// The parts of a unit that the rate allows in a step, beyond its least amount.
pub spec fn spare_parts(meter: Meter, from: Mark, to: Mark) -> Int {
  rate = meter.max_rate
  parts(rate, from.at, to.at) - least_amount(meter, from, to) * rate.per.micros()
}
