part of estimate

internal spec fn hidden_at(history: [Event], i: Int) -> Int {
  require 0 <= i <= history.size

  if i > 0 {
    history[i - 1].end_fraction
  } else if history.size > 0 {
    history[0].start_fraction
  } else {
    0
  }
}

internal proof fn spends_slack(event: Event, meter: Meter, from: Mark, to: Mark) {
  require event.fits(meter, from, to)

  claim event.end_fraction <= event.start_fraction + spare_parts(meter, from, to)

  prove least_amount(meter, from, to) <= event.amount
}

internal proof fn hides_no_less(history: [Event], meter: Meter, marks: [Mark], i: Int) {
  require explains(history, meter, marks) and 0 <= i < marks.size
  decreases marks.size - i

  claim head_start(meter, marks, i) <= hidden_at(history, i) < meter.max_rate.per.micros()

  if i < marks.size - 1 {
    hides_no_less(history, meter, marks, i + 1)
    spends_slack(history[i], meter, marks[i], marks[i + 1])
  }
}

// The total isn't raised at a mark, since the meter can get on from there.
internal proof fn starts_flat(meter: Meter, from: Mark, to: Mark, needed: Int) {
  require from.at <= to.at and needed >= 0 and least_amount(meter, from, to) >= 0
  require needed - spare_parts(meter, from, to) < meter.max_rate.per.micros()

  claim rise(meter, from, to, needed, from.at) == 0
}
