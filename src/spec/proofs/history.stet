part of history

// Whatever explains one more mark is a history of the earlier marks, and then one more event.
pub proof fn split_last(meter: Meter, marks: [Mark], start: Int, next: Mark) {
  require 0 <= start < marks.size

  claim every history: [Event] {
    if explains(history, meter, marks + [next]) {
      earlier = history[..history.size - 1]
      event = history[history.size - 1]
      explains(earlier, meter, marks)
        and event.fits(meter, marks[marks.size - 1], next)
        and event.start_fraction <= hidden(earlier, meter)
        and used(history[start..]) == used(earlier[start..]) + event.amount
    }
  }
}

pub proof fn add_event(
  meter: Meter,
  marks: [Mark],
  start: Int,
  next: Mark,
  total: Int,
  event: Event,
) {
  require 0 < marks.size <= Size.max_items()
  require is_attained(meter, marks, start, total, event.start_fraction)
  require event.fits(meter, marks[marks.size - 1], next)

  claim is_attained(meter, marks + [next], start, total + event.amount, event.end_fraction)

  prove every history: [Event] {
    if explains(history, meter, marks) and hidden(history, meter) == event.start_fraction {
      explains(history + [event], meter, marks + [next])
        and used((history + [event])[start..]) == used(history[start..]) + event.amount
        and hidden(history + [event], meter) == event.end_fraction
    }
  }
}

// More marks can't make up for ones that nothing explains.
pub proof fn stays_unexplained(meter: Meter, marks: [Mark], more: [Mark]) {
  require marks.size > 0

  claim if is_unexplained(meter, marks) { is_unexplained(meter, marks + more) }

  prove every history: [Event] {
    if explains(history, meter, marks + more) { explains(history[..marks.size - 1], meter, marks) }
  }
}
