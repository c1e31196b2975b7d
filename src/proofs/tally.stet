part of tally

internal proof fn stays_attained(
  before: Tally,
  after: Tally,
  step: Step,
  marks: [Mark],
  start: Int,
) {
  require 0 < marks.size <= Size.max_items() and marks[marks.size - 1] == step.from
  require is_attained(step.meter, marks, start, before.total, before.fraction)
  require before.leads_to(after, step)

  claim is_attained(step.meter, marks + [step.to], start, after.total, after.fraction)

  prove every event: Event {
    if event.links(step.meter, step.from, step.to) and event.amount == after.total - before.total {
      is_attained(step.meter, marks + [step.to], start, after.total, after.fraction)
    }
  } by {
    timed = Event { ..event, start_fraction: before.fraction, end_fraction: after.fraction }
    add_event(step.meter, marks, start, step.to, before.total, timed)
  }
}
