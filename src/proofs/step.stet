part of step

// These two name the event that counts an amount, without a reset and with one.
proof fn can_turn(step: Step, amount: Int, rollovers: Int) {
  spec rise = amount - rollovers * step.meter.capacity

  claim if amount >= 0 and rollovers >= 0 and step.least_rise() <= rise <= step.most_rise() {
    can_count(step.meter, step.from, step.to, amount)
  } by {
    start = max(step.from.lowest(), step.to.lowest() - rise)
    event = Event { start, end: start + rise, amount, rollovers, was_reset: false }
    prove event.links(step.meter, step.from, step.to)
  }
}

proof fn can_restart(step: Step, amount: Int) {
  claim if step.may_reset() and step.to.lowest() <= amount {
    can_count(step.meter, step.from, step.to, amount)
  } by {
    (start, end) = (step.from.lowest(), step.to.lowest())
    event = Event { start, end, amount, rollovers: 0, was_reset: true }
    prove event.links(step.meter, step.from, step.to)
  }
}
