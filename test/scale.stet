// A usage grows by readings, replacements and counters. This runs many of each, which would take
// far too long if every call went through all that came before it.

import rolling { Bounds, Counter, Meter, Mismatch, Rate, Reading, Replacement, Usage }

// A year of readings, one each minute.
const minutes = 525_600
const bytes_per_minute = 700_000_000
const ports = 100_000
const restarts = 100_000

// Each job takes about a second at most, which leaves room for a much slower machine.
const time_limit = 20s

fn port_counter(name: Str, can_reset: Bool) -> Counter {
  Counter(name, Meter {
    capacity: 1 << 32,
    max_rate: Rate { amount: 12_500_000, per: 1s },
    can_reset,
  })
}

fn confirm<E>(what: Str, holds: fn() -> Bool fails E) fails E {
  start = Clock.monotonic()
  if not holds() { panic("{what} gave the wrong answer") }
  elapsed = Clock.monotonic() - start
  if elapsed > time_limit { panic("{what} took {elapsed}") }
  Console.print("{what}: {elapsed}")
}

// Each reading is a microsecond too soon for a reset that doesn't use the hidden fraction, so each
// leaves one more way to the highest total open. This is the slowest kind of log.
fn bounds_contrived_log(last: Int) -> Bool {
  meter = Meter { capacity: 1 << 32, max_rate: Rate { amount: 1, per: 1s }, can_reset: true }
  var log = List<Reading>(), at = Moment.epoch()
  for value in 0..=last {
    at += 1s * value - 1us
    log.push(Reading { at, value })
  }

  usage = Counter("contrived", meter).across(log)
  bounds = Bounds { least: last, most: last * (last + 1) / 2 }
  usage.bounds() == bounds and usage.during(log[0].at, at).total.bounds == bounds
}

fn join_one_by_one(counter: Counter, log: [Reading]) -> Usage {
  var usage = counter.across(log[..1])
  for i in 1..log.size { usage = usage.join(counter.between(log[i - 1], log[i])) }
  usage
}

// Splits a usage into equal periods, the first of which starts after `offset`.
fn splits_evenly(usage: Usage, length: Duration, offset: Duration = 0s) -> Bool {
  span = usage.coverage() else return false
  count = (span.end - span.start - offset).micros() / length.micros()
  periods = usage.split(List.filled_by(count + 1, i => span.start + offset + length * i))
  expected = bytes_per_minute * length.seconds() / 60
  periods.size == count and periods.all(period => period.total.estimate == expected)
}

fn confirm_many_periods(log: [Reading]) {
  steady = port_counter("steady", can_reset: false).across(log)
  confirm("split into hours", () => splits_evenly(steady, 1h))
  confirm("split into minutes", () => splits_evenly(steady, 1m))
  confirm("split between readings", () => splits_evenly(steady, 1m, offset: 30s))

  // It never falls, so that the least amounts are the same, but a reset fits every interval.
  rising =
    log.map(reading => Reading { ..reading, value: reading.at.seconds() / 60 * bytes_per_minute })
  meter = Meter { capacity: 1 << 64, max_rate: Rate { amount: 1 << 50, per: 1s }, can_reset: true }
  resetting = Counter("resetting", meter).across(rising)
  confirm("split into hours with resets", () => splits_evenly(resetting, 1h))
  confirm("split between readings with resets", () => splits_evenly(resetting, 1m, offset: 30s))
  confirm("one long period", () => splits_evenly(resetting, 1m * minutes))
}

fn confirm_many_readings(log: [Reading]) {
  total = minutes * bytes_per_minute
  steady = port_counter("steady", can_reset: false)
  resetting = port_counter("resetting", can_reset: true)
  confirm("across", () => steady.across(log).exact() == total)
  confirm("rollover", () => resetting.across(log).rollover() == :possible)
  confirm("narrow", () => resetting.across(log).narrow("resetting", log[9]).bounds().has(total))
  confirm("contrived", () => bounds_contrived_log(3000))

  confirm("problems", () => {
    falling = log.map(reading => Reading { ..reading, value: (1 << 32) - 1 - reading.value })
    steady.problems(falling).size == minutes
  })

  confirm("join", () => join_one_by_one(steady, log).exact() == total)
}

data Account { usage: Usage }

// Each reading is joined onto a usage where it's stored, by a caller that catches refusals. Every
// other one is refused, since it has been joined already.
fn confirm_stored_usages(log: [Reading]) {
  port = port_counter("port", can_reset: false)
  (first, total) = (port.across(log[..1]), minutes * bytes_per_minute)
  steps = List.filled_by(minutes, i => port.between(log[i], log[i + 1]))
  confirm("extend in a table", () => {
    var table = Map.of_pairs([("port", first)])
    for step in steps {
      for _ in 0..2 {
        table["port"].extend(step) catch _ { continue }
      }
    }

    table["port"].exact() == total
  })

  confirm("extend in a list", () => {
    var list: List<Usage> = [first]
    for step in steps {
      for _ in 0..2 {
        list[0].extend(step) catch _ { continue }
      }
    }

    list[0].exact() == total
  })

  confirm("extend in a field", () => {
    var account = Account { usage: first }
    for step in steps {
      for _ in 0..2 {
        account.usage.extend(step) catch _ { continue }
      }
    }

    account.usage.exact() == total
  })
}

// The door opens at most once a day, so once it has, each sum that has it open again is too fast.
// That's only found after the port's part has been worked out.
fn confirm_refused_sums(log: [Reading]) {
  port = port_counter("port", can_reset: false)
  door = Counter("door", Meter {
    capacity: 10,
    max_rate: Rate { amount: 1, per: 24h },
    can_reset: false,
  })

  last = log[log.size - 1]
  (shut, opened) = (Reading { at: last.at - 1s, value: 0 }, Reading { ..last, value: 1 })
  refused = port.between(last, Reading { ..last, at: last.at + 1m })
    .add(door.between(opened, Reading { at: last.at + 1m, value: 2 }))
  confirm("refuse to extend a sum", () => {
    var sum = port.across(log).add(door.between(shut, opened)), refusals = 0
    for _ in 0..minutes {
      sum.extend(refused) catch _ { refusals += 1 }
    }

    refusals == minutes and sum.exact() == minutes * bytes_per_minute + 1
  })
}

// The port restarts at every reading, with its count saved.
fn confirm_many_restarts(log: [Reading]) {
  total = (log.size - 1) * bytes_per_minute
  var port = port_counter("port", can_reset: false)
  for reading in log {
    port.replace(Replacement { at: reading.at, closing: reading.value, opening: reading.value })
  }

  confirm("rollover with restarts", () => port.across(log).rollover() == :certain)
  confirm("join with restarts", () => join_one_by_one(port, log).exact() == total)
  confirm("split with restarts", () => splits_evenly(port.across(log), 1m, offset: 30s))
  confirm("narrow with restarts", () => {
    var usage = port.between(log[0], log[log.size - 1])
    for reading in log { usage = usage.narrow("port", reading) }
    usage.exact() == total
  })
}

// Each port may have rolled over unseen, until it's read halfway.
fn confirm_many_ports(log: [Reading]) {
  (first, halfway, last) = (log[0], log[4], log[8])
  total = ports * 8 * bytes_per_minute
  confirm("add", () => add_ports(first, log[1]).exact() == ports * bytes_per_minute)
  confirm("add with the sum on the right", () => adds_in_order(first, log[1], _ => false))
  confirm(
    "add with the sum on each side in turn",
    () => adds_in_order(first, log[1], n => n % 2 == 0),
  )
  confirm("join sums", () => {
    add_ports(first, halfway).join(add_ports(halfway, last)).exact() == total
  })

  confirm("split a sum", () => {
    periods = add_ports(first, halfway).split(log[..=4].map(reading => reading.at))
    periods.all(period => period.total.estimate == ports * bytes_per_minute)
  })

  confirm("narrow a sum", () => {
    var sum = add_ports(first, last)
    for n in 0..ports { sum = sum.narrow("port {n}", halfway) }
    sum.exact() == total
  })
}

// Totals the ports one by one, with the sum so far on the side that's given for each.
fn adds_in_order(first: Reading, last: Reading, is_on_left: fn(Int) -> Bool) -> Bool {
  var sum = Usage.zero(), names = Deque<Text>()
  for n in 0..ports {
    one = port_counter("port {n}", false).between(first, last)
    if is_on_left(n) {
      sum = sum.add(one)
      names.push_back("port {n}")
    } else {
      sum = one.add(sum)
      names.push_front("port {n}")
    }
  }

  _ = port_counter("port 7", false).between(first, last).add(sum) catch Mismatch {
    counter: "port 7",
    reason: :counted_twice,
  } {
    return sum.exact() == ports * bytes_per_minute
      and sum.during(first.at, last.at).counters.keys() == names.into_list()
  }

  false
}

// Every port is a submeter of one trunk, which counts one port's worth more than they all do.
fn confirm_many_submeters(first: Reading, last: Reading) {
  meter = Meter { capacity: 1 << 64, max_rate: Rate { amount: 1 << 50, per: 1s }, can_reset: false }
  trunk = Counter("trunk", meter).between(
    Reading { ..first, value: 0 },
    Reading { ..last, value: (ports + 1) * bytes_per_minute },
  )
  period = add_ports(first, last).add(trunk).during(first.at, last.at)
  names = List.filled_by(ports, n => "port {n}")
  confirm("take off submeters", () => period.remainder("trunk", names).exact() == bytes_per_minute)
  confirm("take off one submeter at a time", () => {
    names.all(name => period.remainder("trunk", [name]).exact() == ports * bytes_per_minute)
  })
}

fn add_ports(first: Reading, last: Reading) -> Usage {
  var sum = Usage.zero()
  for n in 0..ports {
    sum = sum.add(port_counter("port {n}", false).between(first, last))
  }

  sum
}

fn main() {
  log = List.filled_by(minutes + 1, i => {
    Reading { at: Moment.epoch() + 1m * i, value: (i * bytes_per_minute) % (1 << 32) }
  })

  confirm_many_readings(log)
  confirm_stored_usages(log)
  confirm_refused_sums(log)
  confirm_many_periods(log)
  confirm_many_restarts(log[..restarts])
  confirm_many_ports(log)
  confirm_many_submeters(log[0], log[1])
}
