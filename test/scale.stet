// Runs long logs and large sums, which would take far too long if each join or addition went
// through all that came before it.

import rolling { Counter, Meter, Rate, Reading, Usage }

// A year of readings, one each minute.
const minutes = 525_600
const bytes_per_minute = 700_000_000
const ports = 100_000

fn port_counter(name: Str, can_reset: Bool) -> Counter {
  Counter(name, Meter {
    capacity: 1 << 32,
    max_rate: Rate { amount: 12_500_000, per: 1s },
    can_reset,
  })
}

fn confirm<E>(what: Str, holds: fn() -> Bool fails E) fails E {
  start = Clock.monotonic()
  if not holds() { panic("{what} gave the wrong answer") }
  Console.print("{what}: {Clock.monotonic() - start}")
}

fn main() {
  total = i128(minutes) * bytes_per_minute
  log = List.filled_by(minutes + 1, i => {
    Reading { at: Moment.epoch() + 1m * i, value: (i * bytes_per_minute) % (1 << 32) }
  })

  steady = port_counter("steady", can_reset: false)
  resetting = port_counter("resetting", can_reset: true)
  confirm("across", () => steady.across(log).exact() == total)
  confirm("rollover", () => resetting.across(log).rollover() == :possible)
  confirm("narrow", () => resetting.across(log).narrow("resetting", log[9]).bounds().has(total))

  confirm("problems", () => {
    falling = log.map(reading => Reading { ..reading, value: (1 << 32) - 1 - reading.value })
    steady.problems(falling).size == minutes
  })

  confirm("join", () => {
    var year = steady.across(log[..1])
    for i in 1..log.size { year = year.join(steady.between(log[i - 1], log[i])) }
    year.exact() == total
  })

  confirm("add", () => {
    var sum = Usage.zero()
    for n in 0..ports {
      sum = sum.add(port_counter("port {n}", false).between(log[0], log[1]))
    }

    sum.exact() == i128(ports) * bytes_per_minute
  })
}
