import ./meter { Rate }

// Ten units a minute, so each turn of the one digit takes a minute.
const dial = Meter { capacity: 10, max_rate: Rate { amount: 10, per: 1m }, can_reset: false }

fn mark(second: Int, value: i128) -> Mark { Mark { at: Moment.from_seconds(second), value } }

fn run_of(marks: [Mark], meter: Meter = dial) -> Run { Run.through(meter, none, marks) }

test "a run adds up its steps" {
  expect run_of([mark(0, 7)]).bounds().exact() == 0
  expect run_of([mark(0, 7), mark(30, 1), mark(60, 4)]).bounds().exact() == 7
  expect run_of([mark(0, 7), mark(30, 1), mark(180, 4)]).bounds() == Bounds { least: 7, most: 27 }
}

test "a meter may tick at once, but not twice" {
  var run = run_of([mark(0, 0), mark(1, 1)])
  before = run
  expect run.push(mark(6, 2)) fails Conflict { needed: 2, allowed: 1, .. }
  expect run == before
  run.push(mark(7, 2))
  expect run.bounds().exact() == 2
}

test "two rollovers can't both use the hidden fraction" {
  expect run_of([mark(0, 0), mark(57, 0), mark(114, 0)]).bounds() == Bounds { least: 0, most: 10 }
  expect run_of([mark(0, 0), mark(57, 0), mark(115, 0)]).bounds() == Bounds { least: 0, most: 20 }
}

test "the highest total may count less at first, to save the fraction" {
  // Counting 6 in the first step leaves too little for the reset that counts 9 in the second.
  resetting = Meter { ..dial, can_reset: true }
  expect run_of([mark(0, 0), mark(31, 5), mark(80, 9)], resetting).bounds()
    == Bounds { least: 9, most: 14 }
}

test "only the tallies that could still end up highest are kept" (
  waits: List<(u8, u8)>,
  can_reset: Bool,
) {
  var run = Run(Meter { ..dial, can_reset }, mark(0, 0))
  for (wait, value) in waits {
    run.push(mark(run.last().at.seconds() + wait % 70, value % 10)) catch _ { continue }
    for i in 1..run.standing.leaders.size {
      (behind, ahead) = (run.standing.leaders[i - 1], run.standing.leaders[i])
      expect behind.total < ahead.total and behind.fraction > ahead.fraction
    }
  }
}
