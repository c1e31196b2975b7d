import ./meter { Rate }

// Ten units a minute, so each turn of the one digit takes a minute.
const dial = Meter { capacity: 10, max_rate: Rate { amount: 10, per: 1m }, can_reset: false }

fn mark(second: Int, value: i128) -> Mark { Mark { at: Moment.from_seconds(second), value } }

fn stint_of(marks: [Mark], meter: Meter = dial) -> Stint { Stint(meter, none, marks, none) }

fn Stint.push(edit self, mark: Mark) { @insert(@marks.size, mark) }

test "a stint adds up its steps" {
  expect stint_of([mark(0, 7)]).bounds().exact() == 0
  expect stint_of([mark(0, 7), mark(30, 1), mark(60, 4)]).bounds().exact() == 7
  expect stint_of([mark(0, 7), mark(30, 1), mark(180, 4)]).bounds() == Bounds { least: 7, most: 27 }
}

test "a meter may tick at once, but not twice" {
  var stint = stint_of([mark(0, 0), mark(1, 1)])
  before = stint
  expect stint.push(mark(6, 2)) fails Conflict { needed: 2, allowed: 1, .. }
  expect stint == before
  stint.push(mark(7, 2))
  expect stint.bounds().exact() == 2
}

test "two rollovers can't both use the hidden fraction" {
  expect stint_of([mark(0, 0), mark(57, 0), mark(114, 0)]).bounds() == Bounds { least: 0, most: 10 }
  expect stint_of([mark(0, 0), mark(57, 0), mark(115, 0)]).bounds() == Bounds { least: 0, most: 20 }
}

test "the highest total may count less at first, to save the fraction" {
  // Counting 6 in the first step leaves too little for the reset that counts 9 in the second.
  resetting = Meter { ..dial, can_reset: true }
  expect stint_of([mark(0, 0), mark(31, 5), mark(80, 9)], resetting).bounds()
    == Bounds { least: 9, most: 14 }
}

test "only the tallies that could still end up highest are kept" (
  waits: List<(u8, u8)>,
  can_reset: Bool,
) {
  var stint = stint_of([mark(0, 0)], Meter { ..dial, can_reset })
  for (wait, value) in waits {
    stint.push(mark(stint.last().at.seconds() + wait % 70, value % 10)) catch _ { continue }
    for i in 1..stint.standing.leaders.size {
      (behind, ahead) = (stint.standing.leaders[i - 1], stint.standing.leaders[i])
      expect behind.total < ahead.total and behind.fraction > ahead.fraction
    }
  }
}
