// One meter's part of a usage.

import ./bounds { Bounds }
import ./change { Change }
import ./meter { Meter }
import ./reading { Conflict }
import ./standing { Standing, Trail }
import ./step { Mark }
import ./spec/history { listed, stays_unexplained }
import ./spec/record { Record, explains_start }

internal type Stint {
  internal readonly meter: Meter,
  // The meter's readings in the period, with its opening and its closing if they're in it too.
  internal readonly marks: List<Mark>,
  // The replacements that put the meter in and took it out, if they're outside the period. They add
  // nothing, but the meter has to get from the one's opening to the other's closing in time.
  // They're boxed, since they're large and most stints have none.
  internal readonly previous: Box<Change>?,
  internal readonly next: Box<Change>?,
  standing: Standing,
} where marks.size > 0
  claim @standing.is_after(Trail.of(@meter, @previous?.opening_mark(), @marks))
  claim record_of(@meter, @previous?.value, @marks, @next?.value).is_explained()

pub Stint is Equal

internal fn Stint.new(
  meter: Meter,
  previous: Change?,
  take marks: List<Mark>,
  next: Change?,
) -> Stint fails Conflict {
  require marks.size > 0

  spec record = record_of(meter, previous, old marks, next)

  claim succeeds == record.is_explained()
  claim if succeeds {
    result.record() == record and result.is_between(previous, next)
  }

  standing = standing_after(meter, previous?.opening_mark(), marks, next?.closing_mark())
  Stint { meter, marks, previous: boxed(previous), next: boxed(next), standing }
}

fn boxed(change: Change?) -> Box<Change>? { Box.of(try change) }

// Goes through all of a period's marks, from the opening before it to the closing after it.
fn standing_after(meter: Meter, opening: Mark?, marks: [Mark], closing: Mark?) -> Standing
    fails Conflict {
  require 0 < marks.size < Size.max_items()

  claim succeeds == Record { meter, opening, marks, closing }.is_explained()
  claim if succeeds { result.is_after(Trail.of(meter, opening, marks)) }

  spec trail = Trail.of(meter, opening, [marks[0]])
  proof stays_unexplained(meter, trail.marks, marks[1..] + listed(closing))
  Standing(meter, opening, marks[0]).walk(meter, marks, closing, proof_only(trail)) catch stretch {
    fail stretch.conflict(opening)
  }
}

internal fn Stint.first(self) -> Mark { @marks[0] }
internal fn Stint.last(self) -> Mark { @marks[@marks.size - 1] }

fn Stint.opening(self) -> Mark? { @previous?.opening_mark() }
fn Stint.closing(self) -> Mark? { @next?.closing_mark() }

// The marks with the opening and the closing from outside the period.
internal fn Stint.all_marks(self) -> List<Mark> {
  claim result == @record().all_marks()

  var marks = List<Mark>()
  marks.reserve(@marks.size + 2)
  if @opening() is some(mark) { marks.push(mark) }
  marks.extend(@marks)
  if @closing() is some(mark) { marks.push(mark) }
  marks
}

internal fn Stint.bounds(self) -> Bounds {
  claim never panics
  claim @record().has_extremes(result.least, result.most)

  @standing.bounds(@meter, @last(), @closing(), proof_only(@trail()))
}

// Puts another mark among the others. If nothing can explain it, the stint stays as it was.
internal fn Stint.insert(edit self, index: Int, mark: Mark) fails Conflict {
  require 0 <= index <= @marks.size

  spec was = old self
  spec more = Record { ..was.record(), marks: was.marks[..index] + [mark] + was.marks[index..] }

  claim succeeds == more.is_explained()
  claim if succeeds {
    @record() == more and @is_between(was.previous?.value, was.next?.value)
  } else {
    self == was
  }

  var marks = copy @marks
  marks.insert(index, mark)
  @standing = standing_after(@meter, @opening(), marks, @closing())
  @marks = marks
}

// Which replacements a joined stint takes from the later of its two parts. It keeps the earlier
// one's otherwise.
internal data News { has_previous: Bool, has_next: Bool }

// A join of two stints that's been checked and worked out, so that making it can't fail.
internal type StintPlan {
  internal readonly news: News,
  standing: Standing,
  internal readonly bounds: Bounds,
}

// Checks a join with a later stint of the same meter, and changes nothing.
internal fn Stint.plan_join(self, later: Stint, news: News) -> StintPlan fails Conflict {
  require @marks.size + later.marks.size <= Size.max_items()
  proved require @last() == later.first()

  spec record = @record_with(later, news)

  claim succeeds == record.is_explained()
  claim if succeeds { result.news == news and result.joins(self, later) }

  opening = if news.has_previous { later.opening() } else { @opening() }
  closing = if news.has_next { later.closing() } else { @closing() }
  spec trail = Trail.of(@meter, opening, @marks)
  proof explains_start(record, @marks.size)

  // A new opening bears on every step, so only then are this stint's own marks gone through again.
  at_seam = if news.has_previous {
    standing_after(@meter, opening, @marks, none)
  } else {
    @standing
  }

  standing = at_seam.walk(@meter, later.marks, closing, proof_only(trail)) catch stretch {
    fail stretch.back_through(@marks[..@marks.size - 1]).conflict(opening)
  }

  bounds = standing.bounds(@meter, later.last(), closing, proof_only(trail.plus(later.marks[1..])))
  StintPlan { news, standing, bounds }
}

internal fn Stint.make_join(edit self, later: Stint, take plan: StintPlan) {
  spec was = old self
  spec news = (old plan).news

  proved require plan.joins(self, later)

  claim @record() == was.record_with(later, news) and @bounds() == (old plan).bounds
  claim @is_between(was.previous_with(later, news), was.next_with(later, news))

  if plan.news.has_previous { @previous = later.previous }
  if plan.news.has_next { @next = later.next }
  @marks.extend(later.marks[1..])
  @standing = take plan.standing
}

// The rest of this file defines the terms of the claims above.

spec fn record_of(meter: Meter, previous: Change?, marks: [Mark], next: Change?) -> Record {
  Record { meter, opening: previous?.opening_mark(), marks, closing: next?.closing_mark() }
}

internal spec fn Stint.record(self) -> Record {
  record_of(@meter, @previous?.value, @marks, @next?.value)
}

spec fn Stint.trail(self) -> Trail { Trail.of(@meter, @opening(), @marks) }

internal spec fn Stint.is_between(self, previous: Change?, next: Change?) -> Bool {
  @previous?.value == previous and @next?.value == next
}

spec fn Stint.previous_with(self, later: Stint, news: News) -> Change? {
  if news.has_previous { later.previous?.value } else { @previous?.value }
}

spec fn Stint.next_with(self, later: Stint, news: News) -> Change? {
  if news.has_next { later.next?.value } else { @next?.value }
}

internal spec fn Stint.record_with(self, later: Stint, news: News) -> Record {
  marks = @marks + later.marks[1..]
  record_of(@meter, @previous_with(later, news), marks, @next_with(later, news))
}

// Whether this is the plan for those two stints.
internal spec fn StintPlan.joins(self, stint: Stint, later: Stint) -> Bool {
  record = stint.record_with(later, @news)
  @standing.is_after(Trail.of(record.meter, record.opening, record.marks))
    and record.has_extremes(@bounds.least, @bounds.most)
}
