// What it means to join two periods of one counter, in terms that the claims use. Each period has a
// record for each of its meters, oldest first. None of this is compiled.

import ./record { Record }
import ./step { Mark }

internal spec fn can_join(earlier: [Record], later: [Record]) -> Bool {
  meet(earlier, later) and agree(earlier, later) and seam(earlier, later).is_explained()
}

// Every meter of both periods, with the one that they share just once.
internal spec fn joined(earlier: [Record], later: [Record]) -> [Record] {
  if not meet(earlier, later) { return [] }
  earlier[..earlier.size - 1] + [seam(earlier, later)] + later[1..]
}

// Whether there's no gap and no overlap.
internal spec fn meet(earlier: [Record], later: [Record]) -> Bool {
  earlier.last() is some(before)
    and later.first() is some(after)
    and before.marks.last() is some(mark)
    and after.marks.first() == mark
}

// Whether they give the meter at the seam the same limits, the same values where both know of a
// replacement, and no mark from when the other knows that it wasn't in service. Replacements are
// recorded oldest first, so an opening that the earlier period lacks has to be older or newer than
// all of its own.
internal spec fn agree(earlier: [Record], later: [Record]) -> Bool {
  require meet(earlier, later)

  (before, after) = (earlier[earlier.size - 1], later[0])
  (first, last) = (before.marks[0], after.marks[after.marks.size - 1])
  if after.opening is some(opening) and not has_opening(earlier, opening) {
    is_older = earlier[0].opening is some(own) and opening.at < own.at
    is_newer = earlier.size == 1 and not (before.opening is some(own) and opening.at <= own.at)
    if not (is_older or (is_newer and opening.at <= first.at)) { return false }
  }

  if before.closing is some(closing) {
    own = if later.size > 1 { last } else { after.closing }
    if own != closing and (own is not none or closing.at <= last.at) { return false }
  }

  before.meter == after.meter
}

// The shared meter has the marks of both periods, with the one at which they meet just once.
internal spec fn seam(earlier: [Record], later: [Record]) -> Record {
  require meet(earlier, later)

  (before, after) = (earlier[earlier.size - 1], later[0])
  is_news =
    after.opening is some(new) and not (before.opening is some(known) and new.at <= known.at)
  Record {
    meter: before.meter,
    opening: if earlier.size > 1 { none } else if is_news { after.opening } else { before.opening },
    marks: before.marks + after.marks[1..],
    closing: if later.size > 1 { none } else { after.closing else before.closing },
  }
}

// This checks the definitions above against the harm that they're to prevent. A join keeps each
// opening and closing that either period knew of, except that of a meter which was gone before
// both.
internal proof fn forgets_no_replacement(earlier: [Record], later: [Record], mark: Mark) {
  require can_join(earlier, later)

  spec both = joined(earlier, later)

  claim if has_opening(earlier, mark) or has_opening(later, mark) {
    has_opening(both, mark) or (both.first()?.opening is some(newer) and mark.at < newer.at)
  }

  claim if has_closing(earlier, mark) or has_closing(later, mark) { has_closing(both, mark) }
}

spec fn has_opening(records: [Record], mark: Mark) -> Bool {
  any i, record in records {
    mark == if i == 0 { record.opening } else { record.marks.first() }
  }
}

spec fn has_closing(records: [Record], mark: Mark) -> Bool {
  any i, record in records {
    mark == if i == records.size - 1 { record.closing } else { record.marks.last() }
  }
}
