// What it means to join two periods of one counter, in terms that the claims use. None of this is
// compiled.

part proofs/joining

import ../change { Change }
import ../step { Mark }
import ./knowledge { Knowledge, agree, is_in_order, lays_out, is_replaced_by }
import ./record { Record }

pub spec fn can_join(earlier: Knowledge, later: Knowledge) -> Bool {
  meet(earlier.records, later.records)
    and earlier.records.last()?.meter == later.records.first()?.meter
    and agree(earlier, later)
    and seam(earlier.records, later.records).is_explained()
}

// Every meter of both periods, with the one that they share just once, and the nearest replacement
// on each side that either knew of.
pub spec fn joined(earlier: Knowledge, later: Knowledge) -> Knowledge {
  (before, after) = (earlier.records, later.records)
  if not meet(before, after) { return Knowledge { previous: none, records: [], next: none } }

  is_news = before.size == 1
    and later.previous is some(new)
    and not (earlier.previous is some(known) and new.at <= known.at)
  Knowledge {
    previous: if is_news { later.previous } else { earlier.previous },
    records: before[..before.size - 1] + [seam(before, after)] + after[1..],
    next: if after.size > 1 { later.next } else { later.next else earlier.next },
  }
}

// Whether there's no gap and no overlap.
pub spec fn meet(earlier: [Record], later: [Record]) -> Bool {
  earlier.last() is some(before)
    and later.first() is some(after)
    and before.marks.last() is some(mark)
    and after.marks.first() == mark
}

// The shared meter has the marks of both periods, with the one at which they meet just once.
pub spec fn seam(earlier: [Record], later: [Record]) -> Record {
  require meet(earlier, later)

  (before, after) = (earlier[earlier.size - 1], later[0])
  is_news =
    after.opening is some(new) and not (before.opening is some(known) and new.at <= known.at)
  Record {
    meter: before.meter,
    opening: if earlier.size > 1 { none } else if is_news { after.opening } else { before.opening },
    marks: before.marks + after.marks[1..],
    closing: if later.size > 1 { none } else { after.closing else before.closing },
  }
}

// These two check the definitions above against the harm that they're to prevent. A join knows just
// the replacements that either period did, each in full, except one that's no longer the nearest
// before it. So the periods can't have told of one moment's replacement in two ways.
pub proof fn keeps_replacements(earlier: Knowledge, later: Knowledge, change: Change) {
  require earlier.is_sound() and later.is_sound() and can_join(earlier, later)

  spec both = joined(earlier, later)
  spec is_superseded = both.previous is some(newer) and change.at < newer.at

  claim both.has(change) == ((earlier.has(change) or later.has(change)) and not is_superseded)
  claim every other: Change {
    if earlier.has(change) and later.has(other) and change.at == other.at { change == other }
  }

  lays_out(earlier)
  lays_out(later)
  stays_sound(earlier, later)
  lays_out(both)
  lines_up(earlier, later)
  has_both(earlier, later, change)
}

// The amounts go by each opening and closing that either period did, except that of a meter which
// was gone before both.
pub proof fn forgets_no_replacement(earlier: Knowledge, later: Knowledge, mark: Mark) {
  require earlier.is_sound() and later.is_sound() and can_join(earlier, later)

  spec both = joined(earlier, later).records

  claim if has_opening(earlier.records, mark) or has_opening(later.records, mark) {
    has_opening(both, mark) or (both.first()?.opening is some(newer) and mark.at < newer.at)
  }

  claim if has_closing(earlier.records, mark) or has_closing(later.records, mark) {
    has_closing(both, mark)
  }

  lays_out(earlier)
  lays_out(later)
  stays_sound(earlier, later)
  if later.previous is some(change) {
    keeps_replacements(earlier, later, change)
    has_its_opening(joined(earlier, later), change)
  }
}

spec fn has_opening(records: [Record], mark: Mark) -> Bool {
  any i, record in records {
    mark == if i == 0 { record.opening } else { record.marks.first() }
  }
}

spec fn has_closing(records: [Record], mark: Mark) -> Bool {
  any i, record in records {
    mark == if i == records.size - 1 { record.closing } else { record.marks.last() }
  }
}
