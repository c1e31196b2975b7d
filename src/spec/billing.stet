// What several meters can use in a period, and their estimate, in terms that the claims use. None
// of this is compiled.

part proofs/billing, proofs/refining

import ../amount { Amount, zero }
import ../meter { Meter }
import ../reading { Reading }
import ../span { Span }
import ../step { Mark }
import ../stint { Stint }
import ../track { Track, least_of }
import ../proofs/lists { keeps_rising }
import ./estimate {
  counts_no_less, estimate_of, slowest_counts_least, slowest_explains, totals_least_at,
}
import ./history { Event }
import ./narrowing { can_narrow, in_sequence, narrowed, never_widens, sequence_fits, with_reading }
import ./passage { Course, Passage, clip, counted }
import ./record { Record, Shares, marks_rise }

// A meter's marks, with the part of a period in which it was in service.
pub spec fn course_of(record: Record, period: Span) -> Course {
  own = if record.marks.size > 0 {
    clip(period, record.marks[0].at, record.marks[record.marks.size - 1].at)
  } else {
    period
  }

  Course { meter: record.meter, marks: record.all_marks(), period: own }
}

spec fn fit_during(shares: Shares, records: [Record], period: Span) -> Bool {
  shares.amounts.size == records.size
    and every i, record in records { course_of(record, period).can_use(shares.amounts[i]) }
}

// Whether the meters can use just this total between them.
pub spec fn can_total_during(records: [Record], period: Span, total: Int) -> Bool {
  any shares: Shares {
    fit_during(shares, records, period) and shares.amounts.sum() == total
  }
}

pub spec fn estimate_during(records: [Record], period: Span) -> Int {
  records.sum(record => estimate_of(course_of(record, period)))
}

// Whether the bounds are the least and the most that the meters can use, and the estimate is theirs
// and is an amount that they can use too.
pub spec fn is_amount_of(amount: Amount, records: [Record], period: Span) -> Bool {
  (least, most) = (amount.bounds.least, amount.bounds.most)
  can_total_during(records, period, least)
    and can_total_during(records, period, most)
    and can_total_during(records, period, amount.estimate)
    and amount.estimate == estimate_during(records, period)
    and every shares: Shares {
      if fit_during(shares, records, period) { least <= shares.amounts.sum() <= most }
    }
}

// Whether a counter's first reading is no later than one moment, and its last no earlier than
// another.
pub spec fn covers(records: [Record], start: Moment, end: Moment) -> Bool {
  records.first()?.marks.first() is some(first)
    and records.last()?.marks.last() is some(last)
    and first.at <= start
    and end <= last.at
}
