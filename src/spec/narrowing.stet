// What it means to take an extra reading into one counter's period, in terms that the claims use.
// The period has a record for each of its meters, oldest first. None of this is compiled.

part proofs/narrowing

import ../meter { Meter }
import ../reading { Reading }
import ../step { Mark }
import ../proofs/lists { filter_is_slice }
import ./history { Event, explains, used }
import ./record { Record, marks_rise }

pub spec fn can_narrow(records: [Record], reading: Reading) -> Bool {
  records.first() is some(first)
    and first.has_begun_by(reading.at)
    and records[records.size - 1].marks.last() is some(end)
    and reading.at <= end.at
    and every record in narrowed(records, reading) { record.is_explained() }
}

// The reading goes to the meter that was then in service.
pub spec fn narrowed(records: [Record], reading: Reading) -> [Record] {
  i = records.find_last_where(record => record.has_begun_by(reading.at)) else return records
  records.with_item_at(i, with_reading(records[i], reading))
}

pub spec fn with_reading(record: Record, reading: Reading) -> Record {
  before = record.marks.filter(mark => mark.at <= reading.at)
  after = record.marks.filter(mark => mark.at > reading.at)
  Record { ..record, marks: before + [Mark { at: reading.at, value: reading.value }] + after }
}
