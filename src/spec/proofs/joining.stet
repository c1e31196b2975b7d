part of joining

pub proof fn stays_sound(earlier: Knowledge, later: Knowledge) {
  require earlier.is_sound() and later.is_sound() and can_join(earlier, later)

  claim joined(earlier, later).is_sound()

  lays_out(earlier)
  lays_out(later)
  lines_up(earlier, later)
  (before, after) = (earlier.records, later.records)
  both = joined(earlier, later)
  shared = seam(before, after)
  prove shared.marks[0] == before[before.size - 1].marks[0]
  prove shared.marks.last() == after[0].marks.last()
  prove every i in 0..both.records.size { is_in_order(both.records[i]) }
  prove every i in 1..both.records.size { is_replaced_by(both.records[i - 1], both.records[i]) }
}

// Where each record and each replacement of the two periods is in their join.
proof fn lines_up(earlier: Knowledge, later: Knowledge) {
  require earlier.is_sound() and later.is_sound() and meet(earlier.records, later.records)
  require earlier.records.last()?.meter == later.records.first()?.meter

  spec both = joined(earlier, later)
  spec shared = earlier.records.size - 1

  claim both.records.size == shared + later.records.size
  claim every i, record in both.records {
    record
      == if i < shared {
        earlier.records[i]
      } else if i == shared {
        seam(earlier.records, later.records)
      } else {
        later.records[i - shared]
      }
  }

  claim every i in 1..both.records.size {
    both.change_before(i)
      == if i <= shared { earlier.change_before(i) } else { later.change_before(i - shared) }
  }
}

proof fn has_both(earlier: Knowledge, later: Knowledge, change: Change) {
  require earlier.is_sound() and later.is_sound() and meet(earlier.records, later.records)
  require earlier.records.last()?.meter == later.records.first()?.meter

  spec both = joined(earlier, later)

  claim if both.has(change) { earlier.has(change) or later.has(change) }
  claim if earlier.has(change) {
    both.has(change) or earlier.previous == change or earlier.next == change
  }

  claim if later.has(change) { both.has(change) or later.previous == change }

  lines_up(earlier, later)
  shared = earlier.records.size - 1
  prove every i in 1..later.records.size + 1 {
    if later.change_before(i) == change { both.change_before(shared + i) == change }
  }
}

proof fn has_its_opening(knowledge: Knowledge, change: Change) {
  require knowledge.is_sound()

  claim if knowledge.has(change) and knowledge.next != change {
    has_opening(knowledge.records, Mark { at: change.at, value: change.opening })
  }
}
