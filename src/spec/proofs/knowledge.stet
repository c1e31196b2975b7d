part of knowledge

pub proof fn changes_rise(knowledge: Knowledge) {
  require knowledge.is_sound()

  spec size = knowledge.records.size

  claim every j in 0..size + 1 {
    every i in 0..j {
      if knowledge.change_before(i) is some(one) and knowledge.change_before(j) is some(other) {
        one.at.micros() + (j - i) <= other.at.micros()
      }
    }
  }

  claim every i in 1..size {
    knowledge.change_before(i) is some(change)
      and change.at == knowledge.records[i].marks[0].at
      and knowledge.counts_through(change.at)
  }

  claim knowledge.start() is some(start) and knowledge.end() is some(end) and start <= end
}

// All that a join needs to know of where a usage's replacements are.
pub spec fn Knowledge.is_laid_out(self) -> Bool {
  (first, last) = (@change_before(1), @change_before(@records.size - 1))
  @start() is some(start)
    and @end() is some(end)
    and start <= end
    and (if @previous is some(change) {
      @has(change) and change.at <= start and change.new_meter == @records.first()?.meter
    })
    and (if first is some(change) { @has(change) and start < change.at })
    and (if last is some(change) {
      @has(change) and change.at <= end and change.new_meter == @records.last()?.meter
    })
    and (if @next is some(change) { @has(change) and end < change.at })
    and (@records.size == 1
      or (last is some(change) and start < change.at and first is some(early) and early.at <= end))
    and (every change: Change {
      if @has(change) {
        (@previous == change or (first is some(known) and known.at <= change.at))
          and (@next == change or (last is some(known) and change.at <= known.at))
      }
    })
    and every one: Change {
      every other: Change {
        if @has(one) and @has(other) {
          (one.at != other.at or one == other)
            and (one.at.micros() + 1 != other.at.micros() or one.new_meter == other.old_meter)
        }
      }
    }
}

pub proof fn lays_out(knowledge: Knowledge) {
  require knowledge.is_sound()

  claim knowledge.is_laid_out()

  changes_rise(knowledge)
}

pub spec fn Knowledge.may_have_had(self, meter: Meter, since: Change?) -> Bool {
  (@previous is some(previous) and previous.can_follow(since, meter))
    or if since is some(change) {
      @has(change) and not (@next == change) and change.new_meter == meter
    } else {
      @previous is none and @records.first()?.meter == meter
    }
}

// Whether this may be what was known before the other, where each has the same meter at that index.
spec fn Knowledge.may_predate(self, index: Int, other: Knowledge, other_index: Int) -> Bool {
  require 0 <= index < @records.size

  put_in = @change_before(index)
  @change_before(index + 1) is none
    and not @skips(other.change_before(other_index), put_in)
    and not @skips(other.change_before(other_index + 1), put_in)
    and other.may_have_had(@records[index].meter, put_in)
}

spec fn Knowledge.skips(self, replacement: Change?, known: Change?) -> Bool {
  replacement is some(change) and replacement != known and @counts_through(change.at)
}

// Two usages that meet can only disagree if they do so on the replacements nearest to the seam.
pub proof fn agrees_at_seam(earlier: Knowledge, later: Knowledge) {
  require earlier.is_sound() and later.is_sound() and earlier.end() == later.start()

  spec last = earlier.records.size - 1
  spec are_same =
    earlier.change_before(last) == later.previous and earlier.next == later.change_before(1)

  claim if earlier.records[last].meter == later.records[0].meter {
    agree(earlier, later)
      == (are_same or earlier.may_predate(last, later, 0) or later.may_predate(0, earlier, last))
  }

  lays_out(earlier)
  lays_out(later)
}
