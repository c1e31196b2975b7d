// What a usage rests on, and the amounts that this allows, in terms that the claims use. Like
// history.stet, it isn't compiled and shares no arithmetic with the code.

part proofs/record

import ../meter { Meter }
import ../step { Mark }
import ../proofs/lists { keeps_rising }
import ./history { Event, explains, listed, stays_unexplained, used }

// All that's known of one meter: its marks in a period, and its opening and its closing if they're
// outside that period.
pub spec data Record { meter: Meter, opening: Mark?, marks: List<Mark>, closing: Mark? }

pub spec fn Record.all_marks(self) -> [Mark] { listed(@opening) + @marks + listed(@closing) }

// Where the period starts among all the marks.
pub spec fn Record.start(self) -> Int { listed(@opening).size }

pub spec fn Record.has_begun_by(self, at: Moment) -> Bool {
  @marks.first() is some(mark) and mark.at <= at
}

pub spec fn Record.allows(self, history: [Event]) -> Bool {
  @marks.size > 0 and explains(history, @meter, @all_marks())
}

pub spec fn Record.is_explained(self) -> Bool {
  any history: [Event] { @allows(history) }
}

// What a history counts within the period.
pub spec fn Record.used(self, history: [Event]) -> Int {
  require @allows(history)

  used(history[@start()..@start() + @marks.size - 1])
}

pub spec fn Record.can_use(self, amount: Int) -> Bool {
  any history: [Event] { @allows(history) and @used(history) == amount }
}

// Whether there's an interval of the period that only a rollover explains.
pub spec fn Record.must_roll_over(self) -> Bool {
  any i in 0..@marks.size - 1 {
    every history: [Event] {
      if @allows(history) {
        history[@start() + i].rollovers > 0 and not history[@start() + i].was_reset
      }
    }
  }
}

// Whether there's an interval of the period that a rollover can explain, without a reset.
pub spec fn Record.may_roll_over(self) -> Bool {
  any i in 0..@marks.size - 1 {
    any history: [Event] {
      @allows(history)
        and history[@start() + i].rollovers > 0
        and not history[@start() + i].was_reset
    }
  }
}

// How much each of several meters used.
pub spec data Shares { amounts: List<Int> }

pub spec fn Shares.fit(self, records: [Record]) -> Bool {
  @amounts.size == records.size and every i, record in records { record.can_use(@amounts[i]) }
}

// Whether the meters can use just this total between them.
pub spec fn can_total(records: [Record], total: Int) -> Bool {
  any shares: Shares { shares.fit(records) and shares.amounts.sum() == total }
}

// Whether these are the least and the most that the meters can use between them.
pub spec fn are_extremes(least: Int, most: Int, records: [Record]) -> Bool {
  can_total(records, least) and can_total(records, most) and every shares: Shares {
    if shares.fit(records) { least <= shares.amounts.sum() <= most }
  }
}

pub spec fn can_exceed(records: [Record], limit: Int) -> Bool {
  any shares: Shares { shares.fit(records) and shares.amounts.sum() > limit }
}
