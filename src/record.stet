// What a usage rests on, and the amounts that this allows, in terms that the claims use. Like
// history.stet, it isn't compiled and shares no arithmetic with the code.

import ./history { Event, explains, listed, used }
import ./meter { Meter }
import ./step { Mark }

// All that's known of one meter: its marks in a period, and its opening and its closing if they're
// outside that period.
internal spec data Record { meter: Meter, opening: Mark?, marks: List<Mark>, closing: Mark? }

internal spec fn Record.all_marks(self) -> [Mark] { listed(@opening) + @marks + listed(@closing) }

// Where the period starts among all the marks.
internal spec fn Record.start(self) -> Int { listed(@opening).size }

internal spec fn Record.allows(self, history: [Event]) -> Bool {
  @marks.size > 0 and explains(history, @meter, @all_marks())
}

internal spec fn Record.is_explained(self) -> Bool {
  any history: [Event] { @allows(history) }
}

// What a history counts within the period.
internal spec fn Record.used(self, history: [Event]) -> Int {
  require @allows(history)

  used(history[@start()..@start() + @marks.size - 1])
}

internal spec fn Record.can_use(self, amount: Int) -> Bool {
  any history: [Event] { @allows(history) and @used(history) == amount }
}
