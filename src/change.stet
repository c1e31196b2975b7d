import ./meter { Meter }
import ./step { Mark }

// A replacement in full. A value that wasn't written down differs from any that was.
internal data Change {
  at: Moment,
  closing: i128?,
  opening: i128?,
  old_meter: Meter,
  new_meter: Meter,
}

internal fn Change.closing_mark(self) -> Mark { Mark { at: @at, value: @closing } }
internal fn Change.opening_mark(self) -> Mark { Mark { at: @at, value: @opening } }

// No Moment is earlier than this, in microseconds.
const first_moment = -(1 << 59)

// Whether this could be a later replacement of a counter that had `meter` ever since `last`, or
// from the start. If it takes out some other meter, there has to have been a moment before it for
// the replacement that put that one in.
internal fn Change.can_follow(self, last: Change?, meter: Meter) -> Bool {
  first_free = if last is some(change) { change.at.micros() + 1 } else { first_moment }
  if @old_meter == meter { first_free <= @at.micros() } else { first_free < @at.micros() }
}
