import ./meter { Meter }
import ./step { Mark }

// A replacement in full. A value that wasn't written down differs from any that was.
internal data Change {
  at: Moment,
  closing: i128?,
  opening: i128?,
  old_meter: Meter,
  new_meter: Meter,
}

internal fn Change.closing_mark(self) -> Mark { Mark { at: @at, value: @closing } }
internal fn Change.opening_mark(self) -> Mark { Mark { at: @at, value: @opening } }

// Whether this could be a later replacement of a counter that had `meter` ever since `last`, or
// from the start. The meters needn't match if there was time for another replacement in between.
internal fn Change.can_follow(self, last: Change?, meter: Meter) -> Bool {
  if last is some(change) and @at <= change.at { return false }
  just_before = Moment.checked_from_micros(@at.micros() - 1)
  @old_meter == meter or just_before != last?.at
}
