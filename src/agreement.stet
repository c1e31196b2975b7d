// Whether two tracks that meet end to end agree on their counter's meters and replacements. They
// can only disagree about the meter that they share, or the replacements at each end of its time.

import ./change { Change }
import ./meter { Meter }
import ./track { Track }
import ./spec/joining { meet }
import ./spec/knowledge { agree, agrees_at_seam, changes_rise }

// They agree if they say the same, or if one was made before the rest was recorded.
internal fn are_of_one_counter(earlier: Track, later: Track) -> Bool {
  proved require meet(earlier.records(), later.records())

  claim result
    == (earlier.records().last()?.meter == later.records().first()?.meter
      and agree(earlier.knowledge(), later.knowledge()))

  proof agrees_at_seam(earlier.knowledge(), later.knowledge())
  (one, other) = (Tenure(earlier, earlier.stints.size - 1), Tenure(later, 0))
  one.meter == other.meter
    and (one.is_same_as(other) or one.may_predate(other) or other.may_predate(one))
}

// What a track says of one of its meters, and of the replacements that put it in and took it out.
type Tenure { track: read Track, meter: Meter, put_in: Change?, taken_out: Change? }

fn Tenure.new(track: Track, index: Int) -> Tenure {
  (put_in, taken_out) = (change_before(track, index), change_before(track, index + 1))
  Tenure { track, meter: track.stints[index].meter, put_in, taken_out }
}

fn Tenure.is_same_as(self, other: Tenure) -> Bool {
  @put_in == other.put_in and @taken_out == other.taken_out
}

// Replacements are recorded oldest first, so the track that was made first takes this meter for the
// counter's latest, and that has to have been true once. What it missed can't be in its period.
inline fn Tenure.may_predate(self, other: Tenure) -> Bool {
  @taken_out is none
    and not @counts_through(other.put_in)
    and not @counts_through(other.taken_out)
    and may_have_had(other.track, @meter, since: @put_in)
}

// Whether the track has readings on both sides of a replacement that it lacks.
fn Tenure.counts_through(self, replacement: Change?) -> Bool {
  change = replacement else return false
  @track.start().at < change.at <= @track.end().at and change != @put_in
}

// Whether a track's counter may once have had `meter`, since that replacement or from the start.
// The track either has it as a stint, or knows only of later ones.
fn may_have_had(track: Track, meter: Meter, since: Change?) -> Bool {
  claim result == track.knowledge().may_have_had(meter, since)

  proof changes_rise(track.knowledge())
  index = if since is some(change) { track.index_at(change.at) } else { 0 }
  (change_before(track, index) == since and track.stints[index].meter == meter)
    or (track.stints[0].previous is some(oldest) and oldest.can_follow(since, meter))
}

// The replacement that put a stint's meter in, or just past the last stint, that took it out.
fn change_before(track: Track, index: Int) -> Change? {
  claim result == track.knowledge().change_before(index)

  if index == 0 { return track.stints[0].previous?.value }
  if index == track.stints.size { return track.last().next?.value }

  (before, after) = (track.stints[index - 1], track.stints[index])
  Change {
    at: after.first().at,
    closing: before.last().value,
    opening: after.first().value,
    old_meter: before.meter,
    new_meter: after.meter,
  }
}
