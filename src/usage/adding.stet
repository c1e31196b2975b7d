// Sums of the usages of different counters.

part of usage

// Adds the usage of other counters.
pub fn Usage.add(take self, take other: Usage) -> Usage fails Mismatch | TooLarge {
  spec left = old self
  spec right = old other
  spec overlaps = any track in right.tracks.items() { left.places.has(track.counter) }

  claim fails == (overlaps or left.total.most + right.total.most > i128.max_value())
  claim if succeeds {
    result.bounds().least == left.total.least + right.total.least
      and result.bounds().most == left.total.most + right.total.most
  }

  // Every counter of either usage is kept as it was, so none can be added again.
  claim if succeeds {
    result.tracks.items() == left.tracks.items() + right.tracks.items()
  }

  claim if succeeds { result.records() == left.records() + right.records() }

  @check_no_repeats(other)
  if @total.checked_add(other.total) is none { fail TooLarge {} }

  // The side with fewer counters is moved, so that a sum can be built up from either end.
  if @tracks.size >= other.tracks.size {
    @followed_by(take other.tracks)
  } else {
    other.preceded_by(take @tracks)
  }
}

// Fails with the first of the other's counters that this usage has too.
fn Usage.check_no_repeats(self, other: Usage) fails Mismatch {
  claim fails == any track in other.tracks.items() { @places.has(track.counter) }

  // A larger usage is only gone through if there's a repeat to name.
  is_smaller = @tracks.size < other.tracks.size
  if is_smaller and not @tracks.any(track => other.places.has(track.counter)) { return }

  for track in other.tracks {
    if @places.has(track.counter) {
      fail Mismatch { counter: track.counter, reason: :counted_twice }
    }
  }
}

fn Usage.followed_by(take self, take tracks: Deque<Track>) -> Usage {
  spec all = (old @tracks).items() + (old tracks).items()

  proved require are_distinct(all)

  claim result.tracks.items() == all

  while tracks.pop_front() is some(track) { @push_back(track) }
  self
}

fn Usage.preceded_by(take self, take tracks: Deque<Track>) -> Usage {
  spec all = (old tracks).items() + (old @tracks).items()

  proved require are_distinct(all)

  claim result.tracks.items() == all

  while tracks.pop_back() is some(track) {
    invariant tracks.items() + @tracks.items() == all

    @push_front(track)
  }

  self
}
