// Extra readings from within a usage.

part of usage

// Takes in an extra reading of one counter, from within its period, and keeps only the explanations
// that agree with it.
pub fn Usage.narrow(take self, counter: Str, reading: Reading) -> Usage
    fails Mismatch | Unexplained {
  spec before = old self

  claim succeeds == can_narrow(before.records_of(counter), reading)
  claim if succeeds {
    result.records_of(counter) == narrowed(before.records_of(counter), reading)
  }

  claim if succeeds {
    (now, was) = (result.knowledge_of(counter), before.knowledge_of(counter))
    now.previous == was.previous and now.next == was.next
  }

  claim if succeeds { result.counters() == before.counters() }
  claim if succeeds {
    every other: Text {
      other == counter or result.track(other) == before.track(other)
    }
  }

  // The bounds never widen, so the total always fits.
  claim if succeeds {
    before.bounds().least <= result.bounds().least and result.bounds().most <= before.bounds().most
  }

  position = @places.position(counter) else fail Mismatch { counter, reason: :missing }
  edit track = @tracks[position]
  wider = track.bounds()
  track.narrow(reading)
  narrower = track.bounds()
  spec now = track
  prove @tracks.items() == before.tracks.items().with_item_at(position, now)
  proof revises_total(before.tracks.items(), position, now)
  @total = @total.revised(wider, narrower)
  self
}
