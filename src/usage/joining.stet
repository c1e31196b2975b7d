// Joins of usages that follow one another in time.

part of usage

// Extends this usage by one of the same counters that starts with the readings that it ends with.
// Together they may need more than the rate allows, though each is explained by itself.
pub fn Usage.join(take self, later: Usage) -> Usage fails Mismatch | Unexplained | TooLarge {
  spec earlier = old self

  claim (succeeds or fails TooLarge) == earlier.can_join(later)
  claim if fails TooLarge(_) {
    can_exceed(records_with(earlier.tracks.items(), later), i128.max_value())
  }

  claim if succeeds { result.is_join_of(earlier, later) }

  @extend(later)
  self
}

// The same as `join`, for a usage that's stored in a table, a list or a field. It isn't copied, and
// a refusal leaves it as it was.
pub fn Usage.extend(edit self, later: Usage) fails Mismatch | Unexplained | TooLarge {
  spec earlier = old self

  claim (succeeds or fails TooLarge) == earlier.can_join(later)
  claim if fails TooLarge(_) {
    can_exceed(records_with(earlier.tracks.items(), later), i128.max_value())
  }

  claim if succeeds { @is_join_of(earlier, later) } else { identical(self, earlier) }

  for i, track in later.tracks {
    invariant every done in later.tracks.items()[..i] { @places.has(done.counter) }

    if not @places.has(track.counter) { fail Mismatch { counter: track.counter, reason: :missing } }
  }

  // Any counter may be refused, and so may their total, so nothing changes until all are checked.
  var plans = List<TrackPlan>()
  for i, track in @tracks {
    invariant are_plans(plans, @tracks.items()[..i], later)

    next = later.track(track.counter)
      else fail Mismatch { counter: track.counter, reason: :missing }
    plans.push(track.plan_join(next))
  }

  prove @can_join(later)
  proof add_plans(plans, @tracks.items(), later)
  var total = nothing
  for i, plan in plans {
    invariant total.least == plans[..i].sum(done => done.bounds.least)
    invariant total.most == plans[..i].sum(done => done.bounds.most)

    total = total.checked_add(plan.bounds) else fail TooLarge {}
  }

  spec planned = plans
  for i, plan in take plans {
    invariant @tracks.size == earlier.tracks.size
    invariant every j in 0..@tracks.size {
      if j < i {
        is_as_planned(@tracks.items()[j], earlier.tracks.items()[j], planned[j])
      } else {
        @tracks.items()[j] == earlier.tracks.items()[j]
      }
    }

    @tracks[i].make_join(plan)
  }

  proof total_as_planned(@tracks.items(), earlier.tracks.items(), planned, later)
  @total = total
}
