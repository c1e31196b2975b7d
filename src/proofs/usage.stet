part of usage

proof fn add_tracks(tracks: [Track]) {
  claim are_extremes(least_in(tracks), most_in(tracks), records_in(tracks))

  if tracks.last() is some(last) {
    others = tracks[..tracks.size - 1]
    add_tracks(others)
    add_stints(records_in(others), least_in(others), most_in(others), last.stints)
  }
}
