// Finds a usage's tracks by their counters' names.

import ./track { Track }

// The tracks are numbered from `first` up, so that one can go in front with no renumbering.
internal type Places { numbers: Map<Text, Int>, first: Int }

internal fn Places.new() -> Places { Places { numbers: Map(), first: 0 } }

internal fn Places.has(self, counter: Str) -> Bool { @numbers.has(counter) }

internal fn Places.position(self, counter: Str) -> Int? { (try @numbers.get(counter)) - @first }

internal fn Places.push_back(edit self, counter: Str) { @numbers[counter] = @first + @numbers.size }

internal fn Places.push_front(edit self, counter: Str) {
  @first -= 1
  @numbers[counter] = @first
}

// Whether these are the places of just those tracks.
internal spec fn Places.are_of(self, tracks: [Track]) -> Bool {
  @numbers.size == tracks.size
    and (every i, track in tracks { @numbers.get(track.counter) == @first + i })
    and every counter, number in @numbers {
      0 <= number - @first < tracks.size and tracks[number - @first].counter == counter
    }
}
