// The time from one moment to another, which may be the same one.
pub data Span { start: Moment, end: Moment } where start <= end

// Returns the moments that are in both, if there are any.
internal fn Span.overlap(self, other: Span) -> Span? {
  (start, end) = (max(@start, other.start), min(@end, other.end))
  if start <= end { Span { start, end } } else { none }
}

// Returns the part of this span that's in another. If there's none, that's the other's nearer end.
internal fn Span.clipped_to(self, other: Span) -> Span {
  Span { start: other.nearest(@start), end: other.nearest(@end) }
}

fn Span.nearest(self, at: Moment) -> Moment { min(max(at, @start), @end) }
