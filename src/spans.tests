type Small = Int where 0 <= it <= 20

fn times(pairs: [(Small, Small)]) -> Times {
  Times.of(pairs.map(((start, end)) => Span { start, end }))
}

fn is_in(pairs: [(Small, Small)], minute: Minute) -> Bool {
  pairs.any(((start, end)) => start <= minute < end)
}

test "spans that touch become one, and empty ones are dropped" {
  expect times([(5, 9), (12, 12), (1, 5), (2, 3)]).spans == [Span { start: 1, end: 9 }]
}

test "sets combine minute by minute" (a: List<(Small, Small)>, b: List<(Small, Small)>) {
  for minute in -1..22 {
    expect times(a).has(minute) == is_in(a, minute)
    expect times(a).span_at(minute) == times(a).spans.first_where(span => span.has(minute))
    expect times(a).union(times(b)).has(minute) == (is_in(a, minute) or is_in(b, minute))
    expect times(a).intersection(times(b)).has(minute) == (is_in(a, minute) and is_in(b, minute))
    expect times(a).without(times(b)).has(minute) == (is_in(a, minute) and not is_in(b, minute))
  }
}

test "sets shift and shrink minute by minute" (a: List<(Small, Small)>, least: Small, more: Small) {
  later = times(a).later_by(least, least + more)
  starts = times(a).starts_for(more + 1)
  delays = List.filled_by(more + 1, n => n)
  for minute in -1..62 {
    expect later.has(minute) == delays.any(delay => is_in(a, minute - least - delay))
    expect starts.has(minute) == delays.all(delay => is_in(a, minute + delay))
  }
}
