// Stretches of time, and sets of minutes that are made of them.

// A point in time, in minutes since 1970 UTC, so a change of the clocks doesn't bend a duration.
pub type Minute = Int

// The minutes from `start` up to `end`, which isn't one of them.
pub data Span { start: Minute, end: Minute }

pub fn Span.has(self, minute: Minute) -> Bool { @start <= minute < @end }

pub spec fn is_in_any(spans: [Span], minute: Int) -> Bool {
  any span in spans { span.start <= minute < span.end }
}

// Whether the spans are in order, and none is empty or touches another.
spec fn are_apart(spans: [Span]) -> Bool {
  (every span in spans { span.start < span.end })
    and every at in 1..spans.size { spans[at - 1].end < spans[at].start }
}

// A set of minutes.
pub type Times { pub readonly spans: List<Span> = [] }
  claim are_apart(@spans)

// The spans may be empty, overlap or come in any order.
pub fn Times.of(take spans: List<Span>) -> Times {
  // No minute is lost, and none is added.
  claim every minute: Int {
    is_in_any(result.spans, minute) == is_in_any(old spans, minute)
  }

  spans.sort_by_int(span => span.start)
  var merged = List<Span>()
  for at, span in spans {
    invariant if merged.last() is some(last) {
      every next in spans[at..] { last.start <= next.start }
    }

    invariant every minute: Int { is_in_any(merged, minute) == is_in_any(spans[..at], minute) }

    if span.end <= span.start { continue }
    if edit merged.last() is some(last) and span.start <= last.end {
      last.end = max(last.end, span.end)
    } else {
      merged.push(span)
    }
  }

  Times { spans: merged }
}

pub fn Times.between(start: Minute, end: Minute) -> Times { Times.of([Span { start, end }]) }

pub fn Times.is_empty(self) -> Bool { @spans.is_empty() }

pub fn Times.has(self, minute: Minute) -> Bool { @spans.any(span => span.has(minute)) }

// Returns the unbroken stretch that a minute is in.
pub fn Times.span_at(self, minute: Minute) -> Span? {
  span = try @spans.get(@spans.partition_point(earlier => earlier.end <= minute))
  if span.has(minute) { span } else { none }
}

pub fn Times.last(self) -> Minute? { (try @spans.last()).end - 1 }

pub fn Times.union(take self, other: Times) -> Times { Times.of(@spans + other.spans) }

pub fn Times.intersection(self, other: Times) -> Times {
  var spans = List<Span>(), mine = 0, theirs = 0
  while @spans.get(mine) is some(a) and other.spans.get(theirs) is some(b) {
    invariant if spans.last() is some(last) and mine < @spans.size and theirs < other.spans.size {
      last.end < max(@spans[mine].start, other.spans[theirs].start)
    }

    common = Span { start: max(a.start, b.start), end: min(a.end, b.end) }
    if common.start < common.end { spans.push(common) }
    if a.end < b.end { mine += 1 } else { theirs += 1 }
  }

  Times { spans }
}

pub fn Times.without(self, other: Times) -> Times {
  if @is_empty() or other.is_empty() { return self }
  var gaps = List<Span>(), start = Int.min_value()
  for span in other.spans {
    gaps.push(Span { start, end: span.start })
    start = span.end
  }

  gaps.push(Span { start, end: Int.max_value() })
  @intersection(Times.of(gaps))
}

// Returns the minutes that are from `least` to `most` minutes later than one of these.
pub fn Times.later_by(self, least: Int, most: Int) -> Times {
  Times.of(@spans.map(span => Span { start: span.start + least, end: span.end + most }))
}

// Returns the minutes at which something of this length could start, and stay within these times.
pub fn Times.starts_for(self, length: Int) -> Times {
  require length > 0

  Times.of(@spans.map(span => Span { start: span.start, end: span.end - length + 1 }))
}
