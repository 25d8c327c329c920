// Stretches of time in whole minutes. A set of minutes is a list of spans, in any order, and every
// operation that makes such a set is built from `gaps`.

// The minutes from `start` up to `end`, which isn't included. It's empty unless `start < end`.
pub data Span { start: Int, end: Int }

pub spec fn Span.has(self, minute: Int) -> Bool { @start <= minute < @end }

pub fn Span.is_empty(self) -> Bool { @start >= @end }

// Returns the minutes that are in `period` too.
pub fn Span.within(self, period: Span) -> Span {
  Span { start: max(@start, period.start), end: min(@end, period.end) }
}

pub spec fn covers(spans: [Span], minute: Int) -> Bool {
  any span in spans { span.has(minute) }
}

// The spans are in order, none is empty, and no two touch.
pub spec fn are_apart(spans: [Span]) -> Bool {
  (every span in spans { span.start < span.end }) and every j in 0..spans.size {
    every i in 0..j { spans[i].end < spans[j].start }
  }
}

// Returns the minutes of `period` that are in none of `spans`.
pub fn gaps(period: Span, spans: [Span]) -> List<Span> {
  claim are_apart(result)
  claim every minute: Int {
    covers(result, minute) == (period.has(minute) and not covers(spans, minute))
  }

  ordered = spans.sorted_by(span => span.start)
  var found = List<Span>(), reached = period.start
  for at, span in ordered {
    invariant reached >= period.start and are_apart(found)
    invariant every gap in found { gap.end < reached }
    invariant every i in 0..at {
      ordered[i].start >= ordered[i].end or ordered[i].end <= reached
    }

    invariant every i in at..ordered.size {
      every gap in found { gap.end <= ordered[i].start }
    }

    invariant every minute: Int {
      covers(found, minute)
        == (period.has(minute) and minute < reached and not covers(ordered[..at], minute))
    }

    if span.start >= span.end { continue }
    gap = Span { start: reached, end: min(span.start, period.end) }
    if gap.start < gap.end { found.push(gap) }
    reached = max(reached, span.end)
  }

  if reached < period.end { found.push(Span { start: reached, end: period.end }) }
  found
}

// Returns the minutes of `period` that are in `spans`, but not in `removed`.
pub fn difference(period: Span, spans: [Span], removed: [Span]) -> List<Span> {
  claim are_apart(result)
  claim every minute: Int {
    covers(result, minute)
      == (period.has(minute) and covers(spans, minute) and not covers(removed, minute))
  }

  gaps(period, gaps(period, spans) + removed)
}

// Returns the minutes of `period` that are in `spans`, with those that overlap or touch joined.
pub fn merged(period: Span, spans: [Span]) -> List<Span> {
  claim are_apart(result)
  claim every minute: Int {
    covers(result, minute) == (period.has(minute) and covers(spans, minute))
  }

  gaps(period, gaps(period, spans))
}

// Returns the span from the earliest start to the latest end.
pub fn around(spans: [Span]) -> Span? {
  claim (result is none) == spans.is_empty()
  claim if result is some(whole) {
    every span in spans { whole.start <= span.start and span.end <= whole.end }
  }

  start = try spans.min_by(span => span.start)?.start
  end = try spans.max_by(span => span.end)?.end
  Span { start, end }
}

// Returns whether some minute of `period` is in `spans`.
pub fn meet(spans: [Span], period: Span) -> Bool {
  proved require are_apart(spans)
  claim result == any minute in period.start..period.end { covers(spans, minute) }

  next = spans.partition_point(span => span.end <= period.start)
  prove if next < spans.size { covers(spans, max(spans[next].start, period.start)) }
  next < spans.size and not spans[next].within(period).is_empty()
}

// One of the spans has every minute from `start` up to `end`.
pub spec fn has_room(spans: [Span], start: Int, end: Int) -> Bool {
  any span in spans { span.start <= start and end <= span.end }
}

// Returns whether all of `period` is in one of the spans.
pub fn contain(spans: [Span], period: Span) -> Bool {
  proved require are_apart(spans), period.start < period.end
  claim result == has_room(spans, period.start, period.end)

  next = spans.partition_point(span => span.end <= period.start)
  next < spans.size and spans[next].start <= period.start and period.end <= spans[next].end
}

// Returns the earliest of the longest spans.
pub fn longest(spans: [Span]) -> Span? {
  claim (result is none) == spans.is_empty()
  claim if result is some(chosen) {
    spans.has(chosen) and every span in spans {
      chosen.end - chosen.start > span.end - span.start
        or chosen.end - chosen.start == span.end - span.start and chosen.start <= span.start
    }
  }

  spans.min_by(span => (span.start - span.end, span.start))
}

// Spans that are apart can't share an unbroken run of minutes.
pub proof fn run_is_in_one_span(spans: [Span], start: Int, end: Int) {
  require are_apart(spans), start < end
  claim (every minute in start..end { covers(spans, minute) })
    == any span in spans { span.start <= start and end <= span.end }

  prove every span in spans { not covers(spans, span.end) }
}
