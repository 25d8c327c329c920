// Finds the start that overlaps some spans the least. The work grows with the number of spans, and
// not with the number of minutes, since a search may cover centuries.
import ./spans { Span, are_apart, has_room }

// How many of the spans have this minute.
pub spec fn depth(spans: [Span], minute: Int) -> Int { spans.count(span => span.has(minute)) }

// Each of the `length` minutes from `start` on counts once for each span that has it.
pub spec fn cost(spans: [Span], start: Int, length: Int) -> Int {
  range_list(start, start + length).sum(minute => depth(spans, minute))
}

// Returns the start with the lowest cost, of all whose `length` minutes fit in one of the openings.
// It's the earliest of equals.
pub fn cheapest_start(openings: [Span], costly: [Span], length: Int) -> Int? {
  proved require are_apart(openings), length > 0

  // The cost is a straight line between bends, so the best start is at one, or at an opening's end.
  var bends = bends_of(costly, length)
  for opening in openings {
    _ = bends.get_or_insert(opening.start, 0)
    _ = bends.get_or_insert(opening.end - length, 0)
  }

  priced(bends)
    .filter(price => spans.contain(openings, Span {
      start: price.start,
      end: price.start + length,
    }))
    .min_by(price => price.cost)?.start
}

// The slope is what it costs to start a minute later. It bends only where the first or the last
// minute passes an end of a span. Returns those starts, each with what it adds to the slope.
fn bends_of(costly: [Span], length: Int) -> Map<Int, Int> {
  var bends = Map<Int, Int>()
  for span in costly {
    if span.is_empty() { continue }
    bends.get_or_insert(span.start - length, 0) += 1
    bends.get_or_insert(span.end - length, 0) -= 1
    bends.get_or_insert(span.start, 0) -= 1
    bends.get_or_insert(span.end, 0) += 1
  }

  bends
}

data Price { start: Int, cost: Int }

// Returns the cost of starting at each bend, earliest first.
fn priced(bends: Map<Int, Int>) -> List<Price> {
  var prices = List<Price>(), total = 0, slope = 0
  for start in bends.keys().sorted() {
    if prices.last() is some(last) { total += slope * (start - last.start) }
    prices.push(Price { start, cost: total })
    slope += bends[start]
  }

  prices
}
