// Finds the start that overlaps some spans the least. The work grows with the number of spans, and
// not with the number of minutes, since a search may cover centuries.
part lemmas/costs

import ./spans { Span, are_apart, has_room }

// How many of the spans have this minute.
pub spec fn depth(spans: [Span], minute: Int) -> Int { spans.count(span => span.has(minute)) }

// Each of the `length` minutes from `start` on counts once for each span that has it.
pub spec fn cost(spans: [Span], start: Int, length: Int) -> Int {
  range_list(start, start + length).sum(minute => depth(spans, minute))
}

// No start that fits in an opening costs less, and no earlier one costs as little.
pub spec fn is_cheapest(openings: [Span], costly: [Span], length: Int, start: Int) -> Bool {
  has_room(openings, start, start + length) and every other: Int {
    if has_room(openings, other, other + length) { is_no_worse(costly, length, start, other) }
  }
}

pub spec fn is_no_worse(costly: [Span], length: Int, start: Int, other: Int) -> Bool {
  cost(costly, start, length) < cost(costly, other, length)
    or cost(costly, start, length) == cost(costly, other, length) and start <= other
}

// Returns the start with the lowest cost, of all whose `length` minutes fit in one of the openings.
// It's the earliest of equals.
pub fn cheapest_start(openings: [Span], costly: [Span], length: Int) -> Int? {
  proved require are_apart(openings), length > 0
  claim (result is none) == every opening in openings { opening.end - opening.start < length }
  claim if result is some(start) { is_cheapest(openings, costly, length, start) }

  // The cost is a straight line between bends, so the best start is at one, or at an opening's end.
  var bends = bends_of(costly, length)
  for at, opening in openings {
    invariant has_bends(bends, costly, length)
    invariant every i in 0..at {
      bends.has(openings[i].start) and bends.has(openings[i].end - length)
    }

    _ = bends.get_or_insert(opening.start, 0)
    _ = bends.get_or_insert(opening.end - length, 0)
  }

  prices = priced(bends)
  proof prices_are_costs(prices, bends, costly, length)
  best = cheapest_fitting(prices, openings, length)
  prove every other: Int {
    if has_room(openings, other, other + length) {
      best is some(price) and is_no_worse(costly, length, price.start, other)
    }
  } by {
    some_bend_is_no_worse(openings, bends, costly, length, other)
  }

  prove every opening in openings {
    if opening.end - opening.start >= length {
      has_room(openings, opening.start, opening.start + length)
    }
  }

  best?.start
}

fn cheapest_fitting(prices: [Price], openings: [Span], length: Int) -> Price? {
  proved require are_apart(openings), length > 0
  claim if result is some(best) {
    prices.has(best) and has_room(openings, best.start, best.start + length)
  }

  claim every price in prices {
    if has_room(openings, price.start, price.start + length) {
      result is some(best) and (best.cost, best.start) <= (price.cost, price.start)
    }
  }

  var fitting = List<Price>()
  for at, price in prices {
    invariant every each in fitting {
      prices.has(each) and has_room(openings, each.start, each.start + length)
    }

    invariant every i in 0..at {
      if has_room(openings, prices[i].start, prices[i].start + length) { fitting.has(prices[i]) }
    }

    if spans.contain(openings, Span { start: price.start, end: price.start + length }) {
      fitting.push(price)
    }
  }

  fitting.min_by(price => (price.cost, price.start))
}

// The slope is what it costs to start a minute later. It bends only where the first or the last
// minute passes an end of a span. Returns those starts, each with what it adds to the slope.
fn bends_of(costly: [Span], length: Int) -> Map<Int, Int> {
  claim has_bends(result, costly, length)

  var bends = Map<Int, Int>()
  for at, span in costly {
    invariant has_bends(bends, costly[..at], length)

    proof one_more_span(costly, at)
    if span.is_empty() { continue }
    bends.get_or_insert(span.start - length, 0) += 1
    bends.get_or_insert(span.end - length, 0) -= 1
    bends.get_or_insert(span.start, 0) -= 1
    bends.get_or_insert(span.end, 0) += 1
  }

  bends
}

data Price { start: Int, cost: Int, slope: Int }

// Returns the cost of starting at each bend, and the slope from there on, earliest first.
fn priced(bends: Map<Int, Int>) -> List<Price> {
  claim follow_bends(result, bends)

  starts = bends.keys().sorted()
  var prices = List<Price>(), total = 0, slope = 0
  for at, start in starts {
    invariant prices.size == at
      and every i in 0..at { prices[i].start == starts[i] and follows(prices, bends, i) }
    invariant if at == 0 {
      total == 0 and slope == 0
    } else {
      total == prices[at - 1].cost and slope == prices[at - 1].slope
    }

    if at > 0 { total += slope * (start - starts[at - 1]) }
    slope += bends[start]
    prices.push(Price { start, cost: total, slope })
  }

  prices
}
