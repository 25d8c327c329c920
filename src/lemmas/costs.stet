// Shows that the cost of a start is a straight line between bends.
part of costs

// What it costs to start a minute after `start`.
spec fn slope_at(costly: [Span], length: Int, start: Int) -> Int {
  depth(costly, start + length) - depth(costly, start)
}

spec fn bend_at(costly: [Span], length: Int, start: Int) -> Int {
  slope_at(costly, length, start) - slope_at(costly, length, start - 1)
}

// The map has every bend, and the first start whose last minute is about to meet each span.
spec fn has_bends(bends: Map<Int, Int>, costly: [Span], length: Int) -> Bool {
  (every start: Int { (bends.get(start) else 0) == bend_at(costly, length, start) })
    and every span in costly {
      if span.start < span.end {
        any start, _ in bends { start == span.start - length }
      }
    }
}

spec fn follows(prices: [Price], bends: Map<Int, Int>, at: Int) -> Bool {
  0 <= at < prices.size
    and bends.get(prices[at].start) is some(bend)
    and if at == 0 {
      prices[0].cost == 0 and prices[0].slope == bend
    } else {
      prices[at].slope == prices[at - 1].slope + bend
        and prices[at].cost
          == prices[at - 1].cost + prices[at - 1].slope * (prices[at].start - prices[at - 1].start)
    }
}

spec fn follow_bends(prices: [Price], bends: Map<Int, Int>) -> Bool {
  (every at in 0..prices.size { follows(prices, bends, at) })
    and (every j in 0..prices.size {
      every i in 0..j { prices[i].start < prices[j].start }
    })
    and every start, _ in bends {
      any price in prices { price.start == start }
    }
}

proof fn one_more_span(costly: [Span], at: Int) {
  require 0 <= at < costly.size
  claim every minute: Int {
    depth(costly[..at + 1], minute) == depth(costly[..at], minute) + Int(costly[at].has(minute))
  }
}

proof fn cost_slides(costly: [Span], length: Int, start: Int) {
  require length > 0
  claim cost(costly, start + 1, length)
    == cost(costly, start, length) + slope_at(costly, length, start)
}

proof fn straight_between(costly: [Span], length: Int, from: Int, to: Int) {
  require length > 0, from < to
  require every start in from + 1..to { bend_at(costly, length, start) == 0 }
  decreases to - from
  claim slope_at(costly, length, to - 1) == slope_at(costly, length, from)
  claim cost(costly, to, length)
    == cost(costly, from, length) + slope_at(costly, length, from) * (to - from)

  cost_slides(costly, length, to - 1)
  if to > from + 1 { straight_between(costly, length, from, to - 1) }
}

proof fn price_is_cost(
  prices: [Price],
  bends: Map<Int, Int>,
  costly: [Span],
  length: Int,
  at: Int,
) {
  require length > 0,
    has_bends(bends, costly, length),
    follow_bends(prices, bends),
    0 <= at < prices.size
  decreases at
  claim prices[at].cost == cost(costly, prices[at].start, length)
  claim prices[at].slope == slope_at(costly, length, prices[at].start)

  start = prices[at].start
  if at == 0 {
    prove every span in costly { span.start >= span.end or start + length <= span.start }
    prove every minute in start - 1..start + length { depth(costly, minute) == 0 }
  } else {
    price_is_cost(prices, bends, costly, length, at - 1)
    prove every each in prices[at - 1].start + 1..start { not bends.has(each) }
    straight_between(costly, length, prices[at - 1].start, start)
  }
}

proof fn prices_are_costs(prices: [Price], bends: Map<Int, Int>, costly: [Span], length: Int) {
  require length > 0, has_bends(bends, costly, length), follow_bends(prices, bends)
  claim every at in 0..prices.size {
    prices[at].cost == cost(costly, prices[at].start, length)
  } by {
    price_is_cost(prices, bends, costly, length, at)
  }
}

// From any start, it's no worse to go downhill, or else back, as far as the next bend.
proof fn some_bend_is_no_worse(
  openings: [Span],
  bends: Map<Int, Int>,
  costly: [Span],
  length: Int,
  other: Int,
) {
  require length > 0, has_bends(bends, costly, length), has_room(openings, other, other + length)
  require every opening in openings {
    (any start, _ in bends { start == opening.start })
      and any start, _ in bends { start == opening.end - length }
  }

  claim any start, _ in bends {
    has_room(openings, start, start + length) and is_no_worse(costly, length, start, other)
  }

  if openings.first_where(each => each.start <= other and other + length <= each.end)
      is some(opening) {
    if slope_at(costly, length, other) < 0 {
      downhill(bends, costly, length, other, opening.end - length)
    } else {
      back(bends, costly, length, opening.start, other)
    }
  }
}

proof fn downhill(bends: Map<Int, Int>, costly: [Span], length: Int, other: Int, last: Int) {
  require length > 0, has_bends(bends, costly, length), other <= last, bends.has(last)
  require bends.has(other) or slope_at(costly, length, other) < 0
  decreases last - other
  claim any start, _ in bends {
    other <= start <= last and is_no_worse(costly, length, start, other)
  }

  if not bends.has(other) {
    // The next start costs less, and has the same slope unless it's a bend.
    cost_slides(costly, length, other)
    downhill(bends, costly, length, other + 1, last)
  }
}

proof fn back(bends: Map<Int, Int>, costly: [Span], length: Int, first: Int, other: Int) {
  require length > 0, has_bends(bends, costly, length), first <= other, bends.has(first)
  require bends.has(other) or slope_at(costly, length, other) >= 0
  decreases other - first
  claim any start, _ in bends {
    first <= start <= other and is_no_worse(costly, length, start, other)
  }

  if not bends.has(other) {
    cost_slides(costly, length, other - 1)
    back(bends, costly, length, first, other - 1)
  }
}

pub proof fn count_of_one_at_most<T: Exact>(items: [T], passes: fn(T) -> Bool) {
  require every j in 0..items.size {
    every i in 0..j { not (passes(items[i]) and passes(items[j])) }
  }

  decreases items.size
  claim items.count(passes) == Int(any item in items { passes(item) })

  if items.size > 0 { count_of_one_at_most(items[..items.size - 1], passes) }
}

pub proof fn apart_spans_add_one(costly: [Span], added: [Span]) {
  require are_apart(added)
  claim every minute: Int {
    depth(costly + added, minute) == depth(costly, minute) + Int(spans.covers(added, minute))
  }
}
