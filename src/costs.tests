import ./helpers { span }

test "a minute counts once for each span that has it" {
  expect cheapest_start([span(0, 30)], [span(0, 30), span(0, 12), span(18, 30)], 10) == 8
  expect cheapest_start([span(0, 30)], [span(0, 30), span(0, 12), span(0, 12), span(18, 30)], 10)
    == 12
}

test "there's no start unless an opening is long enough" {
  expect cheapest_start([span(0, 9), span(10, 19)], [], 10) is none
  expect cheapest_start([span(0, 9), span(10, 20)], [span(0, 100)], 10) == 10
}

type Tick = Int where -20 <= it <= 40
type Length = Int where 1 <= it <= 20

test "the start is the one that trying every minute finds" (
  shut: List<(Tick, u8)>,
  ends: List<(Tick, Tick)>,
  length: Length,
) {
  openings = spans.gaps(
    span(-15, 35),
    shut.first_items(4).map(((start, size)) => span(start, start + Int(size % 4))),
  )
  costly = ends.map(((start, end)) => span(start, end))
  var best: Int? = none, lowest = 0
  for start in -20..40 {
    if not openings.any(opening => opening.start <= start and start + length <= opening.end) {
      continue
    }

    var total = 0
    for minute in start..start + length {
      total += costly.count(each => each.start <= minute < each.end)
    }

    if best is none or total < lowest {
      best = start
      lowest = total
    }
  }

  expect cheapest_start(openings, costly, length) == best
}
