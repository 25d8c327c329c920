import ./helpers { span }

test "gaps are found among spans that are out of order, nested, touching or empty" {
  spans = [span(40, 50), span(10, 20), span(12, 15), span(20, 25), span(30, 30), span(35, 32)]
  expect gaps(span(0, 45), spans) == [span(0, 10), span(25, 40)]
  expect gaps(span(0, 45), []) == [span(0, 45)]
  expect gaps(span(45, 0), spans) == []
}

test "a difference keeps the minutes on both sides of what's removed" {
  expect difference(span(0, 100), [span(-5, 30)], [span(10, 11)]) == [span(0, 10), span(11, 30)]
}

test "spans that touch are joined, and those a minute apart aren't" {
  expect merged(span(0, 100), [span(5, 10), span(0, 5), span(11, 200)])
    == [span(0, 10), span(11, 100)]
}

test "spans meet a period only if they share a minute with it" {
  spans = [span(0, 10), span(20, 30)]
  expect meet(spans, each(span(9, 20), span(10, 21), span(-5, 50), span(25, 26)))
  expect not meet(spans, each(span(10, 20), span(-5, 0), span(30, 40), span(25, 25), span(28, 2)))
}
