import ./calendars { Calendar }
import ./helpers { at, edge }

fn business_days() -> BusinessDays {
  good_friday = time.Date { year: 2027, month: 3, day: 26 }
  BusinessDays(Calendar { zone: "UTC", first_year: 2027, last_year: 2027, holidays: [good_friday] })
}

const thursday = time.Date { year: 2027, month: 3, day: 25 }

test "T counts business days, and D counts all days" {
  (text, expected) = each(
    ("17:05", "2027-03-25 17:05"),
    ("24:00", "2027-03-26 00:00"),
    ("T+1 09:00", "2027-03-29 09:00"),
    ("D+1 09:00", "2027-03-26 09:00"),
    ("T-4 00:00", "2027-03-19 00:00"),
    ("D-4 00:00", "2027-03-21 00:00"),
  )
  expect edge(text).on(thursday.day_number(), business_days()) == at(expected)
}

test "other spellings are refused" {
  expect Edge.read(each("", "9:00", "24:01", "17:60", "17:00:30", "T+1", "T 17:00")) is none
  expect Edge.read(each("T1 17:00", "X+1 17:00", "T+-1 17:00", "T+99999999 17:00")) is none
}

test "an edge reads back" (original: Edge) { expect Edge.read("{original}") == original }

test "edges that a holiday could swap aren't in order" {
  expect edge("D+1 06:00").is_always_before(edge("T+1 09:00"))
  expect not edge("T+1 06:00").is_always_before(edge("D+2 09:00"))
  expect not edge("D-2 06:00").is_always_before(edge("T-1 09:00"))
  expect not edge("22:00").is_always_before(edge("06:00"))
  expect not edge("24:00").is_always_before(edge("D+1 00:00"))
}

test "edges that are said to be in order are so on every day around Easter" {
  days = business_days()
  var edges = List<Edge>()
  for unit in Unit.all {
    for count in -3..=3 {
      for minute in [0, 720, 1440] { edges.push(Edge { unit, count, minute }) }
    }
  }

  for from in edges {
    for until in edges.filter(other => from.is_always_before(other)) {
      for day in thursday.day_number() - 7..thursday.day_number() + 7 {
        expect from.on(day, days) < until.on(day, days)
      }
    }
  }
}
