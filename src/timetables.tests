import ./helpers { span }

const change = Change { systems: ["ledger"], rollout: 10, observation: 20, rollback: 30 }

fn bar(cause: Cause, system: Str, start: Int, end: Int) -> Bar {
  Bar { cause, systems: [system], minutes: [span(start, end)] }
}

// The minutes from 0 to 1000, for payments, which depends on ledger, which depends on database.
fn timetable(bars: [Bar], lifts: [Lift] = []) -> Timetable {
  dependencies = [
    Dependency { system: "payments", on: "ledger" },
    Dependency { system: "ledger", on: "database" },
  ]
  Timetable { period: span(0, 1000), dependencies, bars, lifts }
}

fn open_spans(timetable: Timetable) -> List<(Int, Int)> {
  timetable.windows(change).map(window => (window.opens, window.closes))
}

test "a window needs room for the last rollback, to the minute" {
  expect timetable([bar(:freeze("cutoff"), "ledger", 60, 1000)]).windows(change)
    == [Window { opens: 0, latest_start: 0, latest_rollback: 30, closes: 60 }]
  expect timetable([bar(:freeze("cutoff"), "ledger", 59, 1000)]).windows(change) == []
}

test "a freeze is inherited from a system that depends on the changed one" {
  bars = [bar(:freeze("cutoff"), "payments", 100, 200), bar(:freeze("backup"), "database", 0, 900)]
  expect open_spans(timetable(bars)) == [(0, 100), (200, 1000)]
}

test "an exception lifts its own freeze for its own minutes, and nothing else" {
  bars = [
    bar(:freeze("month-end"), "ledger", 0, 1000),
    bar(:freeze("cutoff"), "ledger", 200, 300),
    bar(:outside_windows, "ledger", 400, 500),
    bar(:beyond_calendar("month-end"), "ledger", 600, 700),
  ]
  lift = Lift { freeze: "month-end", minutes: span(100, 800) }
  expect open_spans(timetable(bars, [lift])) == [(100, 200), (300, 400), (500, 600), (700, 800)]
}

test "exceptions that touch make one window" {
  lifts = [span(130, 160), span(100, 130)].map(minutes => Lift { freeze: "f", minutes })
  expect open_spans(timetable([bar(:freeze("f"), "ledger", 0, 1000)], lifts)) == [(100, 160)]
}
