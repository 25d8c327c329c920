import ./helpers { between, date, edge }

fn schedule(on: Days, from: Str, until: Str) -> Schedule {
  Schedule { calendar: "here", on, from: edge(from), until: edge(until) }
}

// The year 2027, with Easter's holidays.
fn region(name: Str = "Europe/London") -> Region {
  holidays = [date("2027-03-26"), date("2027-03-29")]
  Region {
    zone: tzdata.load(name) else panic("no such zone"),
    days: BusinessDays(Calendar { zone: name, first_year: 2027, last_year: 2027, holidays }),
  }
}

fn minutes_in(
  period: Span,
  schedule: Schedule,
  here: Region = region(),
  reading: Reading = :longest,
) -> List<Span> {
  lay_out([schedule], Map.of_pairs([("here", here)]), here.zone, period, reading)
}

test "trading hours skip holidays, and follow summer time" {
  easter = between("2027-03-25 00:00", "2027-03-31 00:00")
  expect minutes_in(easter, schedule(:business_days, "08:00", "16:30")) == [
    between("2027-03-25 08:00", "2027-03-25 16:30"),
    between("2027-03-30 07:00", "2027-03-30 15:30"),
  ]
  expect minutes_in(easter, schedule(:non_business_days, "00:00", "24:00"))
    == [between("2027-03-26 00:00", "2027-03-29 23:00")]
}

test "a quarter end reaches back over Easter" {
  month_end = schedule(:business_day_of_month(-1), "T-2 17:00", "T+1 09:00")
  expect minutes_in(between("2027-01-15 00:00", "2027-06-15 00:00"), Schedule {
    ..month_end,
    months: [3, 6, 9, 12],
  }) == [between("2027-03-25 17:00", "2027-04-01 08:00")]
}

test "a freeze is found however far its own day is from the period" {
  period = between("2027-06-01 00:00", "2027-06-01 01:00")
  expect minutes_in(period, schedule(:dates([date("2027-01-04")]), "00:00", "T+200 00:00"))
    == [period]
  expect minutes_in(period, schedule(:dates([date("2027-12-24")]), "D-300 00:00", "00:00"))
    == [period]
}

test "whole days leave no gap where the clocks change at midnight" {
  period = between("2027-02-01 00:00", "2027-12-01 00:00")
  (whole_days, santiago) = (schedule(:every_day, "00:00", "24:00"), region("America/Santiago"))
  expect minutes_in(period, whole_days, santiago, :as_shown) == [period]
  expect whole_days.unknown(santiago, period, :as_shown) == []
}

test "time is unknown as far as a day in another year could reach" {
  period = between("2026-12-01 00:00", "2028-02-01 00:00")
  month_end = schedule(:business_day_of_month(-1), "T-2 17:00", "T+2 09:00")
  expect month_end.unknown(region(), period, :shortest) == [
    between("2026-12-01 00:00", "2027-01-04 09:00"),
    between("2027-12-30 17:00", "2028-02-01 00:00"),
  ]

  once = schedule(:dates([date("2027-06-01")]), "T-2 17:00", "T+2 09:00")
  expect once.unknown(region(), period, :shortest) == []

  too_late = Schedule { ..once, on: :dates([date("2027-06-01"), date("2027-12-30")]) }
  expect too_late.unknown(region(), period, :shortest) == [
    between("2026-12-01 00:00", "2027-01-01 00:00"),
    between("2028-01-01 00:00", "2028-02-01 00:00"),
  ]
}

test "a schedule that reaches past both ends of its calendar is never known" {
  period = between("0000-01-01 00:00", "9999-12-31 23:59")
  unit = each("T", "D")
  endless = schedule(:weekdays([:mon]), "{unit}-3000000 00:00", "{unit}+3000000 00:00")
  expect minutes_in(period, endless) == [between("2027-01-01 00:00", "2028-01-01 00:00")]
  expect endless.unknown(region(), period, :shortest) == [period]
}
