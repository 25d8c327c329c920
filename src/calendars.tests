import ./helpers { date }

fn day(text: Str) -> Int { date(text).day_number() }

fn year_2027(holidays: [Str], weekend: [Weekday] = [:sat, :sun]) -> BusinessDays {
  BusinessDays(Calendar {
    zone: "UTC",
    first_year: 2027,
    last_year: 2027,
    weekend,
    holidays: holidays.map(text => date(text)),
  })
}

test "steps pass over Easter's weekend and holidays" {
  days = year_2027(["2027-03-29", "2027-03-26"])
  expect days.step(day("2027-03-25"), 1) == day("2027-03-30")
  expect days.step(day("2027-03-30"), -2) == day("2027-03-24")
  expect days.step(day("2027-03-27"), 1) == day("2027-03-30")
  expect days.step(day("2027-03-27"), -1) == day("2027-03-25")
  expect days.step(day("2027-03-27"), 0) == day("2027-03-27")
}

test "a step off either end gives the day outside" {
  days = year_2027([])
  expect days.step(day("2027-12-30"), 5) == day("2028-01-01")
  expect days.step(day("2027-01-04"), -5) == day("2026-12-31")
}

test "a holiday moves the first and last business days of its month" {
  days = year_2027(["2027-05-03", "2027-05-31"])
  may = date("2027-05-01").through(date("2027-05-31"))
  expect may.filter(each => days.is_nth_of_month(each, 1)) == [date("2027-05-04")]
  expect may.filter(each => days.is_nth_of_month(each, -1)) == [date("2027-05-28")]
  expect may.filter(each => days.is_nth_of_month(each, -19)) == [date("2027-05-04")]
  expect may.filter(each => days.is_nth_of_month(each, 20)) == []
}

test "a weekend can be Friday and Saturday" {
  days = year_2027([], [:fri, :sat])
  expect not days.has(day("2027-01-08")) and days.has(day("2027-01-10"))
}
