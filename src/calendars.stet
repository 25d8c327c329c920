// A region's business days. Days are counted from 1970-01-01, as `Date.day_number` does.
import time { Date }

pub type Weekday = mon | tue | wed | thu | fri | sat | sun

// This leaves a year to spare at each end of the dates, for a zone's offset from UTC.
pub type Year = Int where 1 <= it <= 9998

// A calendar as it's written. `holidays` has to be complete from `first_year` to `last_year`, and
// nothing is known of other years.
pub data Calendar {
  zone: Text,
  first_year: Year,
  last_year: Year,
  weekend: List<Weekday> = [:sat, :sun],
  holidays: List<Date>,
}
  where first_year <= last_year, "first_year is after last_year",
    // A mistyped year would otherwise turn a holiday into a business day.
    holidays.all(day => first_year <= day.year <= last_year), "a holiday is outside its years"

pub type BusinessDays { pub readonly first_day: Int, pub readonly last_day: Int, days: List<Int> }

pub fn weekday_of(date: Date) -> Weekday { Weekday.all[date.weekday() - 1] }

pub fn BusinessDays.new(calendar: Calendar) -> BusinessDays {
  first = Date { year: calendar.first_year, month: 1, day: 1 }
  last = Date { year: calendar.last_year, month: 12, day: 31 }
  holidays = Set.of(calendar.holidays)
  days: List<Int> = first.through(last)
    .filter(date => not calendar.weekend.has(weekday_of(date)) and not holidays.has(date))
    .map(date => Int(date.day_number()))
  BusinessDays { first_day: first.day_number(), last_day: last.day_number(), days }
}

pub fn BusinessDays.has(self, day: Int) -> Bool { @days.get(@count_before(day)) == day }

// Returns the business day that's `count` after `day`, or before it if `count` is negative. `day`
// itself is never counted, and a count of 0 returns it. If the calendar runs out first, this
// returns the day just outside it, which stands for "some day beyond".
pub fn BusinessDays.step(self, day: Int, count: Int) -> Int {
  if count > 0 {
    @days.get(@count_before(day + 1) + count - 1) else (@last_day + 1)
  } else if count < 0 {
    @days.get(@count_before(day) + count) else (@first_day - 1)
  } else {
    day
  }
}

// Whether `date` is its month's nth business day. 1 is the first, and -1 is the last.
pub fn BusinessDays.is_nth_of_month(self, date: Date, nth: Int) -> Bool {
  month = date.year_month()
  outside = if nth > 0 {
    month.first_day().day_number() - 1
  } else {
    month.last_day().day_number() + 1
  }

  @step(outside, nth) == date.day_number()
}

fn BusinessDays.count_before(self, day: Int) -> Int { @days.partition_point(each => each < day) }
