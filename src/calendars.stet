// A region's business days. Days are counted from 1970-01-01, as `Date.day_number` does.
part lemmas/calendars

import time { Date }

pub type Weekday = mon | tue | wed | thu | fri | sat | sun

// This leaves a year to spare at each end of the dates, for a zone's offset from UTC and for the
// days that could reach into a calendar.
pub type Year = Int where 1 <= it <= 9998

const earliest_day = Date { year: 1, month: 1, day: 1 }.day_number()
const latest_day = Date { year: 9998, month: 12, day: 31 }.day_number()

// A day in one of those years.
pub type Day = Int where earliest_day <= it <= latest_day

// A calendar as it's written. `holidays` has to be complete from `first_year` to `last_year`, and
// nothing is known of other years.
pub data Calendar {
  zone: Text,
  first_year: Year,
  last_year: Year,
  weekend: List<Weekday> = [:sat, :sun],
  holidays: List<Date>,
}
  where first_year <= last_year, "first_year is after last_year",
    // A mistyped year would otherwise turn a holiday into a business day.
    holidays.all(day => first_year <= day.year <= last_year), "a holiday is outside its years"

pub spec fn Calendar.is_business_day(self, date: Date) -> Bool {
  not @weekend.has(weekday_of(date)) and not @holidays.has(date)
}

pub spec fn Calendar.has_year(self, year: Int) -> Bool { @first_year <= year <= @last_year }

pub spec fn Calendar.has_holiday_in(self, year: Int) -> Bool {
  any date in @holidays { date.year == year }
}

// It has holidays in all of its years, or in none.
pub spec fn Calendar.leaves_no_year_out(self) -> Bool {
  @holidays.size == 0 or every year in @first_year..@last_year + 1 { @has_holiday_in(year) }
}

// Other zones may mislead: EST has no summer time, and Etc/GMT-5 is five hours ahead of UTC.
pub fn Calendar.is_in_utc_or_a_place(self) -> Bool {
  @zone is "UTC" | "Etc/UTC" or @zone.has('/') and not @zone.starts_with("Etc/")
}

// `fuller` is this calendar with any more years, which may have any holidays.
pub spec fn Calendar.is_part_of(self, fuller: Calendar) -> Bool {
  fuller.has_year(@first_year)
    and fuller.has_year(@last_year)
    and fuller.weekend == @weekend
    and every date: Date {
      if @has_year(date.year) { fuller.holidays.has(date) == @holidays.has(date) }
    }
}

// Returns the earliest year whose holidays seem to have been forgotten. An empty list means that
// there are none in any year.
pub fn Calendar.first_year_left_out(self) -> Int? {
  claim (result is none) == @leaves_no_year_out()

  if @holidays.is_empty() { return none }
  listed = Set.of(@holidays.map(date => Int(date.year)))
  for year in @first_year..@last_year + 1 {
    if not listed.has(year) { return year }
  }

  none
}

pub fn weekday_of(date: Date) -> Weekday {
  // 1970 began on a Thursday.
  claim Int(result) == (Int(Weekday.thu) + time.epoch_day(date)).floor_mod(7)

  Weekday.all[date.weekday() - 1]
}

pub type BusinessDays {
  pub readonly first_day: Day,
  pub readonly last_day: Day,
  weekend: List<Weekday>,
  days: List<Int>,
}
  claim every j in 0..@days.size {
    every i in 0..j { @days[i] < @days[j] }
  }
  claim every day in @days { @first_day <= day <= @last_day }

pub spec fn BusinessDays.includes(self, day: Int) -> Bool { @days.has(day) }

// These are the business days of just the calendar's years.
pub spec fn BusinessDays.follow(self, calendar: Calendar) -> Bool {
  @first_day == time.epoch_day(Date { year: calendar.first_year, month: 1, day: 1 })
    and @last_day == time.epoch_day(Date { year: calendar.last_year, month: 12, day: 31 })
    and @weekend == calendar.weekend
    and every day in @first_day..@last_day + 1 {
      @includes(day) == calendar.is_business_day(time.date_of_epoch_day(day))
    }
}

// Walks on a day at a time, until it has met `count` business days or has left the calendar.
pub spec fn BusinessDays.after(self, day: Int, count: Int) -> Int {
  decreases @last_day - day
  claim if count > 0 { min(day, @last_day) < result <= @last_day + 1 }

  if count <= 0 { return day }
  if day >= @last_day { return @last_day + 1 }
  @after(day + 1, count - Int(@includes(day + 1)))
}

pub spec fn BusinessDays.before(self, day: Int, count: Int) -> Int {
  decreases day - @first_day
  claim if count > 0 { @first_day - 1 <= result < max(day, @first_day) }

  if count <= 0 { return day }
  if day <= @first_day { return @first_day - 1 }
  @before(day - 1, count - Int(@includes(day - 1)))
}

pub spec fn BusinessDays.walk(self, day: Int, count: Int) -> Int {
  if count >= 0 { @after(day, count) } else { @before(day, -count) }
}

// The number of business days from `start` up to `end`, which isn't included.
pub spec fn BusinessDays.count_in(self, start: Int, end: Int) -> Int {
  range_list(start, end).count(day => @includes(day))
}

// The date is a business day, and its month has `nth` up to it, or `-nth` from it on.
pub spec fn BusinessDays.is_numbered(self, date: Date, nth: Int) -> Bool {
  day = time.epoch_day(date)
  month_start = day - date.day + 1
  month_end = month_start + time.days_in_month(date.year, date.month)
  @includes(day) and (nth == @count_in(month_start, day + 1) or -nth == @count_in(day, month_end))
}

pub fn BusinessDays.new(calendar: Calendar) -> BusinessDays {
  claim result.follow(calendar)

  first = Date { year: calendar.first_year, month: 1, day: 1 }
  last = Date { year: calendar.last_year, month: 12, day: 31 }
  holidays = Set.of(calendar.holidays)
  days: List<Int> = first.through(last)
    .filter(date => not calendar.weekend.has(weekday_of(date)) and not holidays.has(date))
    .map(date => Int(date.day_number()))

  // The claim is proved much sooner with this step.
  prove every day in first.day_number()..last.day_number() + 1 {
    days.has(day) == calendar.is_business_day(time.date_of_epoch_day(day))
  } by {
    prove first.through(last)[day - first.day_number()] == time.date_of_epoch_day(day)
  }

  BusinessDays {
    first_day: first.day_number(),
    last_day: last.day_number(),
    weekend: calendar.weekend,
    days,
  }
}

pub fn BusinessDays.has(self, day: Int) -> Bool {
  claim result == @includes(day)

  @days.get(@count_before(day)) == day
}

// Returns the business day that's `count` after `day`, or before it if `count` is negative. `day`
// itself is never counted, and a count of 0 returns it. If the calendar runs out first, this
// returns the day just outside it, which stands for "some day beyond".
pub fn BusinessDays.step(self, day: Int, count: Int) -> Int {
  claim result == @walk(day, count)

  if count > 0 {
    index = @count_before(day + 1)
    proof after_by_index(self, day, count, index)
    @days.get(index + count - 1) else (@last_day + 1)
  } else if count < 0 {
    index = @count_before(day)
    proof before_by_index(self, day, -count, index)
    @days.get(index + count) else (@first_day - 1)
  } else {
    day
  }
}

// Whether `date` is its month's nth business day. 1 is the first, and -1 is the last.
pub fn BusinessDays.is_nth_of_month(self, date: Date, nth: Int) -> Bool {
  claim if nth != 0 and @first_day <= time.epoch_day(date) <= @last_day {
    result == @is_numbered(date, nth)
  }

  month = date.year_month()
  outside = if nth > 0 {
    month.first_day().day_number() - 1
  } else {
    month.last_day().day_number() + 1
  }

  proof after_by_count(self, outside, nth, time.epoch_day(date))
  proof before_by_count(self, outside, -nth, time.epoch_day(date))
  @step(outside, nth) == date.day_number()
}

// Whether some holidays would leave `day` a business day. It may be in any year.
pub fn BusinessDays.could_have(self, day: time.DayNumber) -> Bool {
  claim every fuller: BusinessDays {
    if @are_part_of(fuller) and fuller.includes(day) { result }
  }

  not @weekend.has(weekday_of(Date.from_day_number(day)))
}

// Whether some holidays would make `date` its month's nth business day. It may be in any year.
pub fn BusinessDays.could_number(self, date: Date, nth: Int) -> Bool {
  claim every fuller: BusinessDays {
    if @are_part_of(fuller) and fuller.is_numbered(date, nth) { result }
  }

  month = date.year_month()
  (first, last) = if nth > 0 { (month.first_day(), date) } else { (date, month.last_day()) }
  var most = 0
  for day in first.day_number()..last.day_number() + 1 {
    invariant every fuller: BusinessDays {
      if @are_part_of(fuller) { fuller.count_in(first.day_number(), day) <= most }
    }

    if @could_have(day) { most += 1 }
  }

  @could_have(date.day_number()) and -most <= nth <= most
}

fn BusinessDays.count_before(self, day: Int) -> Int {
  claim @splits_at(day, result)

  @days.partition_point(each => each < day)
}

// The business days before `day` are those before `index` in the list.
spec fn BusinessDays.splits_at(self, day: Int, index: Int) -> Bool {
  0 <= index <= @days.size and every i, each in @days { (each < day) == (i < index) }
}
