// How far the days outside a calendar's years could reach into them, whatever their holidays.
part of schedules

// A calendar leaves a year to spare at each end of the dates. Only a business day's number that few
// months have could take a longer search than this.
const longest_search = 364

// Returns the latest local minute at which the span of a day before the calendar's years could end.
// If that's before they begin, it may be any such minute.
fn Schedule.latest_end_before(self, days: BusinessDays) -> Int {
  if @until.unit is :days { return @until.on(@last_choice_before(days), days) }

  // Every day in between may be a holiday, except for the business days that give it its number.
  between = if @on is :business_day_of_month(nth) { max(-nth - 1, 0) } else { 0 }
  Edge { ..@until, count: max(@until.count - between, 0) }.on(days.first_day - 1, days)
}

// The same, for the start of the span of a day after the calendar's years.
fn Schedule.earliest_start_after(self, days: BusinessDays) -> Int {
  if @from.unit is :days { return @from.on(@first_choice_after(days), days) }
  between = if @on is :business_day_of_month(nth) { max(nth - 1, 0) } else { 0 }
  Edge { ..@from, count: min(@from.count + between, 0) }.on(days.last_day + 1, days)
}

fn Schedule.last_choice_before(self, days: BusinessDays) -> Int {
  claim result < days.first_day
  claim every day in result + 1..days.first_day { @never_chooses(day, days) }

  furthest = days.first_day - longest_search
  for day in reverse furthest..days.first_day {
    if @could_fall_on(day, days) { return day }
  }

  furthest - 1
}

fn Schedule.first_choice_after(self, days: BusinessDays) -> Int {
  claim result > days.last_day
  claim every day in days.last_day + 1..result { @never_chooses(day, days) }

  furthest = days.last_day + longest_search
  for day in days.last_day + 1..furthest + 1 {
    if @could_fall_on(day, days) { return day }
  }

  furthest + 1
}

spec fn Schedule.never_chooses(self, day: Int, days: BusinessDays) -> Bool {
  every fuller: BusinessDays {
    if days.are_part_of(fuller) { not @chooses(day, fuller) }
  }
}

// Whether some holidays would have this day chosen. It may be in any year.
fn Schedule.could_fall_on(self, day: time.DayNumber, days: BusinessDays) -> Bool {
  claim result or @never_chooses(day, days)

  date = Date.from_day_number(day)
  if @months is some(months) and not months.has(date.month) { return false }
  match @on {
    :every_day | :non_business_days => true
    :business_days => days.could_have(day)
    :business_day_of_month(nth) => days.could_number(date, nth)
    :weekdays(weekdays) => weekdays.has(weekday_of(date))
    :dates(dates) => dates.has(date)
  }
}
