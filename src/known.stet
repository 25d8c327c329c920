// A schedule is known at the times when the holidays of the years that its calendar lacks couldn't
// change what it says. Nothing is offered at other times.
//
// `Known` has the rule. Four spec functions spell it out, each followed by the code that's proved
// to match it. Then come the searches for how far another year's days could reach. The spec and the
// code share those, so it's `other_years_cannot_matter`, at the end, that proves them safe.
part of schedules

type Known =
  // A list of dates is taken to be complete, so no day of another year is chosen. If no count of
  // business days from one of the dates runs off the calendar, no other year comes into it at all.
  | always

  // If a count does run off, it ends somewhere outside the calendar's years. No other year's day is
  // chosen even so, and the schedule is known in all of those years.
  | in_its_years

  // Any other schedule may choose days of other years too. It's known in the calendar's years, less
  // what such a day could reach, as last December's month end reaches into January.
  | out_of_reach

spec fn Schedule.when_known(self, days: BusinessDays) -> Known {
  :dates(dates) = @on else return :out_of_reach
  runs_off = any date in dates {
    day = time.epoch_day(date)
    @chooses(day, days) and (@from.runs_off(day, days) or @until.runs_off(day, days))
  }

  if runs_off { :in_its_years } else { :always }
}

fn Schedule.find_when_known(self, days: BusinessDays) -> Known {
  claim result == @when_known(days)

  :dates(dates) = @on else return :out_of_reach
  runs_off = dates.any(date => {
    day = date.day_number()
    @has_month_of(date) and (@from.steps_off(day, days) or @until.steps_off(day, days))
  })

  if runs_off { :in_its_years } else { :always }
}

// The local times at which the schedule is known, or none if it has no such limits.
spec fn Schedule.known_limits(self, days: BusinessDays) -> Span? {
  (start, end) = (days.first_day * 24 * 60, (days.last_day + 1) * 24 * 60)
  match @when_known(days) {
    :always => none
    :in_its_years => Span { start, end }
    :out_of_reach => Span {
      start: max(start, @latest_end_before(days)),
      end: min(end, @earliest_start_after(days)),
    }
  }
}

fn Schedule.find_known_limits(self, days: BusinessDays) -> Span? {
  claim result == @known_limits(days)

  match @find_when_known(days) {
    :always => none
    :in_its_years => years_of(days)
    :out_of_reach => years_of(days)
      .within(Span { start: @latest_end_before(days), end: @earliest_start_after(days) })
  }
}

// This minute in UTC is within those limits, once they're converted by `reading`.
pub spec fn Schedule.is_known_at(self, region: Region, reading: Reading, minute: Int) -> Bool {
  @known_limits(region.days) is not some(limits)
    or limits.start < limits.end
      and clocks.start_of(region.zone, limits.start, reading) <= minute
      and minute < clocks.end_of(region.zone, limits.end, reading)
}

// Returns the minutes of `period` at which the schedule isn't known.
pub fn Schedule.unknown(self, region: Region, period: Span, reading: Reading) -> List<Span> {
  claim every minute: Int {
    covers(result, minute) == (period.has(minute) and not @is_known_at(region, reading, minute))
  }

  limits = @find_known_limits(region.days) else return []
  if limits.is_empty() { return spans.gaps(period, []) }
  spans.gaps(period, [clocks.to_utc(region.zone, limits, reading)])
}

// A schedule that has limits is laid out in all of its calendar's years, even where it isn't known,
// since what their own days give there is certain. Outside them, its minutes could be a guess.
spec fn Schedule.is_laid_out_at(self, days: BusinessDays, local: Int) -> Bool {
  @when_known(days) is :always or days.first_day * 24 * 60 <= local < (days.last_day + 1) * 24 * 60
}

fn Schedule.part_to_lay_out(self, days: BusinessDays, near: Span) -> Span {
  claim every local: Int {
    result.has(local) == (near.has(local) and @is_laid_out_at(days, local))
  }

  if @find_when_known(days) is :always { near } else { near.within(years_of(days)) }
}

// Returns the calendar's years, in local time.
fn years_of(days: BusinessDays) -> Span {
  Span { start: days.first_day * minutes_per_day, end: (days.last_day + 1) * minutes_per_day }
}

// A calendar leaves a year to spare at each end of the dates. Only a business day's number that few
// months have could take a longer search than this.
const longest_search = 364

// Returns the latest local minute at which the span of a day before the calendar's years could end.
// If that's before they begin, it may be any such minute.
fn Schedule.latest_end_before(self, days: BusinessDays) -> Int {
  if @until.unit is :days { return @until.on(@last_choice_before(days), days) }

  // Every day in between may be a holiday, except for the business days that give it its number.
  between = if @on is :business_day_of_month(nth) { max(-nth - 1, 0) } else { 0 }
  Edge { ..@until, count: max(@until.count - between, 0) }.on(days.first_day - 1, days)
}

// The same, for the start of the span of a day after the calendar's years.
fn Schedule.earliest_start_after(self, days: BusinessDays) -> Int {
  if @from.unit is :days { return @from.on(@first_choice_after(days), days) }
  between = if @on is :business_day_of_month(nth) { max(nth - 1, 0) } else { 0 }
  Edge { ..@from, count: min(@from.count + between, 0) }.on(days.last_day + 1, days)
}

fn Schedule.last_choice_before(self, days: BusinessDays) -> Int {
  claim result < days.first_day
  claim every day in result + 1..days.first_day { @never_chooses(day, days) }

  furthest = days.first_day - longest_search
  for day in reverse furthest..days.first_day {
    if @could_fall_on(day, days) { return day }
  }

  furthest - 1
}

fn Schedule.first_choice_after(self, days: BusinessDays) -> Int {
  claim result > days.last_day
  claim every day in days.last_day + 1..result { @never_chooses(day, days) }

  furthest = days.last_day + longest_search
  for day in days.last_day + 1..furthest + 1 {
    if @could_fall_on(day, days) { return day }
  }

  furthest + 1
}

spec fn Schedule.never_chooses(self, day: Int, days: BusinessDays) -> Bool {
  every fuller: BusinessDays {
    if days.are_part_of(fuller) { not @chooses(day, fuller) }
  }
}

// Whether some holidays would have this day chosen. It may be in any year.
fn Schedule.could_fall_on(self, day: time.DayNumber, days: BusinessDays) -> Bool {
  claim result or @never_chooses(day, days)

  date = Date.from_day_number(day)
  if not @has_month_of(date) { return false }
  match @on {
    :every_day | :non_business_days => true
    :business_days => days.could_have(day)
    :business_day_of_month(nth) => days.could_number(date, nth)
    :weekdays(weekdays) => weekdays.has(weekday_of(date))
    :dates(dates) => dates.has(date)
  }
}

// This minute of local time is within the schedule's limits, before they're converted.
spec fn Schedule.is_known_locally(self, days: BusinessDays, local: Int) -> Bool {
  @known_limits(days) is not some(limits) or limits.has(local)
}

// At a local time that's taken as known, no holidays of other years could change the answer.
pub proof fn other_years_cannot_matter(
  schedule: Schedule,
  calendar: Calendar,
  fuller: Calendar,
  local: Int,
) {
  require schedule.fits(calendar), calendar.is_part_of(fuller)
  claim if BusinessDays(calendar) returns days and BusinessDays(fuller) returns all_days {
    if schedule.is_known_locally(days, local) {
      schedule.includes(days, local) == schedule.includes(all_days, local)
    }
  }

  if BusinessDays(calendar) returns days and BusinessDays(fuller) returns all_days {
    calendars.more_years_keep_the_days(days, calendar, all_days, fuller)
    if schedule.is_known_locally(days, local) {
      prove every day in all_days.first_day..all_days.last_day + 1 {
        schedule.has_span_at(day, all_days, local)
          == (days.first_day <= day <= days.last_day and schedule.has_span_at(day, days, local))
      } by {
        if days.first_day <= day <= days.last_day {
          days_inside_agree(schedule, days, calendar, all_days, day, local)
        } else {
          days_outside_fall_short(schedule, days, calendar, all_days, fuller, day, local)
        }
      }
    }
  }
}

// Listed dates that count no business days have these minutes and no others, and never ask for
// holidays. Neither claim depends on the calendar's years.
pub proof fn listed_dates_keep_their_own_minutes(
  schedule: Schedule,
  dates: Dates,
  regions: Regions,
  calendar: Calendar,
) {
  require schedule.on == :dates(dates), schedule.fits(calendar)
  require not schedule.from.counts_business_days(), not schedule.until.counts_business_days()
  require regions.get(schedule.calendar) is some(region) and region.follows(calendar)
  claim every reading: Reading {
    every minute: Int {
      schedule.is_known_at(regions[schedule.calendar], reading, minute)
    }
  }

  claim every local: Int {
    schedule.has_local(regions, local) == any date in dates {
      (from, until, day) = (schedule.from, schedule.until, time.epoch_day(date))
      (schedule.months is not some(months) or months.has(date.month))
        and (day + from.count) * 24 * 60 + from.minute <= local
        and local < (day + until.count) * 24 * 60 + until.minute
    }
  }

  days = regions[schedule.calendar].days
  prove every date in dates {
    day = time.epoch_day(date)
    days.first_day <= day <= days.last_day
      and schedule.chooses(day, days)
        == (schedule.months is not some(months) or months.has(date.month))
  } by {
    calendars.years_have_their_days(days, calendar, date)
  }
}
