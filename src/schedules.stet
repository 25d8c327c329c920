// Works out the minutes of a recurring freeze or window.
part reach, lemmas/schedules

import json { Json }
import time { Date }
import tzdata
import zone { Zone }
import ./calendars { BusinessDays, Calendar, Weekday, weekday_of }
import ./clocks { Reading, beyond_any_offset, minutes_per_day }
import ./edges { Edge }
import ./spans { Span, are_apart, covers }

// An empty list is refused, since it would leave a freeze with no effect.
pub type Weekdays = List<Weekday> where it.size > 0, "can't be empty"
pub type Dates = List<Date> where it.size > 0, "can't be empty"
pub type Months = List<time.Month> where it.size > 0, "can't be empty"

pub type Nth = Int where -31 <= it <= 31 and it != 0, "must be 1 to 31, or -1 to -31 from the end"

pub type Days =
  | every_day
  | business_days
  | non_business_days
  | business_day_of_month(Nth)
  | weekdays(Weekdays)
  | dates(Dates)

// Each day that's chosen by `on` and `months` gives a span, from `from` up to `until`.
pub data Schedule { calendar: Text, on: Days, months: Months? = none, from: Edge, until: Edge }
  where from.is_always_before(until),
    "`until` must always be after `from`. For the next day, write D+1"

Schedule is Json { null_is_none = false }

pub spec fn Schedule.chooses(self, day: Int, days: BusinessDays) -> Bool {
  date = time.date_of_epoch_day(day)
  (@months is not some(months) or months.has(date.month)) and match @on {
    :every_day => true
    :business_days => days.includes(day)
    :non_business_days => not days.includes(day)
    :business_day_of_month(nth) => days.is_numbered(date, nth)
    :weekdays(weekdays) => weekdays.has(weekday_of(date))
    :dates(dates) => dates.has(date)
  }
}

// Some day of the calendar's years is chosen, and so is each date that's listed.
pub spec fn Schedule.takes_effect(self, days: BusinessDays) -> Bool {
  (any day in days.first_day..days.last_day + 1 { @chooses(day, days) })
    and (@on is not :dates(dates) or every date in dates { @chooses(time.epoch_day(date), days) })
}

// The day is chosen, and its span has this minute of local time.
pub spec fn Schedule.has_span_at(self, day: Int, days: BusinessDays, local: Int) -> Bool {
  @chooses(day, days) and @from.minute_for(day, days) <= local < @until.minute_for(day, days)
}

pub spec fn Schedule.includes(self, days: BusinessDays, local: Int) -> Bool {
  any day in days.first_day..days.last_day + 1 { @has_span_at(day, days, local) }
}

// A list of dates is taken to be complete. So unless business days that are counted from one run
// off the calendar, the schedule is known at all times, even outside the calendar's years.
pub spec fn Schedule.needs_no_other_year(self, days: BusinessDays) -> Bool {
  @on is :dates(dates) and every date in dates {
    day = time.epoch_day(date)
    not (@chooses(day, days) and (@from.runs_off(day, days) or @until.runs_off(day, days)))
  }
}

// Any other schedule is known just for these minutes of local time. They're in the calendar's
// years, and no day outside them could reach them, as last December's month end reaches into
// January.
pub spec fn Schedule.known_from(self, days: BusinessDays) -> Int {
  start = days.first_day * 24 * 60
  if @on is :dates(_) { start } else { max(start, @latest_end_before(days)) }
}

pub spec fn Schedule.known_until(self, days: BusinessDays) -> Int {
  end = (days.last_day + 1) * 24 * 60
  if @on is :dates(_) { end } else { min(end, @earliest_start_after(days)) }
}

spec fn Schedule.is_known_locally(self, days: BusinessDays, local: Int) -> Bool {
  @needs_no_other_year(days) or @known_from(days) <= local < @known_until(days)
}

// Any dates that the schedule lists are in the calendar's years.
pub spec fn Schedule.fits(self, calendar: Calendar) -> Bool {
  @on is not :dates(dates) or every date in dates { calendar.has_year(date.year) }
}

// A calendar that's ready for use.
pub data Region { zone: Zone, days: BusinessDays }

pub spec fn Region.follows(self, calendar: Calendar) -> Bool {
  tzdata.load(calendar.zone) is some(named) and identical(named, @zone) and @days.follow(calendar)
}

// Each calendar, under its name.
pub type Regions = Map<Text, Region>

// This minute of local time is in the schedule, and in the years of its calendar if it needs those.
pub spec fn Schedule.has_local(self, regions: Regions, local: Int) -> Bool {
  regions.get(@calendar) is some(region)
    and (@needs_no_other_year(region.days)
      or region.days.first_day * 24 * 60 <= local < (region.days.last_day + 1) * 24 * 60)
    and @includes(region.days, local)
}

pub spec fn is_scheduled(schedules: [Schedule], regions: Regions, local: Int) -> Bool {
  any schedule in schedules { schedule.has_local(regions, local) }
}

// The scheduled minutes run from `start` up to `end` without a break, and no further.
pub spec fn is_run(schedules: [Schedule], regions: Regions, start: Int, end: Int) -> Bool {
  start < end
    and (every local in start..end { is_scheduled(schedules, regions, local) })
    and not is_scheduled(schedules, regions, start - 1)
    and not is_scheduled(schedules, regions, end)
}

// This minute in UTC is in some run, once its ends are converted. No period comes into it.
pub spec fn hold_at(
  schedules: [Schedule],
  regions: Regions,
  zone: Zone,
  reading: Reading,
  minute: Int,
) -> Bool {
  any run: Span {
    is_run(schedules, regions, run.start, run.end)
      and clocks.start_of(zone, run.start, reading) <= minute
      and minute < clocks.end_of(zone, run.end, reading)
  }
}

pub spec fn Schedule.is_known_at(self, region: Region, reading: Reading, minute: Int) -> Bool {
  (start, end) = (@known_from(region.days), @known_until(region.days))
  @needs_no_other_year(region.days)
    or start < end
      and clocks.start_of(region.zone, start, reading) <= minute
      and minute < clocks.end_of(region.zone, end, reading)
}

// Returns the minutes of `period` that are in any of the schedules, whose calendars are all in
// `zone`.
pub fn lay_out(
  schedules: [Schedule],
  regions: Regions,
  zone: Zone,
  period: Span,
  reading: Reading,
) -> List<Span> {
  claim are_apart(result)
  claim every minute: Int {
    covers(result, minute)
      == (period.has(minute) and hold_at(schedules, regions, zone, reading, minute))
  }

  near = Span { start: period.start - beyond_any_offset, end: period.end + beyond_any_offset }
  runs = local_runs(schedules, regions, near)
  minutes = runs.map(run => clocks.to_utc(zone, run, reading))
  prove every minute in period.start..period.end {
    covers(minutes, minute) == hold_at(schedules, regions, zone, reading, minute)
  } by {
    near_runs_decide(schedules, regions, zone, reading, near, runs, minute)
  }

  spans.merged(period, minutes)
}

// Spans that touch are joined in local time, so that a clock change can't open a gap between them.
fn local_runs(schedules: [Schedule], regions: Regions, near: Span) -> List<Span> {
  claim are_apart(result)
  claim every local: Int {
    covers(result, local) == (near.has(local) and is_scheduled(schedules, regions, local))
  }

  var found = List<Span>()
  for at, schedule in schedules {
    invariant every local in near.start..near.end {
      covers(found, local) == any i in 0..at { schedules[i].has_local(regions, local) }
    }

    days = regions[schedule.calendar].days
    reached = if schedule.is_always_known(days) { near } else { near.within(years_of(days)) }
    found.append(schedule.local_spans(days, reached))
  }

  spans.merged(near, found)
}

// Returns the minutes of `period` for which the answer may depend on a year that the calendar
// lacks. `reading` is for the span that's known.
pub fn Schedule.unknown(self, region: Region, period: Span, reading: Reading) -> List<Span> {
  claim every minute: Int {
    covers(result, minute) == (period.has(minute) and not @is_known_at(region, reading, minute))
  }

  if @is_always_known(region.days) { return [] }
  spans.gaps(period, @known(region, reading))
}

fn Schedule.is_always_known(self, days: BusinessDays) -> Bool {
  claim result == @needs_no_other_year(days)

  :dates(dates) = @on else return false
  dates.all(date => {
    day = date.day_number()
    is_idle = @months is some(months) and not months.has(date.month)
    is_idle or @from.is_settled(day, days) and @until.is_settled(day, days)
  })
}

// Returns the calendar's years, in local time.
fn years_of(days: BusinessDays) -> Span {
  Span { start: days.first_day * minutes_per_day, end: (days.last_day + 1) * minutes_per_day }
}

pub fn Schedule.first_date_outside_months(self) -> Date? {
  :dates(dates) = @on else return none
  months = try @months
  dates.first_where(date => not months.has(date.month))
}

pub fn Schedule.falls_on_some_day(self, days: BusinessDays) -> Bool {
  claim result == any day in days.first_day..days.last_day + 1 { @chooses(day, days) }

  for day in days.first_day..days.last_day + 1 {
    if @falls_on(day, days) { return true }
  }

  false
}

// Returns the parts of its spans that are in `near`, in local time.
fn Schedule.local_spans(self, days: BusinessDays, near: Span) -> List<Span> {
  claim every local: Int {
    covers(result, local) == (near.has(local) and @includes(days, local))
  }

  var found = List<Span>()
  first = @first_day_ending_after(near.start, days)
  for day in first..days.last_day + 1 {
    // The days before `first` end too soon to matter, and those after a `break` start too late.
    invariant every local: Int {
      covers(found, local)
        == (near.has(local) and any done in first..day { @has_span_at(done, days, local) })
    }

    start = @from.on(day, days)
    proof edges.keeps_order(@from, days, day)
    if start >= near.end { break }
    if @falls_on(day, days) {
      found.push(Span { start: max(start, near.start), end: min(@until.on(day, days), near.end) })
    }
  }

  found
}

fn Schedule.first_day_ending_after(self, minute: Int, days: BusinessDays) -> Int {
  claim result >= days.first_day
  claim every day in days.first_day..result { @until.minute_for(day, days) <= minute }

  var low = days.first_day, high = days.last_day + 1
  while low < high {
    invariant days.first_day <= low and high <= days.last_day + 1

    middle = low + (high - low) / 2
    proof edges.keeps_order(@until, days, middle)
    if @until.on(middle, days) > minute { high = middle } else { low = middle + 1 }
  }

  low
}

fn Schedule.falls_on(self, day: Int, days: BusinessDays) -> Bool {
  claim if days.first_day <= day <= days.last_day { result == @chooses(day, days) }

  date = Date.from_day_number(day)
  if @months is some(months) and not months.has(date.month) { return false }
  match @on {
    :every_day => true
    :business_days => days.has(day)
    :non_business_days => not days.has(day)
    :business_day_of_month(nth) => days.is_nth_of_month(date, nth)
    :weekdays(weekdays) => weekdays.has(weekday_of(date))
    :dates(dates) => dates.has(date)
  }
}

fn Schedule.known(self, region: Region, reading: Reading) -> List<Span> {
  local = @known_locally(region.days)
  if local.start < local.end { [clocks.to_utc(region.zone, local, reading)] } else { [] }
}

fn Schedule.known_locally(self, days: BusinessDays) -> Span {
  claim result.start == @known_from(days) and result.end == @known_until(days)

  var local = years_of(days)
  if @on is not :dates(_) {
    local.start = max(local.start, @latest_end_before(days))
    local.end = min(local.end, @earliest_start_after(days))
  }

  local
}

// At a local time that's taken as known, no holidays of other years could change the answer.
pub proof fn other_years_cannot_matter(
  schedule: Schedule,
  calendar: Calendar,
  fuller: Calendar,
  local: Int,
) {
  require schedule.fits(calendar), calendar.is_part_of(fuller)
  claim if BusinessDays(calendar) returns days and BusinessDays(fuller) returns all_days {
    if schedule.is_known_locally(days, local) {
      schedule.includes(days, local) == schedule.includes(all_days, local)
    }
  }

  if BusinessDays(calendar) returns days and BusinessDays(fuller) returns all_days {
    calendars.more_years_keep_the_days(days, calendar, all_days, fuller)
    if schedule.is_known_locally(days, local) {
      prove every day in all_days.first_day..all_days.last_day + 1 {
        schedule.has_span_at(day, all_days, local)
          == (days.first_day <= day <= days.last_day and schedule.has_span_at(day, days, local))
      } by {
        if days.first_day <= day <= days.last_day {
          days_inside_agree(schedule, days, calendar, all_days, day, local)
        } else {
          days_outside_fall_short(schedule, days, calendar, all_days, fuller, day, local)
        }
      }
    }
  }
}

// Listed dates that count no business days have these minutes and no others, and never ask for
// holidays. Neither claim depends on the calendar's years.
pub proof fn listed_dates_keep_their_own_minutes(
  schedule: Schedule,
  dates: Dates,
  regions: Regions,
  calendar: Calendar,
) {
  require schedule.on == :dates(dates), schedule.fits(calendar)
  require not schedule.from.counts_business_days(), not schedule.until.counts_business_days()
  require regions.get(schedule.calendar) is some(region) and region.follows(calendar)
  claim every reading: Reading {
    every minute: Int {
      schedule.is_known_at(regions[schedule.calendar], reading, minute)
    }
  }

  claim every local: Int {
    schedule.has_local(regions, local) == any date in dates {
      (from, until, day) = (schedule.from, schedule.until, time.epoch_day(date))
      (schedule.months is not some(months) or months.has(date.month))
        and (day + from.count) * 24 * 60 + from.minute <= local
        and local < (day + until.count) * 24 * 60 + until.minute
    }
  }

  days = regions[schedule.calendar].days
  prove every date in dates {
    day = time.epoch_day(date)
    days.first_day <= day <= days.last_day
      and schedule.chooses(day, days)
        == (schedule.months is not some(months) or months.has(date.month))
  } by {
    calendars.years_have_their_days(days, calendar, date)
  }
}
