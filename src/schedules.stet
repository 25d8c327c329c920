// Works out the minutes of a freeze or a window. known.stet says at which times that can be done,
// since a calendar has the holidays of only some years.
part known, lemmas/schedules

import json { Json }
import time { Date }
import tzdata
import zone { Zone }
import ./calendars { BusinessDays, Calendar, Weekday, weekday_of }
import ./clocks { Reading, beyond_any_offset, minutes_per_day }
import ./edges { Edge }
import ./spans { Span, are_apart, covers }

// An empty list is refused, since it would leave a freeze with no effect.
pub type Weekdays = List<Weekday> where it.size > 0, "can't be empty"
pub type Dates = List<Date> where it.size > 0, "can't be empty"
pub type Months = List<time.Month> where it.size > 0, "can't be empty"

pub type Nth = Int where -31 <= it <= 31 and it != 0, "must be 1 to 31, or -1 to -31 from the end"

pub type Days =
  | every_day
  | business_days
  | non_business_days
  | business_day_of_month(Nth)
  | weekdays(Weekdays)
  | dates(Dates)

// Each day that's chosen by `on` and `months` gives a span, from `from` up to `until`.
pub data Schedule { calendar: Text, on: Days, months: Months? = none, from: Edge, until: Edge }
  where from.is_always_before(until),
    "`until` must always be after `from`. For the next day, write D+1"

Schedule is Json { null_is_none = false }

pub spec fn Schedule.chooses(self, day: Int, days: BusinessDays) -> Bool {
  date = time.date_of_epoch_day(day)
  (@months is not some(months) or months.has(date.month)) and match @on {
    :every_day => true
    :business_days => days.includes(day)
    :non_business_days => not days.includes(day)
    :business_day_of_month(nth) => days.is_numbered(date, nth)
    :weekdays(weekdays) => weekdays.has(weekday_of(date))
    :dates(dates) => dates.has(date)
  }
}

// Some day of the calendar's years is chosen, and so is each date that's listed.
pub spec fn Schedule.takes_effect(self, days: BusinessDays) -> Bool {
  (any day in days.first_day..days.last_day + 1 { @chooses(day, days) })
    and (@on is not :dates(dates) or every date in dates { @chooses(time.epoch_day(date), days) })
}

// The day is chosen, and its span has this minute of local time.
pub spec fn Schedule.has_span_at(self, day: Int, days: BusinessDays, local: Int) -> Bool {
  @chooses(day, days) and @from.minute_for(day, days) <= local < @until.minute_for(day, days)
}

pub spec fn Schedule.includes(self, days: BusinessDays, local: Int) -> Bool {
  any day in days.first_day..days.last_day + 1 { @has_span_at(day, days, local) }
}

// Any dates that the schedule lists are in the calendar's years.
pub spec fn Schedule.fits(self, calendar: Calendar) -> Bool {
  @on is not :dates(dates) or every date in dates { calendar.has_year(date.year) }
}

// A calendar that's ready for use.
pub data Region { zone: Zone, days: BusinessDays }

pub spec fn Region.follows(self, calendar: Calendar) -> Bool {
  tzdata.load(calendar.zone) is some(named) and identical(named, @zone) and @days.follow(calendar)
}

// Each calendar, under its name.
pub type Regions = Map<Text, Region>

// The schedule is laid out at this minute of local time, and has it.
pub spec fn Schedule.has_local(self, regions: Regions, local: Int) -> Bool {
  regions.get(@calendar) is some(region)
    and @is_laid_out_at(region.days, local)
    and @includes(region.days, local)
}

pub spec fn is_scheduled(schedules: [Schedule], regions: Regions, local: Int) -> Bool {
  any schedule in schedules { schedule.has_local(regions, local) }
}

// The scheduled minutes run from `start` up to `end` without a break, and no further.
pub spec fn is_run(schedules: [Schedule], regions: Regions, start: Int, end: Int) -> Bool {
  start < end
    and (every local in start..end { is_scheduled(schedules, regions, local) })
    and not is_scheduled(schedules, regions, start - 1)
    and not is_scheduled(schedules, regions, end)
}

// This minute in UTC is in some run, once its ends are converted. No period comes into it.
pub spec fn hold_at(
  schedules: [Schedule],
  regions: Regions,
  zone: Zone,
  reading: Reading,
  minute: Int,
) -> Bool {
  any run: Span {
    is_run(schedules, regions, run.start, run.end)
      and clocks.start_of(zone, run.start, reading) <= minute
      and minute < clocks.end_of(zone, run.end, reading)
  }
}

// Returns the minutes of `period` that are in any of the schedules, whose calendars are all in
// `zone`.
pub fn lay_out(
  schedules: [Schedule],
  regions: Regions,
  zone: Zone,
  period: Span,
  reading: Reading,
) -> List<Span> {
  claim are_apart(result)
  claim every minute: Int {
    covers(result, minute)
      == (period.has(minute) and hold_at(schedules, regions, zone, reading, minute))
  }

  near = Span { start: period.start - beyond_any_offset, end: period.end + beyond_any_offset }
  runs = local_runs(schedules, regions, near)
  minutes = runs.map(run => clocks.to_utc(zone, run, reading))
  prove every minute in period.start..period.end {
    covers(minutes, minute) == hold_at(schedules, regions, zone, reading, minute)
  } by {
    near_runs_decide(schedules, regions, zone, reading, near, runs, minute)
  }

  spans.merged(period, minutes)
}

// Spans that touch are joined in local time, so that a clock change can't open a gap between them.
fn local_runs(schedules: [Schedule], regions: Regions, near: Span) -> List<Span> {
  claim are_apart(result)
  claim every local: Int {
    covers(result, local) == (near.has(local) and is_scheduled(schedules, regions, local))
  }

  var found = List<Span>()
  for at, schedule in schedules {
    invariant every local in near.start..near.end {
      covers(found, local) == any i in 0..at { schedules[i].has_local(regions, local) }
    }

    days = regions[schedule.calendar].days
    found.append(schedule.local_spans(days, schedule.part_to_lay_out(days, near)))
  }

  spans.merged(near, found)
}

fn Schedule.has_month_of(self, date: Date) -> Bool {
  @months is not some(months) or months.has(date.month)
}

pub fn Schedule.first_date_outside_months(self) -> Date? {
  :dates(dates) = @on else return none
  dates.first_where(date => not @has_month_of(date))
}

pub fn Schedule.falls_on_some_day(self, days: BusinessDays) -> Bool {
  claim result == any day in days.first_day..days.last_day + 1 { @chooses(day, days) }

  for day in days.first_day..days.last_day + 1 {
    if @falls_on(day, days) { return true }
  }

  false
}

// Returns the parts of its spans that are in `near`, in local time.
fn Schedule.local_spans(self, days: BusinessDays, near: Span) -> List<Span> {
  claim every local: Int {
    covers(result, local) == (near.has(local) and @includes(days, local))
  }

  var found = List<Span>()
  first = @first_day_ending_after(near.start, days)
  for day in first..days.last_day + 1 {
    // The days before `first` end too soon to matter, and those after a `break` start too late.
    invariant every local: Int {
      covers(found, local)
        == (near.has(local) and any done in first..day { @has_span_at(done, days, local) })
    }

    start = @from.on(day, days)
    proof edges.keeps_order(@from, days, day)
    if start >= near.end { break }
    if @falls_on(day, days) {
      found.push(Span { start: max(start, near.start), end: min(@until.on(day, days), near.end) })
    }
  }

  found
}

fn Schedule.first_day_ending_after(self, minute: Int, days: BusinessDays) -> Int {
  claim result >= days.first_day
  claim every day in days.first_day..result { @until.minute_for(day, days) <= minute }

  var low = days.first_day, high = days.last_day + 1
  while low < high {
    invariant days.first_day <= low and high <= days.last_day + 1

    middle = low + (high - low) / 2
    proof edges.keeps_order(@until, days, middle)
    if @until.on(middle, days) > minute { high = middle } else { low = middle + 1 }
  }

  low
}

fn Schedule.falls_on(self, day: Int, days: BusinessDays) -> Bool {
  claim if days.first_day <= day <= days.last_day { result == @chooses(day, days) }

  date = Date.from_day_number(day)
  if not @has_month_of(date) { return false }
  match @on {
    :every_day => true
    :business_days => days.has(day)
    :non_business_days => not days.has(day)
    :business_day_of_month(nth) => days.is_nth_of_month(date, nth)
    :weekdays(weekdays) => weekdays.has(weekday_of(date))
    :dates(dates) => dates.has(date)
  }
}
