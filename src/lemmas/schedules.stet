// Why a schedule's minutes depend neither on the period that's laid out, nor on other years.
part of schedules

import ../clocks { earliest_local, latest_local }

proof fn days_inside_agree(
  schedule: Schedule,
  days: BusinessDays,
  calendar: Calendar,
  all_days: BusinessDays,
  day: Int,
  local: Int,
) {
  require days.follow(calendar), days.are_part_of(all_days), days.first_day <= day <= days.last_day
  require years_of(days).has(local) or schedule.when_known(days) is :always
  claim schedule.has_span_at(day, days, local) == schedule.has_span_at(day, all_days, local)

  date = time.date_of_epoch_day(day)
  if schedule.on is :business_day_of_month(nth) {
    calendars.numbers_agree(days, calendar, all_days, date, nth)
  }

  if schedule.chooses(day, days) {
    // Either edge may run off the calendar.
    edges_agree(schedule.from, days, all_days, day, local)
    edges_agree(schedule.until, days, all_days, day, local)
  }
}

proof fn edges_agree(edge: Edge, days: BusinessDays, all_days: BusinessDays, day: Int, local: Int) {
  require days.are_part_of(all_days), days.first_day <= day <= days.last_day
  require years_of(days).has(local) or not edge.runs_off(day, days)
  claim (edge.minute_for(day, days) <= local) == (edge.minute_for(day, all_days) <= local)

  calendars.walks_on_agree(days, all_days, day, edge.count)
  calendars.walks_back_agree(days, all_days, day, -edge.count)
}

proof fn days_outside_fall_short(
  schedule: Schedule,
  days: BusinessDays,
  calendar: Calendar,
  all_days: BusinessDays,
  fuller: Calendar,
  day: Int,
  local: Int,
) {
  require days.follow(calendar),
    all_days.follow(fuller),
    days.are_part_of(all_days),
    schedule.fits(calendar)
  require all_days.first_day <= day <= all_days.last_day, not days.first_day <= day <= days.last_day
  require schedule.is_known_locally(days, local)
  claim not schedule.has_span_at(day, all_days, local)

  if schedule.on is :dates(_) {
    // A day outside the years isn't one of the dates.
    calendars.years_have_their_days(days, calendar, time.date_of_epoch_day(day))
  } else if schedule.chooses(day, all_days) {
    if day < days.first_day {
      earlier_day_ends_in_time(schedule, days, calendar, all_days, day)
    } else {
      later_day_starts_in_time(schedule, days, calendar, all_days, day)
    }
  }
}

proof fn earlier_day_ends_in_time(
  schedule: Schedule,
  days: BusinessDays,
  calendar: Calendar,
  all_days: BusinessDays,
  day: Int,
) {
  require days.follow(calendar), days.are_part_of(all_days), schedule.on is not :dates(_)
  require all_days.first_day <= day < days.first_day, schedule.chooses(day, all_days)
  claim schedule.known_limits(days) is some(limits)
    and (schedule.until.minute_for(day, all_days) <= limits.start
      or limits.start >= (days.last_day + 1) * 24 * 60)

  between = if schedule.on is :business_day_of_month(nth) { max(-nth - 1, 0) } else { 0 }
  if schedule.on is :business_day_of_month(nth) {
    calendars.numbering_days_are_between(days, calendar, all_days, day, nth)
  }

  count = schedule.until.count
  calendars.walks_on_pass(all_days, day, days.first_day - 1, count, between)
  calendars.walks_on_agree(days, all_days, days.first_day - 1, count - between)
}

proof fn later_day_starts_in_time(
  schedule: Schedule,
  days: BusinessDays,
  calendar: Calendar,
  all_days: BusinessDays,
  day: Int,
) {
  require days.follow(calendar), days.are_part_of(all_days), schedule.on is not :dates(_)
  require days.last_day < day <= all_days.last_day, schedule.chooses(day, all_days)
  claim schedule.known_limits(days) is some(limits)
    and (schedule.from.minute_for(day, all_days) >= limits.end
      or limits.end <= days.first_day * 24 * 60)

  between = if schedule.on is :business_day_of_month(nth) { max(nth - 1, 0) } else { 0 }
  if schedule.on is :business_day_of_month(nth) {
    calendars.numbering_days_are_between(days, calendar, all_days, day, nth)
  }

  count = -schedule.from.count
  calendars.walks_back_pass(all_days, day, days.last_day + 1, count, between)
  calendars.walks_back_agree(days, all_days, days.last_day + 1, count - between)
}

// `runs` are the scheduled minutes of `near`, which has all that's close to `minute`.
spec fn are_runs_around(
  runs: [Span],
  schedules: [Schedule],
  regions: Regions,
  near: Span,
  minute: Int,
) -> Bool {
  are_apart(runs)
    and near.start <= minute - beyond_any_offset
    and near.end >= minute + 1 + beyond_any_offset
    and every local: Int {
      covers(runs, local) == (near.has(local) and is_scheduled(schedules, regions, local))
    }
}

// A run that's cut short at an end of `near` is cut too far from the minute to matter.
proof fn near_runs_decide(
  schedules: [Schedule],
  regions: Regions,
  zone: Zone,
  reading: Reading,
  near: Span,
  runs: [Span],
  minute: Int,
) {
  require are_runs_around(runs, schedules, regions, near, minute)
  claim hold_at(schedules, regions, zone, reading, minute)
    == any run in runs { reads_over(run, zone, reading, minute) }

  prove every run in runs {
    if reads_over(run, zone, reading, minute) { hold_at(schedules, regions, zone, reading, minute) }
  } by {
    part_is_in_a_run(schedules, regions, zone, reading, near, runs, run, minute)
  }

  prove every whole: Span {
    if is_run(schedules, regions, whole.start, whole.end)
        and reads_over(whole, zone, reading, minute) {
      any run in runs { reads_over(run, zone, reading, minute) }
    }
  } by {
    run_has_a_part(schedules, regions, zone, reading, near, runs, whole, minute)
  }
}

spec fn reads_over(run: Span, zone: Zone, reading: Reading, minute: Int) -> Bool {
  clocks.start_of(zone, run.start, reading) <= minute < clocks.end_of(zone, run.end, reading)
}

proof fn part_is_in_a_run(
  schedules: [Schedule],
  regions: Regions,
  zone: Zone,
  reading: Reading,
  near: Span,
  runs: [Span],
  part: Span,
  minute: Int,
) {
  require are_runs_around(runs, schedules, regions, near, minute)
  require runs.has(part), reads_over(part, zone, reading, minute)
  claim hold_at(schedules, regions, zone, reading, minute)

  prove every local in part.start..part.end { covers(runs, local) }
  prove not covers(runs, part.start - 1) and not covers(runs, part.end)

  whole = Span {
    start: run_start(schedules, regions, part.start),
    end: run_end(schedules, regions, part.end),
  }

  prove is_run(schedules, regions, whole.start, whole.end)
}

proof fn run_has_a_part(
  schedules: [Schedule],
  regions: Regions,
  zone: Zone,
  reading: Reading,
  near: Span,
  runs: [Span],
  whole: Span,
  minute: Int,
) {
  require are_runs_around(runs, schedules, regions, near, minute)
  require is_run(schedules, regions, whole.start, whole.end),
    reads_over(whole, zone, reading, minute)
  claim any run in runs { reads_over(run, zone, reading, minute) }

  (start, end) = (max(whole.start, near.start), min(whole.end, near.end))
  spans.run_is_in_one_span(runs, start, end)
}

spec fn run_start(schedules: [Schedule], regions: Regions, local: Int) -> Int {
  decreases local - earliest_local
  claim min(local, earliest_local) <= result <= local
    and not is_scheduled(schedules, regions, result - 1)
  claim every each in result..local { is_scheduled(schedules, regions, each) }

  if is_scheduled(schedules, regions, local - 1) {
    run_start(schedules, regions, local - 1)
  } else {
    local
  }
}

spec fn run_end(schedules: [Schedule], regions: Regions, local: Int) -> Int {
  decreases latest_local - local
  claim local <= result <= max(local, latest_local) and not is_scheduled(schedules, regions, result)
  claim every each in local..result { is_scheduled(schedules, regions, each) }

  if is_scheduled(schedules, regions, local) {
    run_end(schedules, regions, local + 1)
  } else {
    local
  }
}
