// What a schedule makes of each day, once its calendar has more years.
part of schedules

proof fn days_inside_agree(
  schedule: Schedule,
  days: BusinessDays,
  calendar: Calendar,
  all_days: BusinessDays,
  day: Int,
  local: Int,
) {
  require days.follow(calendar), days.are_part_of(all_days), days.first_day <= day <= days.last_day
  require days.first_day * 24 * 60 <= local < (days.last_day + 1) * 24 * 60
  claim schedule.has_span_at(day, days, local) == schedule.has_span_at(day, all_days, local)

  date = time.date_of_epoch_day(day)
  time.date_round_trip_from_day(day)
  calendars.years_have_their_days(days, calendar, date)
  if schedule.on is :business_day_of_month(nth) {
    calendars.numbers_agree(days, calendar, all_days, date, nth)
  }

  prove schedule.chooses(day, days) == schedule.chooses(day, all_days)
  edges_agree(schedule.from, days, all_days, day, local)
  edges_agree(schedule.until, days, all_days, day, local)
}

proof fn edges_agree(edge: Edge, days: BusinessDays, all_days: BusinessDays, day: Int, local: Int) {
  require days.are_part_of(all_days), days.first_day <= day <= days.last_day
  require days.first_day * 24 * 60 <= local < (days.last_day + 1) * 24 * 60
  claim (edge.minute_for(day, days) <= local) == (edge.minute_for(day, all_days) <= local)

  calendars.walks_on_agree(days, all_days, day, edge.count)
  calendars.walks_back_agree(days, all_days, day, -edge.count)
}

proof fn days_outside_fall_short(
  schedule: Schedule,
  days: BusinessDays,
  calendar: Calendar,
  all_days: BusinessDays,
  fuller: Calendar,
  day: Int,
  local: Int,
) {
  require days.follow(calendar),
    all_days.follow(fuller),
    days.are_part_of(all_days),
    schedule.fits(calendar)
  require all_days.first_day <= day <= all_days.last_day, not days.first_day <= day <= days.last_day
  require schedule.known_from(days) <= local < schedule.known_until(days)
  claim not schedule.has_span_at(day, all_days, local)

  if schedule.on is :dates(_) {
    time.date_round_trip_from_day(day)
    calendars.years_have_their_days(days, calendar, time.date_of_epoch_day(day))
  } else if day < days.first_day {
    edges.keeps_order(schedule.until, all_days, days.first_day - 1)
    calendars.walks_on_agree(days, all_days, days.first_day - 1, schedule.until.count)
  } else {
    edges.keeps_order(schedule.from, all_days, days.last_day + 1)
    calendars.walks_back_agree(days, all_days, days.last_day + 1, -schedule.from.count)
  }
}
