// Ties a walk over the days to the list of business days, and to counts of them.
part of calendars

proof fn after_by_index(days: BusinessDays, day: Int, count: Int, index: Int) {
  require count > 0, days.splits_at(day + 1, index)
  decreases days.last_day - day
  claim days.after(day, count) == (days.days.get(index + count - 1) else (days.last_day + 1))

  met = Int(days.includes(day + 1))
  prove days.includes(day + 1) == (days.days.get(index) == day + 1)
  if day < days.last_day and count > met { after_by_index(days, day + 1, count - met, index + met) }
}

proof fn before_by_index(days: BusinessDays, day: Int, count: Int, index: Int) {
  require count > 0, days.splits_at(day, index)
  decreases day - days.first_day
  claim days.before(day, count) == (days.days.get(index - count) else (days.first_day - 1))

  met = Int(days.includes(day - 1))
  prove days.includes(day - 1) == (days.days.get(index - 1) == day - 1)
  if day > days.first_day and count > met {
    before_by_index(days, day - 1, count - met, index - met)
  }
}

proof fn after_by_count(days: BusinessDays, day: Int, count: Int, reached: Int) {
  decreases days.last_day - day
  claim if count > 0 and reached <= days.last_day {
    (days.after(day, count) == reached)
      == (days.includes(reached) and days.count_in(day + 1, reached + 1) == count)
  }

  if day < days.last_day {
    after_by_count(days, day + 1, count - Int(days.includes(day + 1)), reached)
  }
}

proof fn before_by_count(days: BusinessDays, day: Int, count: Int, reached: Int) {
  decreases day - days.first_day
  claim if count > 0 and reached >= days.first_day {
    (days.before(day, count) == reached)
      == (days.includes(reached) and days.count_in(reached, day) == count)
  }

  if day > days.first_day {
    before_by_count(days, day - 1, count - Int(days.includes(day - 1)), reached)
  }
}
