// Ties a walk over the days to the list of business days, and to counts of them.
part of calendars

proof fn after_by_index(days: BusinessDays, day: Int, count: Int, index: Int) {
  require count > 0, days.splits_at(day + 1, index)
  decreases days.last_day - day
  claim days.after(day, count) == (days.days.get(index + count - 1) else (days.last_day + 1))

  met = Int(days.includes(day + 1))
  if day < days.last_day and count > met { after_by_index(days, day + 1, count - met, index + met) }
}

proof fn before_by_index(days: BusinessDays, day: Int, count: Int, index: Int) {
  require count > 0, days.splits_at(day, index)
  decreases day - days.first_day
  claim days.before(day, count) == (days.days.get(index - count) else (days.first_day - 1))

  met = Int(days.includes(day - 1))
  prove days.includes(day - 1) == (days.days.get(index - 1) == day - 1)
  if day > days.first_day and count > met {
    before_by_index(days, day - 1, count - met, index - met)
  }
}

proof fn after_by_count(days: BusinessDays, day: Int, count: Int, reached: Int) {
  decreases days.last_day - day
  claim if count > 0 and reached <= days.last_day {
    (days.after(day, count) == reached)
      == (days.includes(reached) and days.count_in(day + 1, reached + 1) == count)
  }

  if day < days.last_day {
    after_by_count(days, day + 1, count - Int(days.includes(day + 1)), reached)
  }
}

proof fn before_by_count(days: BusinessDays, day: Int, count: Int, reached: Int) {
  decreases day - days.first_day
  claim if count > 0 and reached >= days.first_day {
    (days.before(day, count) == reached)
      == (days.includes(reached) and days.count_in(reached, day) == count)
  }

  if day > days.first_day {
    before_by_count(days, day - 1, count - Int(days.includes(day - 1)), reached)
  }
}

pub proof fn walks_keep_order(days: BusinessDays, earlier: Int, later: Int, count: Int) {
  require earlier <= later
  claim days.walk(earlier, count) <= days.walk(later, count)

  after_keeps_order(days, earlier, later, count, count)
  before_keeps_order(days, earlier, later, -count, -count)
}

proof fn after_keeps_order(days: BusinessDays, earlier: Int, later: Int, fewer: Int, more: Int) {
  require earlier <= later, fewer <= more
  decreases days.last_day - earlier
  claim if fewer > 0 { days.after(earlier, fewer) <= days.after(later, more) }

  met = Int(days.includes(earlier + 1))
  if fewer > 0 and earlier < days.last_day {
    if earlier < later {
      after_keeps_order(days, earlier + 1, later, fewer - met, more)
    } else {
      after_keeps_order(days, earlier + 1, later + 1, fewer - met, more - met)
    }
  }
}

proof fn before_keeps_order(days: BusinessDays, earlier: Int, later: Int, fewer: Int, more: Int) {
  require earlier <= later, fewer <= more
  claim if fewer > 0 { days.before(earlier, more) <= days.before(later, fewer) }
}

// Each further business day is at least a day further on, until the calendar runs out.
pub proof fn walks_spread_out(days: BusinessDays, day: Int, fewer: Int, more: Int) {
  require days.first_day <= day <= days.last_day, fewer <= more
  claim if days.first_day <= days.walk(day, fewer) and days.walk(day, more) <= days.last_day {
    days.walk(day, more) - days.walk(day, fewer) >= more - fewer
  }

  after_spreads_out(days, day, max(fewer, 0), max(more, 0))
  before_spreads_out(days, day, max(-more, 0), max(-fewer, 0))
}

proof fn after_spreads_out(days: BusinessDays, day: Int, fewer: Int, more: Int) {
  require 0 <= fewer <= more
  decreases days.last_day - day
  claim if days.after(day, more) <= days.last_day {
    days.after(day, more) - days.after(day, fewer) >= more - fewer
  }

  met = Int(days.includes(day + 1))
  if day < days.last_day and more > 0 {
    after_spreads_out(days, day + 1, max(fewer - met, 0), more - met)
  }
}

proof fn before_spreads_out(days: BusinessDays, day: Int, fewer: Int, more: Int) {
  require 0 <= fewer <= more
  decreases day - days.first_day
  claim if days.before(day, more) >= days.first_day {
    days.before(day, fewer) - days.before(day, more) >= more - fewer
  }

  met = Int(days.includes(day - 1))
  if day > days.first_day and more > 0 {
    before_spreads_out(days, day - 1, max(fewer - met, 0), more - met)
  }
}

// `fuller` has the same business days, and perhaps others before and after them, though none at a
// weekend.
pub spec fn BusinessDays.are_part_of(self, fuller: BusinessDays) -> Bool {
  fuller.first_day <= @first_day <= @last_day <= fuller.last_day
    and every day in @first_day..@last_day + 1 { @includes(day) == fuller.includes(day) }
    and every day in fuller.days { not @weekend.has(weekday_of(time.date_of_epoch_day(day))) }
}

pub proof fn walks_on_agree(days: BusinessDays, fuller: BusinessDays, day: Int, count: Int) {
  require days.are_part_of(fuller), days.first_day - 1 <= day <= days.last_day
  decreases days.last_day - day
  claim days.after(day, count) == min(fuller.after(day, count), days.last_day + 1)

  if day < days.last_day {
    walks_on_agree(days, fuller, day + 1, count - Int(days.includes(day + 1)))
  }
}

pub proof fn walks_back_agree(days: BusinessDays, fuller: BusinessDays, day: Int, count: Int) {
  require days.are_part_of(fuller), days.first_day <= day <= days.last_day + 1
  decreases day - days.first_day
  claim days.before(day, count) == max(fuller.before(day, count), days.first_day - 1)

  if day > days.first_day {
    walks_back_agree(days, fuller, day - 1, count - Int(days.includes(day - 1)))
  }
}

// A walk that passes `passed` business days on its way to `to` has that many fewer to go from
// there.
pub proof fn walks_on_pass(days: BusinessDays, from: Int, to: Int, count: Int, passed: Int) {
  require from <= to <= days.last_day, 0 <= passed <= days.count_in(from + 1, to + 1)
  decreases to - from
  claim days.after(from, count) <= days.after(to, count - passed)

  if from < to {
    met = Int(days.includes(from + 1))
    walks_on_pass(days, from + 1, to, count - met, max(passed - met, 0))
    after_keeps_order(days, to, to, count - met - max(passed - met, 0), count - passed)
  }
}

pub proof fn walks_back_pass(days: BusinessDays, from: Int, to: Int, count: Int, passed: Int) {
  require days.first_day <= to <= from, 0 <= passed <= days.count_in(to, from)
  decreases from - to
  claim days.before(from, count) >= days.before(to, count - passed)

  if to < from {
    met = Int(days.includes(from - 1))
    walks_back_pass(days, from - 1, to, count - met, max(passed - met, 0))
    before_keeps_order(days, to, to, count - met - max(passed - met, 0), count - passed)
  }
}

pub proof fn years_have_their_days(days: BusinessDays, calendar: Calendar, date: Date) {
  require days.follow(calendar)
  claim calendar.has_year(date.year) == (days.first_day <= time.epoch_day(date) <= days.last_day)
}

pub proof fn more_years_keep_the_days(
  days: BusinessDays,
  calendar: Calendar,
  all_days: BusinessDays,
  fuller: Calendar,
) {
  require days.follow(calendar), all_days.follow(fuller), calendar.is_part_of(fuller)
  claim days.are_part_of(all_days)
}

// A calendar has whole months, so other years can't change how their business days are numbered.
pub proof fn numbers_agree(
  days: BusinessDays,
  calendar: Calendar,
  fuller: BusinessDays,
  date: Date,
  nth: Int,
) {
  require days.follow(calendar), days.are_part_of(fuller), calendar.has_year(date.year)
  claim days.is_numbered(date, nth) == fuller.is_numbered(date, nth)

  first = Date { ..date, day: 1 }
  last = Date { ..date, day: time.days_in_month(date.year, date.month) }
  years_have_their_days(days, calendar, last)
  counts_agree(days, fuller, time.epoch_day(first), time.epoch_day(date) + 1)
}

proof fn counts_agree(days: BusinessDays, fuller: BusinessDays, start: Int, end: Int) {
  require days.are_part_of(fuller), days.first_day <= start, end <= days.last_day + 1
  claim days.count_in(start, end) == fuller.count_in(start, end)
}

// The business days that give an outside day its number are outside too, as its whole month is.
pub proof fn numbering_days_are_between(
  days: BusinessDays,
  calendar: Calendar,
  fuller: BusinessDays,
  day: Int,
  nth: Int,
) {
  require days.follow(calendar), fuller.first_day <= day <= fuller.last_day
  require fuller.is_numbered(time.date_of_epoch_day(day), nth)
  claim if day < days.first_day { fuller.count_in(day + 1, days.first_day) >= -nth - 1 }
  claim if day > days.last_day { fuller.count_in(days.last_day + 1, day) >= nth - 1 }

  date = time.date_of_epoch_day(day)
  first = Date { ..date, day: 1 }
  last = Date { ..date, day: time.days_in_month(date.year, date.month) }
  years_have_their_days(days, calendar, first)
  counts_add_up(fuller, day + 1, time.epoch_day(last) + 1, days.first_day)
}

proof fn counts_add_up(days: BusinessDays, start: Int, middle: Int, end: Int) {
  claim if start <= middle <= end {
    days.count_in(start, end) == days.count_in(start, middle) + days.count_in(middle, end)
  }
}
