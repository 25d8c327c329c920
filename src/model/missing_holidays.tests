// Tries generated banks at the ends of their calendars' years.
import random
import time { Date }
import ../calendars { Calendar }
import ../changes { Change }
import ../edges { Edge }
import ../planner
import ../policies { Draft, Freeze, Policy, System }
import ../schedules { Schedule }
import ../spans { Span }
import ../timetables { Cause }
import ./generators {
  draw_bank, draw_bank_and_change, draw_calendar, draw_change, draw_minute, draw_new_year,
  draw_one_off, draw_outer_date, draw_schedule, draw_system,
}
import ./model { can_be_a_freeze, is_business_day, is_chosen, local_minute, mark, runs }
import ./places { Place, place_of, searched_minutes }

fn with_more_years(calendar: Calendar) -> Calendar {
  // Every year needs a holiday, and June's is too far away to matter.
  holidays = List.filled_by(3, at => Date { year: 2026 + at, month: 6, day: 15 })
  Calendar { ..calendar, first_year: 2026, last_year: 2028, holidays: calendar.holidays + holidays }
}

// Gives `day`, which is beyond the `outermost` day of the calendar, the holidays that let its span
// reach furthest back into the calendar: there's no business day that it doesn't need to be chosen.
fn worst_holidays(schedule: Schedule, calendar: Calendar, outermost: Int, day: Int) -> Calendar {
  var needed = List<Int>()
  if schedule.on is not :non_business_days { needed.push(day) }
  if schedule.on is :business_day_of_month(nth) {
    var next = day
    while needed.size < nth.abs() {
      next -= nth.sign()
      if is_business_day(calendar, next) { needed.push(next) }
    }
  }

  date = Date.from_day_number(day)
  (first, last) = if day > outermost {
    (Date.from_day_number(outermost + 1), date.with_day(31))
  } else {
    (date.with_day(1), Date.from_day_number(outermost - 1))
  }

  added = first.through(last).filter(each => not needed.has(each.day_number()))
  Calendar { ..calendar, first_year: 2000, last_year: 2050, holidays: calendar.holidays + added }
}

// Returns the local minute of `edge` for the nearest day past `outermost` that could be chosen.
fn furthest_reach(
  schedule: Schedule,
  edge: Edge,
  calendar: Calendar,
  outermost: Int,
  direction: Int,
) -> Int {
  var day = outermost
  loop {
    day += direction
    fuller = worst_holidays(schedule, calendar, outermost, day)
    if is_chosen(schedule, fuller, day) { return local_minute(edge, fuller, day) }
  }
}

fn is_in_2027(local: Int) -> Bool { Date.from_day_number(local / 1440).year == 2027 }

test "whatever the holidays of the years that a calendar lacks, its windows still suit" (
  seed: u64,
) {
  var rng = random.new(seed)
  (short, change) = (draw_bank(edit rng), draw_change(edit rng))
  year = 2027 + rng.below(2)
  new_year = Date { year, month: 1, day: 1 }.day_number()
  var long = copy short
  for _, edit calendar in long.calendars {
    calendar = with_more_years(calendar)
    for day in new_year - 8..new_year + 8 {
      date = Date.from_day_number(day)
      if date.year != 2027 and rng.below(2) == 0 { calendar.holidays.push(date) }
    }
  }

  (from, until) = ((new_year - 8) * 1440, (new_year + 8) * 1440)
  suitable = planner.next_windows(Policy(long), change, from, until, 1000, none).windows
  for window in planner.next_windows(Policy(short), change, from, until, 1000, none).windows {
    expect suitable.any(each => each.opens <= window.opens and window.closes <= each.closes)
  }
}

test "a search names just the calendars that check would say are short, for the time it covered" (
  seed: u64,
) {
  var rng = random.new(seed)
  (policy, change) = (Policy(draw_bank(edit rng)), draw_change(edit rng))
  new_year = Date { year: 2027 + rng.below(2), month: 1, day: 1 }.day_number()
  from = (new_year - 8) * 1440 + draw_minute(edit rng, 16 * 24)
  until = from + 1 + draw_minute(edit rng, 8 * 24)
  count = 1 + rng.below(3)
  search = planner.next_windows(policy, change, from, until, count, none)

  // The search covers the minute after its last window too, in which that might have gone on.
  end = if search.windows.size < count {
    until
  } else {
    min(search.windows[count - 1].closes + 1, until)
  }

  throughout = Change { ..change, rollout: end - from, observation: 0, rollback: 0 }
  var expected = List<Text>()
  for objection in planner.check(policy, throughout, from, none) {
    if objection.cause is :beyond_calendar(name) { expected.push_unique(name) }
  }

  expect search.short_calendars == expected
  expect planner.ask(policy, change, from, end, none).short_calendars == expected
}

// That known times are safe is proved. This is the other half: real holidays bear out each doubt.
test "holidays are asked for just as far as some would let another year's day reach" (seed: u64) {
  var rng = random.new(seed)
  (place, year) = ([Place.riyadh, Place.hawaii][rng.below(2)], 2027 + rng.below(11))
  (first, last) = (Date { year, month: 1, day: 1 }, Date { year, month: 12, day: 31 })
  calendar = Calendar {
    zone: place.zone,
    first_year: year,
    last_year: year,
    weekend: place.weekend[..rng.below(3)],
    holidays: [first, last].filter(_ => rng.below(2) == 0),
  }

  var bank = Draft { calendars: Map(), systems: Map(), freezes: Map() }
  bank.calendars[place.name] = calendar
  var when = draw_schedule(edit rng, bank, [2, 8, 60][rng.below(3)])
  when.months = if rng.below(2) == 0 { [[1, 2, 6, 11, 12][rng.below(5)]] } else { none }
  if when.on is :dates(_) {
    // Every month has 20 weekdays, so that some day can always be chosen.
    when.on = :business_day_of_month([1, -1][rng.below(2)] * (1 + rng.below(20)))
  }

  // A schedule that's idle all year can only be a window, but other years matter to it as much.
  is_freeze = can_be_a_freeze(when, calendar)
  bank.systems["a"] = System { windows: if is_freeze { [] } else { [when] } }
  if is_freeze { bank.freezes["f"] = Freeze { systems: ["a"], when } }

  // This runs from a minute before the calendar's year to a minute after it, in local time.
  (start, end) = (first.day_number() * 1440 - 1, (last.day_number() + 1) * 1440 + 1)
  known_from = max(furthest_reach(when, when.until, calendar, first.day_number(), -1), start + 1)
  known_until = min(furthest_reach(when, when.from, calendar, last.day_number(), 1), end - 1)
  throughout = Change { systems: ["a"], rollout: end - start, observation: 0, rollback: 0 }
  objections = planner.check(Policy(bank), throughout, start - place.before, none)
  expect objections.first_where(each => each.cause is :beyond_calendar(_))?.minutes == [
    Span { start: start - place.before, end: known_from - place.before },
    Span { start: known_until - place.before, end: end - place.before },
  ]
}

test "listed dates have their own minutes, and need holidays only if business days run off" (
  seed: u64,
) {
  var rng = random.new(seed), bank = Draft { calendars: Map(), systems: Map(), freezes: Map() }
  place = [Place.riyadh, Place.hawaii][rng.below(2)]
  holidays = List.filled_by(rng.below(4), _ => draw_outer_date(edit rng))
  calendar = Calendar { ..draw_calendar(edit rng, place), holidays }
  bank.calendars[place.name] = calendar
  (when, period) = (draw_one_off(edit rng, bank), draw_new_year(edit rng))
  bank.systems["a"] = System { windows: [when] }
  is_freeze = can_be_a_freeze(when, calendar)
  if is_freeze { bank.freezes["f"] = Freeze { systems: ["a"], when } }

  :dates(dates) = when.on else panic("a one-off lists its dates")
  var is_own = List.filled(searched_minutes, false), runs_off = false
  for day in dates.map(date => date.day_number()).filter(day => is_chosen(when, calendar, day)) {
    (start, end) = (local_minute(when.from, calendar, day), local_minute(when.until, calendar, day))
    mark(edit is_own, start - period.start, end - period.start, true)
    for (edge, local) in [(when.from, start), (when.until, end)] {
      if edge.unit is :business_days and not is_in_2027(local - edge.minute) { runs_off = true }
    }
  }

  is_unknown =
    List.filled_by(searched_minutes, at => runs_off and not is_in_2027(period.start + at))
  is_frozen =
    List.filled_by(searched_minutes, at => is_freeze and is_own[at] and not is_unknown[at])
  is_shut = List.filled_by(searched_minutes, at => not is_own[at] and not is_unknown[at])

  start = period.start - place.before
  throughout = Change { systems: ["a"], rollout: searched_minutes, observation: 0, rollback: 0 }
  objections = planner.check(Policy(bank), throughout, start, none)
  for (cause, holds) in [
    (Cause.freeze("f"), is_frozen),
    (Cause.outside_windows, is_shut),
    (Cause.beyond_calendar(place.name), is_unknown),
  ] {
    expect (objections.first_where(each => each.cause == cause)?.minutes else [])
      == runs(holds, start)
  }
}

test "listed dates that count no business days give the same answers, whatever their years" (
  seed: u64,
) {
  var rng = random.new(seed)
  var (short, change) = draw_bank_and_change(edit rng)
  for _, edit calendar in short.calendars { calendar = with_more_years(calendar) }

  // This calendar has just 2027, and nothing but the one-offs uses it.
  var own = Draft { calendars: Map(), systems: Map(), freezes: Map() }
  place = place_of(short.calendars.keys()[0])
  own.calendars[place.name] = draw_calendar(edit rng, place)
  short.calendars["once"] = own.calendars[place.name]
  for number in 0..8 {
    when = Schedule { ..draw_one_off(edit rng, own), calendar: "once", months: none }
    if [when.from, when.until].any(edge => edge.unit is :business_days and edge.count != 0) {
      continue
    }

    if rng.below(2) == 0 {
      short.systems[draw_system(edit rng)].windows.push(when)
    } else {
      short.freezes["once{number}"] = Freeze { systems: [draw_system(edit rng)], when }
    }
  }

  var long = copy short
  long.calendars["once"] = with_more_years(short.calendars["once"])
  (few, many, period) = (Policy(short), Policy(long), draw_new_year(edit rng))
  expect planner.next_windows(few, change, period.start, period.end, 1000, none)
    == planner.next_windows(many, change, period.start, period.end, 1000, none)
  expect planner.ask(few, change, period.start, period.end, none)
    == planner.ask(many, change, period.start, period.end, none)

  throughout = Change { ..change, rollout: searched_minutes }
  expect planner.check(few, throughout, period.start, none)
    == planner.check(many, throughout, period.start, none)
}
