// A slow model, which asks about one minute at a time. It follows README.md's words. It uses the
// library's records, but calls none of its code, so that one slip can't be in both.
import time { Date }
import ../calendars { Calendar, Weekday }
import ../changes { Change }
import ../clocks
import ../edges { Edge }
import ../policies { Draft, Exception, Freeze, Name, UsedException }
import ../schedules { Schedule }
import ../spans { Span }
import ../timetables { Cause, Window }
import ./places {
  Place, first_day, first_local, first_minute, last_minute, place_of, searched_minutes,
}

pub fn is_business_day(calendar: Calendar, day: Int) -> Bool {
  // 1970 began on a Thursday.
  not calendar.weekend.has(Weekday.all[(day + 3) % 7])
    and not calendar.holidays.has(Date.from_day_number(day))
}

pub fn is_chosen(schedule: Schedule, calendar: Calendar, day: Int) -> Bool {
  date = Date.from_day_number(day)
  if schedule.months is some(months) and not months.has(date.month) { return false }
  match schedule.on {
    :every_day => true
    :business_days => is_business_day(calendar, day)
    :non_business_days => not is_business_day(calendar, day)
    :weekdays(weekdays) => weekdays.has(Weekday.all[(day + 3) % 7])
    :dates(dates) => dates.has(date)
    :business_day_of_month(nth) => {
      month = date.with_day(1).through(date.with_day(31))
      open = month.filter(each => is_business_day(calendar, each.day_number()))
      open.get(if nth > 0 { nth - 1 } else { open.size + nth }) == date
    }
  }
}

pub fn can_be_a_freeze(schedule: Schedule, calendar: Calendar) -> Bool {
  if schedule.on is :dates(dates) {
    return dates.all(date => is_chosen(schedule, calendar, date.day_number()))
  }

  first = Date { year: calendar.first_year, month: 1, day: 1 }
  last = Date { year: calendar.last_year, month: 12, day: 31 }
  first.through(last).any(date => is_chosen(schedule, calendar, date.day_number()))
}

pub fn local_minute(edge: Edge, calendar: Calendar, chosen: Int) -> Int {
  var day = chosen, left = edge.count.abs()
  while left > 0 {
    day += edge.count.sign()
    if edge.unit is :days or is_business_day(calendar, day) { left -= 1 }
  }

  day * 1440 + edge.minute
}

// Says of each local minute, from `first_local` on, whether it's in one of the place's schedules.
pub fn local_minutes(schedules: [Schedule], bank: Draft, place: Place) -> List<Bool> {
  var found = List.filled(searched_minutes + 2 * 1440, false)
  for schedule in schedules.filter(each => place_of(each.calendar) == place) {
    calendar = bank.calendars[schedule.calendar]
    for day in first_day - 15..first_day + 27 {
      if not is_chosen(schedule, calendar, day) { continue }
      start = local_minute(schedule.from, calendar, day)
      end = local_minute(schedule.until, calendar, day)
      mark(edit found, start - first_local, end - first_local, true)
    }
  }

  found
}

// Returns the earliest and the latest minutes in UTC that a local time could mean.
fn readings(place: Place, local: Int, reading: clocks.Reading) -> (Int, Int) {
  changes_at = place.change_minute()
  (by_old, by_new) = (local - place.before, local - place.after)
  if by_old < changes_at and by_new < changes_at { return (by_old, by_old) }
  if by_old >= changes_at and by_new >= changes_at { return (by_new, by_new) }
  if reading is :as_shown and place.after > place.before { return (changes_at, changes_at) }
  (min(by_old, by_new), max(by_old, by_new))
}

pub fn places_of(schedules: [Schedule]) -> List<Place> {
  Place.all.filter(place => schedules.any(schedule => place_of(schedule.calendar) == place))
}

// Says of each searched minute whether it's in one of the schedules.
pub fn minutes_of(schedules: [Schedule], bank: Draft, reading: clocks.Reading) -> List<Bool> {
  var found = List.filled(searched_minutes, false)
  for place in places_of(schedules) {
    for run in runs(local_minutes(schedules, bank, place), first_local) {
      (starts, ends) = (readings(place, run.start, reading), readings(place, run.end, reading))
      (start, end) = if reading is :longest { (starts.0, ends.1) } else { (starts.1, ends.0) }
      mark(edit found, start - first_minute, end - first_minute, true)
    }
  }

  found
}

// Says of each searched minute whether a clock on the wall shows a time in one of the schedules.
pub fn by_the_clock(schedules: [Schedule], bank: Draft) -> List<Bool> {
  var found = List.filled(searched_minutes, false)
  for place in places_of(schedules) {
    (local, changes_at) = (local_minutes(schedules, bank, place), place.change_minute())
    for minute in first_minute..last_minute {
      shown = minute + if minute < changes_at { place.before } else { place.after }
      if local[shown - first_local] { found[minute - first_minute] = true }
    }
  }

  found
}

pub fn mark(edit flags: List<Bool>, start: Int, end: Int, value: Bool) {
  for at in max(start, 0)..min(end, flags.size) { flags[at] = value }
}

// Returns each unbroken run of flags that are set. The first flag is for the minute `first`.
pub fn runs(flags: [Bool], first: Int) -> List<Span> {
  var found = List<Span>(), start = first
  for at, is_set in flags {
    if not is_set {
      start = first + at + 1
    } else if at + 1 == flags.size or not flags[at + 1] {
      found.push(Span { start, end: first + at + 1 })
    }
  }

  found
}

// Returns the fewest dependencies between a changed system and each that it could disturb. A
// retired system isn't one of those, but what depends on it still is.
pub fn distances(bank: Draft, change: Change) -> Map<Text, Int> {
  var found = Map.of(change.systems, name => (name, 0))
  for distance in 1..bank.systems.size {
    for name, system in bank.systems {
      if not found.has(name) and system.depends_on.any(on => found.get(on) == distance - 1) {
        found[name] = distance
      }
    }
  }

  found.retain((name, _) => not bank.systems[name].retired)
  found
}

// Deletes the retired systems, each mention of them, and whatever is left with nothing to cover.
pub fn without_retired(bank: Draft) -> Draft {
  var rest = copy bank
  rest.systems.retain((_, system) => not system.retired)
  for _, edit system in rest.systems {
    system.depends_on.retain(name => not bank.systems[name].retired)
  }

  rest.freezes.clear()
  for name, freeze in bank.freezes {
    systems = freeze.systems.filter(system => not bank.systems[system].retired)
    if systems.size > 0 { rest.freezes[name] = Freeze { ..freeze, systems } }
  }

  rest.exceptions.retain((_, exception) => rest.freezes.has(exception.freeze))
  rest
}

// A reason not to disturb any of `systems`, and whether it holds at each searched minute.
pub data Reason { cause: Cause, systems: List<Text>, holds: List<Bool> }

fn is_for_change(exception: Exception, change_name: Name?) -> Bool {
  exception.change is none or exception.change == change_name
}

pub fn reasons(bank: Draft, affected: Map<Text, Int>, change_name: Name?) -> List<Reason> {
  var found = List<Reason>()
  for name, freeze in bank.freezes {
    systems: List<Text> = freeze.systems.filter(system => affected.has(system))
    if systems.is_empty() { continue }
    var holds = minutes_of([freeze.when], bank, :longest)
    for _, exception in bank.exceptions {
      if exception.freeze != name or not is_for_change(exception, change_name) { continue }
      (from, until) = (exception.from.minute, exception.until.minute)
      mark(edit holds, from - first_minute, until - first_minute, false)
    }

    found.push(Reason { cause: :freeze(name), systems, holds })
  }

  for name, system in bank.systems {
    if not affected.has(name) { continue }
    holds = minutes_of(system.windows, bank, :as_shown).map(is_allowed => not is_allowed)
    found.push(Reason { cause: :outside_windows, systems: [name], holds })
  }

  found
}

pub fn minutes_taken(change: Change) -> Int {
  change.rollout + change.observation + change.rollback
}

pub fn expected_windows(bank: Draft, change: Change, change_name: Name?) -> List<Window> {
  var is_clear = List.filled(searched_minutes, true)
  for reason in reasons(bank, distances(bank, change), change_name) {
    for at, holds in reason.holds {
      if holds { is_clear[at] = false }
    }
  }

  runs(is_clear, first_minute)
    .filter(run => run.end - run.start >= minutes_taken(change))
    .map(run => Window {
      opens: run.start,
      latest_start: run.end - minutes_taken(change),
      latest_rollback: run.end - change.rollback,
      closes: run.end,
    })
}

pub fn expected_exceptions(
  bank: Draft,
  change: Change,
  span: Span,
  change_name: Name?,
) -> List<UsedException> {
  affected = distances(bank, change)
  var used = List<UsedException>()
  for name, exception in bank.exceptions {
    freeze = bank.freezes[exception.freeze]
    if not is_for_change(exception, change_name) { continue }
    if not freeze.systems.any(system => affected.has(system)) { continue }
    is_frozen = minutes_of([freeze.when], bank, :longest)
    for minute in span.start..span.end {
      if exception.from.minute <= minute < exception.until.minute
          and is_frozen[minute - first_minute] {
        used.push_unique(UsedException { name, freeze: exception.freeze })
      }
    }
  }

  used
}

pub type Choice = clear(start: Int) | frozen(start: Int) | no_start(longest_opening: Span?)

// Tries every start between `from` and `until`, which are counted from the first searched minute.
pub fn expected_choice(
  bank: Draft,
  change: Change,
  from: Int,
  until: Int,
  change_name: Name?,
) -> Choice {
  var is_open = List.filled(searched_minutes, true), to_lift = List.filled(searched_minutes, 0)
  for reason in reasons(bank, distances(bank, change), change_name) {
    can_be_lifted = reason.cause is :freeze(name) and not bank.freezes[name].firm
    for at, holds in reason.holds {
      if not holds { continue }
      if can_be_lifted { to_lift[at] += 1 } else { is_open[at] = false }
    }
  }

  var best: Int? = none, fewest = 0, longest: Span? = none
  for opening in runs(is_open[from..until], from) {
    if longest is not some(known) or opening.end - opening.start > known.end - known.start {
      longest = Span { start: first_minute + opening.start, end: first_minute + opening.end }
    }

    for start in opening.start..opening.end - minutes_taken(change) + 1 {
      minutes = to_lift[start..start + minutes_taken(change)].sum()
      if best is none or minutes < fewest {
        best = first_minute + start
        fewest = minutes
      }
    }
  }

  start = best else return :no_start(longest)
  if fewest == 0 { :clear(start) } else { :frozen(start) }
}
