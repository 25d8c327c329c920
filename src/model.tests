// Compares the library with a model that asks about one minute at a time, in small generated banks.
// The model follows README.md's words, and calls nothing of the library's.
import random
import time { Date }
import ./calendars { Calendar, Weekday }
import ./changes { Change }
import ./clocks { Instant }
import ./edges { Edge }
import ./planner { Advice }
import ./policies { Draft, Exception, Freeze, Name, Policy, System, UsedException }
import ./schedules { Days, Schedule }
import ./spans { Span }
import ./timetables { Cause, Window }

// Minutes and days are counted from 1970. The search covers twelve days around a month's end.
const first_day = Date { year: 2027, month: 3, day: 25 }.day_number()
const first_minute = first_day * 1440
const searched_minutes = 12 * 1440
const last_minute = first_minute + searched_minutes
const first_local = first_minute - 1440  // No place is a day away from UTC.
const system_names: List<Name> = ["a", "b", "c", "d"]

// Most of these clocks change during the search, at `changes_at` in UTC. They go forward and back,
// by an hour or half of one, and from or to a midnight. The offsets before and after are in
// minutes.
table Place | zone: Str             | before: Int | after: Int | changes_at: Str    | weekend: [Weekday; 2] {
  kathmandu | "Asia/Kathmandu"      | 345         | 345        | "2027-01-01 00:00" | [:sat, :sun]
  riyadh    | "Asia/Riyadh"         | 180         | 180        | "2027-01-01 00:00" | [:fri, :sat]
  hawaii    | "Pacific/Honolulu"    | -600        | -600       | "2027-01-01 00:00" | [:sat, :sun]
  london    | "Europe/London"       | 0           | 60         | "2027-03-28 01:00" | [:sat, :sun]
  beirut    | "Asia/Beirut"         | 120         | 180        | "2027-03-27 22:00" | [:fri, :sat]
  nuuk      | "America/Nuuk"        | -120        | -60        | "2027-03-28 01:00" | [:sat, :sun]
  santiago  | "America/Santiago"    | -180        | -240       | "2027-04-04 03:00" | [:sat, :sun]
  lord_howe | "Australia/Lord_Howe" | 660         | 630        | "2027-04-03 15:00" | [:sat, :sun]
}

fn Place.change_minute(self) -> Int {
  moment = time.parse("{@changes_at.replace(" ", "T")}:00Z") else panic("not a time")
  moment.seconds() / 60
}

// A place has one calendar under its own name, and may have a second.
fn second_calendar(place: Place) -> Name { "{place.name}-2" }

fn place_of(calendar: Str) -> Place {
  Place.from_name(calendar.trim_suffix("-2")) else panic("calendars are named for places")
}

// A bank is drawn from a seed, so that most have both windows and freezes in the way of each other.
fn draw_schedule(edit rng: random.Rng, bank: Draft, reach: Int) -> Schedule {
  on: Days = match rng.below(7) {
    0 => :every_day
    1 => :business_days
    2 => :non_business_days
    3 => :business_day_of_month(1 + rng.below(3))
    4 => :business_day_of_month(-1 - rng.below(3))
    5 => :weekdays([Weekday.all[rng.below(7)], Weekday.all[rng.below(7)]])
    else => :dates([draw_date(edit rng), draw_date(edit rng)])
  }

  calendar = bank.calendars.keys()[rng.below(bank.calendars.size)]
  months: schedules.Months? = if rng.below(5) == 0 { [3 + rng.below(2)] } else { none }
  loop {
    (from, until) = (draw_edge(edit rng, calendar, reach), draw_edge(edit rng, calendar, reach))
    if from.is_always_before(until) { return Schedule { calendar, on, months, from, until } }
  }
}

fn draw_edge(edit rng: random.Rng, calendar: Str, reach: Int) -> Edge {
  place = place_of(calendar)
  unit = edges.Unit.all[rng.below(2)]

  // Half are in or next to the time of day that the place's clocks skip or repeat.
  doubt_begins = place.change_minute() + min(place.before, place.after)
  minute = if rng.below(2) == 0 {
    (doubt_begins + [-1, 0, 1, 29, 30, 59, 60, rng.below(60)][rng.below(8)]) % 1440
  } else {
    draw_minute(edit rng, 24)
  }

  Edge { unit, count: rng.below(2 * reach + 1) - reach, minute }
}

// Returns a minute from 0 up to so many hours. Most are on the hour or next to it, so that edges
// often meet exactly, or miss by one minute.
fn draw_minute(edit rng: random.Rng, hours: Int) -> Int {
  on_the_hour = rng.below(hours + 1) * 60
  match rng.below(6) {
    0 => max(on_the_hour - 1, 0)
    1 => min(on_the_hour + 1, hours * 60)
    2 => rng.below(hours * 60 + 1)
    else => on_the_hour
  }
}

fn draw_date(edit rng: random.Rng) -> Date { Date.from_day_number(first_day - 2 + rng.below(16)) }

fn draw_system(edit rng: random.Rng) -> Name { system_names[rng.below(4)] }

// One of these names begins with the other.
fn draw_change_name(edit rng: random.Rng) -> Name? {
  match rng.below(4) {
    0 => "CHG-7"
    1 => "CHG-70"
    else => none
  }
}

fn draw_freeze(edit rng: random.Rng, bank: Draft) -> Freeze {
  systems: List<Name> = [draw_system(edit rng), draw_system(edit rng)]
  loop {
    when = draw_schedule(edit rng, bank, rng.below(3))
    if can_be_a_freeze(when, bank.calendars[when.calendar]) {
      return Freeze { systems, when, firm: rng.below(5) == 0 }
    }
  }
}

// Some windows are followed by another, which opens as they close, on any of the place's calendars.
fn draw_windows(edit rng: random.Rng, bank: Draft) -> List<Schedule> {
  window = draw_schedule(edit rng, bank, rng.below(3))
  until = draw_edge(edit rng, window.calendar, 1)
  if not window.until.is_always_before(until) { return [window] }
  nearby = bank.calendars.keys().filter(name => place_of(name) == place_of(window.calendar))
  [
    window,
    Schedule { ..window, calendar: nearby[rng.below(nearby.size)], from: window.until, until },
  ]
}

fn draw_calendar(edit rng: random.Rng, place: Place) -> Calendar {
  holidays = List.filled_by(rng.below(4), _ => draw_date(edit rng))
  Calendar { zone: place.zone, first_year: 2027, last_year: 2027, weekend: place.weekend, holidays }
}

fn draw_bank(edit rng: random.Rng) -> Draft {
  var bank = Draft { calendars: Map(), systems: Map(), freezes: Map() }
  for _ in 0..3 {
    place = Place.all[rng.below(Place.all.size)]
    bank.calendars[place.name] = draw_calendar(edit rng, place)
    if rng.below(2) == 0 {
      bank.calendars[second_calendar(place)] = draw_calendar(edit rng, place)
    }
  }

  for name in system_names {
    depends_on: List<Name> = List.filled_by(rng.below(3), _ => draw_system(edit rng))
    var windows = List<Schedule>()
    for _ in 0..2 + rng.below(4) { windows.append(draw_windows(edit rng, bank)) }
    bank.systems[name] = System { depends_on, windows }
  }

  for number in 0..rng.below(4) {
    bank.freezes["f{number}"] = draw_freeze(edit rng, bank)
    if bank.freezes["f{number}"].firm { continue }
    for copy_number in 0..rng.below(3) {
      start = first_minute + draw_minute(edit rng, 12 * 24)
      end = start + max(draw_minute(edit rng, 60), 1)
      (from, until) = (Instant { minute: start }, Instant { minute: end })
      change = draw_change_name(edit rng)
      bank.exceptions["e{number}.{copy_number}"] = Exception {
        freeze: "f{number}",
        change,
        from,
        until,
      }
    }
  }

  bank
}

fn draw_change(edit rng: random.Rng) -> Change {
  Change {
    systems: List.filled_by(1 + rng.below(2), _ => draw_system(edit rng)),
    rollout: max(draw_minute(edit rng, 2), 1),
    observation: draw_minute(edit rng, 2),
    rollback: draw_minute(edit rng, 2),
  }
}

// Half of the time, this retires some of the systems that the change doesn't name.
fn retire_some(edit rng: random.Rng, edit bank: Draft, change: Change) {
  if rng.below(2) == 0 { return }
  for name, edit system in bank.systems {
    if not change.systems.has(name) and rng.below(2) == 0 { system.retired = true }
  }
}

fn draw_bank_and_change(edit rng: random.Rng) -> (Draft, Change) {
  var bank = draw_bank(edit rng)
  change = draw_change(edit rng)
  retire_some(edit rng, edit bank, change)
  (bank, change)
}

fn is_business_day(calendar: Calendar, day: Int) -> Bool {
  // 1970 began on a Thursday.
  not calendar.weekend.has(Weekday.all[(day + 3) % 7])
    and not calendar.holidays.has(Date.from_day_number(day))
}

fn is_chosen(schedule: Schedule, calendar: Calendar, day: Int) -> Bool {
  date = Date.from_day_number(day)
  if schedule.months is some(months) and not months.has(date.month) { return false }
  match schedule.on {
    :every_day => true
    :business_days => is_business_day(calendar, day)
    :non_business_days => not is_business_day(calendar, day)
    :weekdays(weekdays) => weekdays.has(Weekday.all[(day + 3) % 7])
    :dates(dates) => dates.has(date)
    :business_day_of_month(nth) => {
      month = date.with_day(1).through(date.with_day(31))
      open = month.filter(each => is_business_day(calendar, each.day_number()))
      open.get(if nth > 0 { nth - 1 } else { open.size + nth }) == date
    }
  }
}

fn can_be_a_freeze(schedule: Schedule, calendar: Calendar) -> Bool {
  if schedule.on is :dates(dates) {
    return dates.all(date => is_chosen(schedule, calendar, date.day_number()))
  }

  first = Date { year: calendar.first_year, month: 1, day: 1 }
  last = Date { year: calendar.last_year, month: 12, day: 31 }
  first.through(last).any(date => is_chosen(schedule, calendar, date.day_number()))
}

fn local_minute(edge: Edge, calendar: Calendar, chosen: Int) -> Int {
  var day = chosen, left = edge.count.abs()
  while left > 0 {
    day += edge.count.sign()
    if edge.unit is :days or is_business_day(calendar, day) { left -= 1 }
  }

  day * 1440 + edge.minute
}

// Says of each local minute, from `first_local` on, whether it's in one of the place's schedules.
fn local_minutes(schedules: [Schedule], bank: Draft, place: Place) -> List<Bool> {
  var found = List.filled(searched_minutes + 2 * 1440, false)
  for schedule in schedules.filter(each => place_of(each.calendar) == place) {
    calendar = bank.calendars[schedule.calendar]
    for day in first_day - 15..first_day + 27 {
      if not is_chosen(schedule, calendar, day) { continue }
      start = local_minute(schedule.from, calendar, day)
      end = local_minute(schedule.until, calendar, day)
      mark(edit found, start - first_local, end - first_local, true)
    }
  }

  found
}

// Returns the earliest and the latest minutes in UTC that a local time could mean.
fn readings(place: Place, local: Int, reading: clocks.Reading) -> (Int, Int) {
  changes_at = place.change_minute()
  (by_old, by_new) = (local - place.before, local - place.after)
  if by_old < changes_at and by_new < changes_at { return (by_old, by_old) }
  if by_old >= changes_at and by_new >= changes_at { return (by_new, by_new) }
  if reading is :as_shown and place.after > place.before { return (changes_at, changes_at) }
  (min(by_old, by_new), max(by_old, by_new))
}

fn places_of(schedules: [Schedule]) -> List<Place> {
  Place.all.filter(place => schedules.any(schedule => place_of(schedule.calendar) == place))
}

// Says of each searched minute whether it's in one of the schedules.
fn minutes_of(schedules: [Schedule], bank: Draft, reading: clocks.Reading) -> List<Bool> {
  var found = List.filled(searched_minutes, false)
  for place in places_of(schedules) {
    for run in runs(local_minutes(schedules, bank, place), first_local) {
      (starts, ends) = (readings(place, run.start, reading), readings(place, run.end, reading))
      (start, end) = if reading is :longest { (starts.0, ends.1) } else { (starts.1, ends.0) }
      mark(edit found, start - first_minute, end - first_minute, true)
    }
  }

  found
}

fn mark(edit flags: List<Bool>, start: Int, end: Int, value: Bool) {
  for at in max(start, 0)..min(end, flags.size) { flags[at] = value }
}

// Returns each unbroken run of flags that are set. The first flag is for the minute `first`.
fn runs(flags: [Bool], first: Int) -> List<Span> {
  var found = List<Span>(), start = first
  for at, is_set in flags {
    if not is_set {
      start = first + at + 1
    } else if at + 1 == flags.size or not flags[at + 1] {
      found.push(Span { start, end: first + at + 1 })
    }
  }

  found
}

// Returns the fewest dependencies between a changed system and each that it could disturb. A
// retired system isn't one of those, but what depends on it still is.
fn distances(bank: Draft, change: Change) -> Map<Text, Int> {
  var found = Map.of(change.systems, name => (name, 0))
  for distance in 1..bank.systems.size {
    for name, system in bank.systems {
      if not found.has(name) and system.depends_on.any(on => found.get(on) == distance - 1) {
        found[name] = distance
      }
    }
  }

  found.retain((name, _) => not bank.systems[name].retired)
  found
}

// Deletes the retired systems, each mention of them, and whatever is left with nothing to cover.
fn without_retired(bank: Draft) -> Draft {
  var rest = copy bank
  rest.systems.retain((_, system) => not system.retired)
  for _, edit system in rest.systems {
    system.depends_on.retain(name => not bank.systems[name].retired)
  }

  rest.freezes.clear()
  for name, freeze in bank.freezes {
    systems = freeze.systems.filter(system => not bank.systems[system].retired)
    if systems.size > 0 { rest.freezes[name] = Freeze { ..freeze, systems } }
  }

  rest.exceptions.retain((_, exception) => rest.freezes.has(exception.freeze))
  rest
}

// A reason not to disturb any of `systems`, and whether it holds at each searched minute.
data Reason { cause: Cause, systems: List<Text>, holds: List<Bool> }

fn is_for_change(exception: Exception, change_name: Name?) -> Bool {
  exception.change is none or exception.change == change_name
}

fn reasons(bank: Draft, affected: Map<Text, Int>, change_name: Name?) -> List<Reason> {
  var found = List<Reason>()
  for name, freeze in bank.freezes {
    systems: List<Text> = freeze.systems.filter(system => affected.has(system))
    if systems.is_empty() { continue }
    var holds = minutes_of([freeze.when], bank, :longest)
    for _, exception in bank.exceptions {
      if exception.freeze != name or not is_for_change(exception, change_name) { continue }
      (from, until) = (exception.from.minute, exception.until.minute)
      mark(edit holds, from - first_minute, until - first_minute, false)
    }

    found.push(Reason { cause: :freeze(name), systems, holds })
  }

  for name, system in bank.systems {
    if not affected.has(name) { continue }
    holds = minutes_of(system.windows, bank, :as_shown).map(is_allowed => not is_allowed)
    found.push(Reason { cause: :outside_windows, systems: [name], holds })
  }

  found
}

fn minutes_taken(change: Change) -> Int { change.rollout + change.observation + change.rollback }

fn expected_windows(bank: Draft, change: Change, change_name: Name?) -> List<Window> {
  var is_clear = List.filled(searched_minutes, true)
  for reason in reasons(bank, distances(bank, change), change_name) {
    for at, holds in reason.holds {
      if holds { is_clear[at] = false }
    }
  }

  runs(is_clear, first_minute)
    .filter(run => run.end - run.start >= minutes_taken(change))
    .map(run => Window {
      opens: run.start,
      latest_start: run.end - minutes_taken(change),
      latest_rollback: run.end - change.rollback,
      closes: run.end,
    })
}

fn offered(
  bank: Draft,
  change: Change,
  count: Int = 1000,
  change_name: Name? = none,
) -> List<Window> {
  planner.next_windows(Policy(bank), change, first_minute, last_minute, count, change_name).windows
}

test "the windows are the first in which the model finds nothing in the way" (seed: u64) {
  var rng = random.new(seed)
  (bank, change) = draw_bank_and_change(edit rng)
  change_name = draw_change_name(edit rng)
  expected = expected_windows(bank, change, change_name)
  expect offered(bank, change, change_name: change_name) == expected
  count = 1 + rng.below(expected.size + 1)
  expect offered(bank, change, count, change_name) == expected.first_items(count)
}

// Says of each searched minute whether a clock on the wall shows a time in one of the schedules.
fn by_the_clock(schedules: [Schedule], bank: Draft) -> List<Bool> {
  var found = List.filled(searched_minutes, false)
  for place in places_of(schedules) {
    (local, changes_at) = (local_minutes(schedules, bank, place), place.change_minute())
    for minute in first_minute..last_minute {
      shown = minute + if minute < changes_at { place.before } else { place.after }
      if local[shown - first_local] { found[minute - first_minute] = true }
    }
  }

  found
}

// This doesn't use the rule about longest and shortest readings, so a mistake in that would show.
test "during a window, no clock shows a time that's frozen, or that a system doesn't allow" (
  seed: u64,
) {
  var rng = random.new(seed), bank = draw_bank(edit rng)
  bank.exceptions.clear()
  change = draw_change(edit rng)
  retire_some(edit rng, edit bank, change)
  affected = distances(bank, change)
  taken =
    offered(bank, change).map(window => (window.opens - first_minute, window.closes - first_minute))
  for _, freeze in bank.freezes {
    if not freeze.systems.any(name => affected.has(name)) { continue }
    is_frozen = by_the_clock([freeze.when], bank)
    for (start, end) in taken { expect not is_frozen[start..end].has(true) }
  }

  for name, _ in affected {
    is_allowed = by_the_clock(bank.systems[name].windows, bank)
    for (start, end) in taken { expect not is_allowed[start..end].has(false) }
  }
}

// Says of each searched minute whether the library finds it outside the system's windows.
fn shut_minutes(bank: Draft, name: Name) -> List<Bool> {
  throughout = Change { systems: [name], rollout: searched_minutes, observation: 0, rollback: 0 }
  var found = List.filled(searched_minutes, false)
  for objection in planner.check(Policy(bank), throughout, first_minute, none) {
    if objection.cause is not :outside_windows or objection.chain.size > 1 { continue }
    for span in objection.minutes {
      mark(edit found, span.start - first_minute, span.end - first_minute, true)
    }
  }

  found
}

// This is the other half of the test above, and doesn't use the rule about readings either.
test "a system is open whenever its clocks show a time that it allows, if they show it once" (
  seed: u64,
) {
  var rng = random.new(seed)
  (bank, name) = (draw_bank(edit rng), draw_system(edit rng))
  (windows, is_shut) = (bank.systems[name].windows, shut_minutes(bank, name))
  for place in places_of(windows) {
    (local, changes_at) = (local_minutes(windows, bank, place), place.change_minute())
    for minute in first_minute..last_minute {
      shown = minute + if minute < changes_at { place.before } else { place.after }
      is_repeated = changes_at + place.after <= shown < changes_at + place.before
      if local[shown - first_local] and not is_repeated {
        expect not is_shut[minute - first_minute]
      }
    }
  }
}

// Returns a window on one day of the search, between two minutes of local time.
fn window_between(calendar: Str, start: Int, end: Int) -> Schedule {
  Schedule {
    calendar,
    on: :dates([Date.from_day_number(first_day)]),
    from: Edge { unit: :days, count: start / 1440 - first_day, minute: start % 1440 },
    until: Edge { unit: :days, count: end / 1440 - first_day, minute: end % 1440 },
  }
}

test "a night's window is whole however it's cut up, and shared among the calendars of a zone" (
  seed: u64,
) {
  var rng = random.new(seed), bank = Draft { calendars: Map(), systems: Map(), freezes: Map() }
  changing = Place.all.filter(each => each.before != each.after)
  place = changing[rng.below(changing.size)]
  names = [place.name, second_calendar(place)]
  bank.calendars[names[0]] = draw_calendar(edit rng, place)
  bank.calendars[names[1]] = Calendar {
    zone: place.zone,
    first_year: 2026,
    last_year: 2028,
    holidays: [],
  }

  // Each piece touches or overlaps the next, and they're listed in any order.
  changes_at = place.change_minute()
  (start, end) = (changes_at - 120 + place.before, changes_at + 120 + place.after)
  var pieces = List<Schedule>(), reached = start
  while reached < end {
    from = max(reached - [0, 0, rng.below(30)][rng.below(3)], start)
    reached = min(reached + max(draw_minute(edit rng, 2), 1), end)
    pieces.push(window_between(names[rng.below(2)], from, reached))
  }

  rng.shuffle(edit pieces)
  bank.systems["a"] = System { windows: pieces }
  expect runs(shut_minutes(bank, "a").map(is_shut => not is_shut), first_minute)
    == [Span { start: changes_at - 120, end: changes_at + 120 }]
}

test "each window's first and last starts are allowed, and the minutes next to them aren't" (
  seed: u64,
) {
  var rng = random.new(seed)
  (bank, change) = draw_bank_and_change(edit rng)
  policy = Policy(bank)
  for window in offered(bank, change) {
    expect planner.check(policy, change, window.opens, none) == []
    expect planner.check(policy, change, window.latest_start, none) == []
    if window.opens > first_minute {
      expect planner.check(policy, change, window.opens - 1, none) != []
    }

    if window.closes < last_minute {
      expect planner.check(policy, change, window.latest_start + 1, none) != []
    }
  }
}

test "a rejection gives the model's reasons, each with a shortest chain" (seed: u64) {
  var rng = random.new(seed)
  (bank, change) = draw_bank_and_change(edit rng)
  start = draw_minute(edit rng, 11 * 24)
  end = start + minutes_taken(change)
  (affected, by_live_systems) = (distances(bank, change), distances(without_retired(bank), change))
  change_name = draw_change_name(edit rng)
  expected =
    reasons(bank, affected, change_name).filter(reason => reason.holds[start..end].has(true))
  objections = planner.check(Policy(bank), change, first_minute + start, change_name)
  expect objections.map(objection => objection.cause) == expected.map(reason => reason.cause)
  for at, objection in objections {
    (reason, chain) = (expected[at], objection.chain)
    expect objection.minutes == runs(reason.holds[start..end], first_minute + start)
    expect change.systems.has(chain[0]) and reason.systems.has(chain[chain.size - 1])
    for i in 1..chain.size { expect bank.systems[chain[i]].depends_on.has(chain[i - 1]) }
    if reason.systems.filter_map(name => by_live_systems.get(name)).min() is some(fewest) {
      expect fewest == chain.size - 1 and not chain.any(name => bank.systems[name].retired)
    } else {
      expect reason.systems.map(name => affected[name]).min() == chain.size - 1
    }
  }
}

fn reaches_past_a_retired_system(bank: Draft, change: Change) -> Bool {
  distances(bank, change).size > distances(without_retired(bank), change).size
}

test "deleting the retired systems alters no answer, unless it cuts a live one off" (seed: u64) {
  var rng = random.new(seed)
  (bank, change) = draw_bank_and_change(edit rng)
  if reaches_past_a_retired_system(bank, change) { return }

  // At the year's end, the calendars fall short.
  new_year = Date { year: 2028, month: 1, day: 1 }.day_number() * 1440
  from = [first_minute, new_year - 6 * 1440][rng.below(2)]
  until = from + draw_minute(edit rng, 12 * 24)
  (kept, deleted) = (Policy(bank), Policy(without_retired(bank)))
  expect planner.next_windows(kept, change, from, until, 1000, none)
    == planner.next_windows(deleted, change, from, until, 1000, none)
  expect planner.ask(kept, change, from, until, none)
    == planner.ask(deleted, change, from, until, none)

  throughout = Change { ..change, rollout: searched_minutes }
  expect planner.check(kept, throughout, from, none)
    == planner.check(deleted, throughout, from, none)

  times = [Span { start: from, end: until }]
  expect planner.exceptions_used(kept, change, times, none)
    == planner.exceptions_used(deleted, change, times, none)
}

test "some generated changes reach a live system only through a retired one" {
  var found = 0
  for seed in 0..500 {
    var rng = random.new(u64(seed))
    (bank, change) = draw_bank_and_change(edit rng)
    if reaches_past_a_retired_system(bank, change) { found += 1 }
  }

  expect 5 < found < 100
}

fn expected_exceptions(
  bank: Draft,
  change: Change,
  span: Span,
  change_name: Name?,
) -> List<UsedException> {
  affected = distances(bank, change)
  var used = List<UsedException>()
  for name, exception in bank.exceptions {
    freeze = bank.freezes[exception.freeze]
    if not is_for_change(exception, change_name) { continue }
    if not freeze.systems.any(system => affected.has(system)) { continue }
    is_frozen = minutes_of([freeze.when], bank, :longest)
    for minute in span.start..span.end {
      if exception.from.minute <= minute < exception.until.minute
          and is_frozen[minute - first_minute] {
        used.push_unique(UsedException { name, freeze: exception.freeze })
      }
    }
  }

  used
}

test "each time uses the model's exceptions, whatever other times are asked about" (seed: u64) {
  var rng = random.new(seed)
  (bank, change) = draw_bank_and_change(edit rng)
  change_name = draw_change_name(edit rng)
  var times = List<Span>()
  for _ in 0..rng.below(6) {
    start = first_minute + draw_minute(edit rng, 12 * 24)
    times.push(Span { start, end: min(start + draw_minute(edit rng, 96), last_minute) })
  }

  expect planner.exceptions_used(Policy(bank), change, times, change_name)
    == times.map(span => expected_exceptions(bank, change, span, change_name))
}

type Choice = clear(start: Int) | frozen(start: Int) | no_start(longest_opening: Span?)

// Tries every start between `from` and `until`, which are counted from the first searched minute.
fn expected_choice(
  bank: Draft,
  change: Change,
  from: Int,
  until: Int,
  change_name: Name?,
) -> Choice {
  var is_open = List.filled(searched_minutes, true), to_lift = List.filled(searched_minutes, 0)
  for reason in reasons(bank, distances(bank, change), change_name) {
    can_be_lifted = reason.cause is :freeze(name) and not bank.freezes[name].firm
    for at, holds in reason.holds {
      if not holds { continue }
      if can_be_lifted { to_lift[at] += 1 } else { is_open[at] = false }
    }
  }

  var best: Int? = none, fewest = 0, longest: Span? = none
  for opening in runs(is_open[from..until], from) {
    if longest is not some(known) or opening.end - opening.start > known.end - known.start {
      longest = Span { start: first_minute + opening.start, end: first_minute + opening.end }
    }

    for start in opening.start..opening.end - minutes_taken(change) + 1 {
      minutes = to_lift[start..start + minutes_taken(change)].sum()
      if best is none or minutes < fewest {
        best = first_minute + start
        fewest = minutes
      }
    }
  }

  start = best else return :no_start(longest)
  if fewest == 0 { :clear(start) } else { :frozen(start) }
}

// `from` and `until` are counted from the first searched minute.
data AskInput { bank: Draft, change: Change, from: Int, until: Int, change_name: Name? }

// With more freezes and a near deadline, there's often no window.
fn draw_ask_input(edit rng: random.Rng) -> AskInput {
  var bank = draw_bank(edit rng)
  for number in 0..rng.below(6) { bank.freezes["more{number}"] = draw_freeze(edit rng, bank) }
  from = draw_minute(edit rng, 10 * 24)

  // These are short and close together, so that the best start often meets several.
  calendar = bank.calendars.keys()[0]
  for number in 0..rng.below(30) {
    start = first_minute + place_of(calendar).before + from + draw_minute(edit rng, 12) - 180
    when = window_between(calendar, start, start + 1 + draw_minute(edit rng, 4))
    bank.freezes["near{number}"] = Freeze { systems: [draw_system(edit rng)], when }
  }

  change = draw_change(edit rng)
  retire_some(edit rng, edit bank, change)
  AskInput {
    bank,
    change,
    from,
    until: from + draw_minute(edit rng, [12, 48][rng.below(2)]),
    change_name: draw_change_name(edit rng),
  }
}

fn AskInput.advice(self) -> Advice {
  (from, until) = (first_minute + @from, first_minute + @until)
  planner.ask(Policy(@bank), @change, from, until, @change_name).advice
}

// The freezes have to be those that `check` gives, which another test compares with the model's.
test "ask gives the advice that trying every start in the model does" (seed: u64) {
  var rng = random.new(seed)
  input = draw_ask_input(edit rng)
  AskInput { bank, change, from, until, change_name } = input
  expected: Advice = match expected_choice(bank, change, from, until, change_name) {
    :clear(start) => :go_ahead(start)
    :frozen(start) => :ask_for(start, planner.check(Policy(bank), change, start, change_name))
    :no_start(longest_opening) => :no_help(longest_opening)
  }

  expect input.advice() == expected
}

test "generated banks often get each kind of advice" {
  advice = List.filled_by(100, seed => {
    var rng = random.new(u64(seed))
    draw_ask_input(edit rng).advice()
  })

  expect advice.count(each => each is :go_ahead(_)) > 10
  expect advice.count(each => each is :ask_for(_, freezes) and freezes.size > 1) > 5
  expect advice.count(each => each is :no_help(some(_))) > 5
}

test "adding a freeze to a policy offers no new start" (seed: u64) {
  var rng = random.new(seed), bank = draw_bank(edit rng)
  change = draw_change(edit rng)
  before = offered(bank, change)
  bank.freezes["added"] = draw_freeze(edit rng, bank)
  for window in offered(bank, change) {
    expect before.any(
      each => each.opens <= window.opens and window.latest_start <= each.latest_start
    )
  }
}

test "retiring systems takes away no start" (seed: u64) {
  var rng = random.new(seed), bank = draw_bank(edit rng)
  change = draw_change(edit rng)
  before = offered(bank, change)
  retire_some(edit rng, edit bank, change)
  after = offered(bank, change)
  for window in before {
    expect after.any(each => each.opens <= window.opens and window.closes <= each.closes)
  }
}

test "most generated banks have a window, so the comparisons aren't empty" {
  var with_windows = 0
  for seed in 0..100 {
    var rng = random.new(u64(seed))
    if offered(draw_bank(edit rng), draw_change(edit rng)).size > 0 { with_windows += 1 }
  }

  expect with_windows > 50
}

test "many generated banks have an edge at a time that the clocks skip or repeat" {
  var in_doubt = 0
  for seed in 0..100 {
    var rng = random.new(u64(seed))
    bank = draw_bank(edit rng)
    if bank.systems.any(
      (_, system) => minutes_of(system.windows, bank, :longest)
        != minutes_of(system.windows, bank, :shortest)
    ) {
      in_doubt += 1
    }
  }

  expect in_doubt > 25
}

fn with_more_years(calendar: Calendar) -> Calendar {
  // Every year needs a holiday, and June's is too far away to matter.
  holidays = List.filled_by(3, at => Date { year: 2026 + at, month: 6, day: 15 })
  Calendar { ..calendar, first_year: 2026, last_year: 2028, holidays: calendar.holidays + holidays }
}

test "whatever the holidays of the years that a calendar lacks, its windows still suit" (
  seed: u64,
) {
  var rng = random.new(seed)
  (short, change) = (draw_bank(edit rng), draw_change(edit rng))
  year = 2027 + rng.below(2)
  new_year = Date { year, month: 1, day: 1 }.day_number()
  var long = copy short
  for _, edit calendar in long.calendars {
    calendar = with_more_years(calendar)
    for day in new_year - 8..new_year + 8 {
      date = Date.from_day_number(day)
      if date.year != 2027 and rng.below(2) == 0 { calendar.holidays.push(date) }
    }
  }

  (from, until) = ((new_year - 8) * 1440, (new_year + 8) * 1440)
  suitable = planner.next_windows(Policy(long), change, from, until, 1000, none).windows
  for window in planner.next_windows(Policy(short), change, from, until, 1000, none).windows {
    expect suitable.any(each => each.opens <= window.opens and window.closes <= each.closes)
  }
}

test "a search names just the calendars that check would say are short, for the time it covered" (
  seed: u64,
) {
  var rng = random.new(seed)
  (policy, change) = (Policy(draw_bank(edit rng)), draw_change(edit rng))
  new_year = Date { year: 2027 + rng.below(2), month: 1, day: 1 }.day_number()
  from = (new_year - 8) * 1440 + draw_minute(edit rng, 16 * 24)
  until = from + 1 + draw_minute(edit rng, 8 * 24)
  count = 1 + rng.below(3)
  search = planner.next_windows(policy, change, from, until, count, none)

  // The search covers the minute after its last window too, in which that might have gone on.
  end = if search.windows.size < count {
    until
  } else {
    min(search.windows[count - 1].closes + 1, until)
  }

  throughout = Change { ..change, rollout: end - from, observation: 0, rollback: 0 }
  var expected = List<Text>()
  for objection in planner.check(policy, throughout, from, none) {
    if objection.cause is :beyond_calendar(name) { expected.push_unique(name) }
  }

  expect search.short_calendars == expected
  expect planner.ask(policy, change, from, end, none).short_calendars == expected
}

// Gives `day`, which is beyond the `outermost` day of the calendar, the holidays that let its span
// reach furthest back into the calendar: there's no business day that it doesn't need to be chosen.
fn worst_holidays(schedule: Schedule, calendar: Calendar, outermost: Int, day: Int) -> Calendar {
  var needed = List<Int>()
  if schedule.on is not :non_business_days { needed.push(day) }
  if schedule.on is :business_day_of_month(nth) {
    var next = day
    while needed.size < nth.abs() {
      next -= nth.sign()
      if is_business_day(calendar, next) { needed.push(next) }
    }
  }

  date = Date.from_day_number(day)
  (first, last) = if day > outermost {
    (Date.from_day_number(outermost + 1), date.with_day(31))
  } else {
    (date.with_day(1), Date.from_day_number(outermost - 1))
  }

  added = first.through(last).filter(each => not needed.has(each.day_number()))
  Calendar { ..calendar, first_year: 2000, last_year: 2050, holidays: calendar.holidays + added }
}

// Returns the local minute of `edge` for the nearest day past `outermost` that could be chosen.
fn furthest_reach(
  schedule: Schedule,
  edge: Edge,
  calendar: Calendar,
  outermost: Int,
  direction: Int,
) -> Int {
  var day = outermost
  loop {
    day += direction
    fuller = worst_holidays(schedule, calendar, outermost, day)
    if is_chosen(schedule, fuller, day) { return local_minute(edge, fuller, day) }
  }
}

// That known times are safe is proved. This is the other half: real holidays bear out each doubt.
test "holidays are asked for just as far as some would let another year's day reach" (seed: u64) {
  var rng = random.new(seed)
  (place, year) = ([Place.riyadh, Place.hawaii][rng.below(2)], 2027 + rng.below(11))
  (first, last) = (Date { year, month: 1, day: 1 }, Date { year, month: 12, day: 31 })
  calendar = Calendar {
    zone: place.zone,
    first_year: year,
    last_year: year,
    weekend: place.weekend[..rng.below(3)],
    holidays: [first, last].filter(_ => rng.below(2) == 0),
  }

  var bank = Draft { calendars: Map(), systems: Map(), freezes: Map() }
  bank.calendars[place.name] = calendar
  var when = draw_schedule(edit rng, bank, [2, 8, 60][rng.below(3)])
  when.months = if rng.below(2) == 0 { [[1, 2, 6, 11, 12][rng.below(5)]] } else { none }
  if when.on is :dates(_) {
    // Every month has 20 weekdays, so that some day can always be chosen.
    when.on = :business_day_of_month([1, -1][rng.below(2)] * (1 + rng.below(20)))
  }

  // A schedule that's idle all year can only be a window, but other years matter to it as much.
  is_freeze = can_be_a_freeze(when, calendar)
  bank.systems["a"] = System { windows: if is_freeze { [] } else { [when] } }
  if is_freeze { bank.freezes["f"] = Freeze { systems: ["a"], when } }

  // This runs from a minute before the calendar's year to a minute after it, in local time.
  (start, end) = (first.day_number() * 1440 - 1, (last.day_number() + 1) * 1440 + 1)
  known_from = max(furthest_reach(when, when.until, calendar, first.day_number(), -1), start + 1)
  known_until = min(furthest_reach(when, when.from, calendar, last.day_number(), 1), end - 1)
  throughout = Change { systems: ["a"], rollout: end - start, observation: 0, rollback: 0 }
  objections = planner.check(Policy(bank), throughout, start - place.before, none)
  expect objections.first_where(each => each.cause is :beyond_calendar(_))?.minutes == [
    Span { start: start - place.before, end: known_from - place.before },
    Span { start: known_until - place.before, end: end - place.before },
  ]
}

// Returns a day within a few of the start or the end of 2027.
fn draw_outer_date(edit rng: random.Rng) -> Date {
  if rng.below(2) == 0 {
    Date { year: 2027, month: 1, day: 1 + rng.below(6) }
  } else {
    Date { year: 2027, month: 12, day: 31 - rng.below(6) }
  }
}

// Returns a schedule for a few dates at the ends of 2027, on one of the bank's calendars.
fn draw_one_off(edit rng: random.Rng, bank: Draft) -> Schedule {
  Schedule {
    ..draw_schedule(edit rng, bank, 1 + rng.below(4)),
    on: :dates(List.filled_by(1 + rng.below(3), _ => draw_outer_date(edit rng))),
    months: if rng.below(5) == 0 { [[1, 12][rng.below(2)]] } else { none },
  }
}

// Returns the twelve days around the start or the end of 2027.
fn draw_new_year(edit rng: random.Rng) -> Span {
  midnight = Date { year: 2027 + rng.below(2), month: 1, day: 1 }.day_number() * 1440
  Span { start: midnight - searched_minutes / 2, end: midnight + searched_minutes / 2 }
}

fn is_in_2027(local: Int) -> Bool { Date.from_day_number(local / 1440).year == 2027 }

test "listed dates have their own minutes, and need holidays only if business days run off" (
  seed: u64,
) {
  var rng = random.new(seed), bank = Draft { calendars: Map(), systems: Map(), freezes: Map() }
  place = [Place.riyadh, Place.hawaii][rng.below(2)]
  holidays = List.filled_by(rng.below(4), _ => draw_outer_date(edit rng))
  calendar = Calendar { ..draw_calendar(edit rng, place), holidays }
  bank.calendars[place.name] = calendar
  (when, period) = (draw_one_off(edit rng, bank), draw_new_year(edit rng))
  bank.systems["a"] = System { windows: [when] }
  is_freeze = can_be_a_freeze(when, calendar)
  if is_freeze { bank.freezes["f"] = Freeze { systems: ["a"], when } }

  :dates(dates) = when.on else panic("a one-off lists its dates")
  var is_own = List.filled(searched_minutes, false), runs_off = false
  for day in dates.map(date => date.day_number()).filter(day => is_chosen(when, calendar, day)) {
    (start, end) = (local_minute(when.from, calendar, day), local_minute(when.until, calendar, day))
    mark(edit is_own, start - period.start, end - period.start, true)
    for (edge, local) in [(when.from, start), (when.until, end)] {
      if edge.unit is :business_days and not is_in_2027(local - edge.minute) { runs_off = true }
    }
  }

  is_unknown =
    List.filled_by(searched_minutes, at => runs_off and not is_in_2027(period.start + at))
  is_frozen =
    List.filled_by(searched_minutes, at => is_freeze and is_own[at] and not is_unknown[at])
  is_shut = List.filled_by(searched_minutes, at => not is_own[at] and not is_unknown[at])

  start = period.start - place.before
  throughout = Change { systems: ["a"], rollout: searched_minutes, observation: 0, rollback: 0 }
  objections = planner.check(Policy(bank), throughout, start, none)
  for (cause, holds) in [
    (Cause.freeze("f"), is_frozen),
    (Cause.outside_windows, is_shut),
    (Cause.beyond_calendar(place.name), is_unknown),
  ] {
    expect (objections.first_where(each => each.cause == cause)?.minutes else [])
      == runs(holds, start)
  }
}

test "listed dates that count no business days give the same answers, whatever their years" (
  seed: u64,
) {
  var rng = random.new(seed)
  var (short, change) = draw_bank_and_change(edit rng)
  for _, edit calendar in short.calendars { calendar = with_more_years(calendar) }

  // This calendar has just 2027, and nothing but the one-offs uses it.
  var own = Draft { calendars: Map(), systems: Map(), freezes: Map() }
  place = place_of(short.calendars.keys()[0])
  own.calendars[place.name] = draw_calendar(edit rng, place)
  short.calendars["once"] = own.calendars[place.name]
  for number in 0..8 {
    when = Schedule { ..draw_one_off(edit rng, own), calendar: "once", months: none }
    if [when.from, when.until].any(edge => edge.unit is :business_days and edge.count != 0) {
      continue
    }

    if rng.below(2) == 0 {
      short.systems[draw_system(edit rng)].windows.push(when)
    } else {
      short.freezes["once{number}"] = Freeze { systems: [draw_system(edit rng)], when }
    }
  }

  var long = copy short
  long.calendars["once"] = with_more_years(short.calendars["once"])
  (few, many, period) = (Policy(short), Policy(long), draw_new_year(edit rng))
  expect planner.next_windows(few, change, period.start, period.end, 1000, none)
    == planner.next_windows(many, change, period.start, period.end, 1000, none)
  expect planner.ask(few, change, period.start, period.end, none)
    == planner.ask(many, change, period.start, period.end, none)

  throughout = Change { ..change, rollout: searched_minutes }
  expect planner.check(few, throughout, period.start, none)
    == planner.check(many, throughout, period.start, none)
}
