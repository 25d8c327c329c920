// Compares the library with the model, in small generated banks.
import random
import time { Date }
import ../calendars { Calendar }
import ../changes { Change }
import ../edges { Edge }
import ../planner { Advice }
import ../policies { Draft, Freeze, Name, Policy, System }
import ../schedules { Schedule }
import ../spans { Span }
import ../timetables { Cause, Window }
import ./generators {
  AskInput, draw_ask_input, draw_bank, draw_bank_and_change, draw_calendar, draw_change,
  draw_change_name, draw_freeze, draw_minute, draw_new_year, draw_one_off, draw_outer_date,
  draw_schedule, draw_system, retire_some, window_between,
}
import ./model {
  by_the_clock, can_be_a_freeze, distances, expected_choice, expected_exceptions, expected_windows,
  is_business_day, is_chosen, local_minute, local_minutes, mark, minutes_of, minutes_taken,
  places_of, reasons, runs, without_retired,
}
import ./places {
  Place, first_local, first_minute, last_minute, place_of, searched_minutes, second_calendar,
}

fn offered(
  bank: Draft,
  change: Change,
  count: Int = 1000,
  change_name: Name? = none,
) -> List<Window> {
  planner.next_windows(Policy(bank), change, first_minute, last_minute, count, change_name).windows
}

test "the windows are the first in which the model finds nothing in the way" (seed: u64) {
  var rng = random.new(seed)
  (bank, change) = draw_bank_and_change(edit rng)
  change_name = draw_change_name(edit rng)
  expected = expected_windows(bank, change, change_name)
  expect offered(bank, change, change_name: change_name) == expected
  count = 1 + rng.below(expected.size + 1)
  expect offered(bank, change, count, change_name) == expected.first_items(count)
}

// This doesn't use the rule about longest and shortest readings, so a mistake in that would show.
test "during a window, no clock shows a time that's frozen, or that a system doesn't allow" (
  seed: u64,
) {
  var rng = random.new(seed), bank = draw_bank(edit rng)
  bank.exceptions.clear()
  change = draw_change(edit rng)
  retire_some(edit rng, edit bank, change)
  affected = distances(bank, change)
  taken =
    offered(bank, change).map(window => (window.opens - first_minute, window.closes - first_minute))
  for _, freeze in bank.freezes {
    if not freeze.systems.any(name => affected.has(name)) { continue }
    is_frozen = by_the_clock([freeze.when], bank)
    for (start, end) in taken { expect not is_frozen[start..end].has(true) }
  }

  for name, _ in affected {
    is_allowed = by_the_clock(bank.systems[name].windows, bank)
    for (start, end) in taken { expect not is_allowed[start..end].has(false) }
  }
}

// Says of each searched minute whether the library finds it outside the system's windows.
fn shut_minutes(bank: Draft, name: Name) -> List<Bool> {
  throughout = Change { systems: [name], rollout: searched_minutes, observation: 0, rollback: 0 }
  var found = List.filled(searched_minutes, false)
  for objection in planner.check(Policy(bank), throughout, first_minute, none) {
    if objection.cause is not :outside_windows or objection.chain.size > 1 { continue }
    for span in objection.minutes {
      mark(edit found, span.start - first_minute, span.end - first_minute, true)
    }
  }

  found
}

// This is the other half of the test above, and doesn't use the rule about readings either.
test "a system is open whenever its clocks show a time that it allows, if they show it once" (
  seed: u64,
) {
  var rng = random.new(seed)
  (bank, name) = (draw_bank(edit rng), draw_system(edit rng))
  (windows, is_shut) = (bank.systems[name].windows, shut_minutes(bank, name))
  for place in places_of(windows) {
    (local, changes_at) = (local_minutes(windows, bank, place), place.change_minute())
    for minute in first_minute..last_minute {
      shown = minute + if minute < changes_at { place.before } else { place.after }
      is_repeated = changes_at + place.after <= shown < changes_at + place.before
      if local[shown - first_local] and not is_repeated {
        expect not is_shut[minute - first_minute]
      }
    }
  }
}

test "a night's window is whole however it's cut up, and shared among the calendars of a zone" (
  seed: u64,
) {
  var rng = random.new(seed), bank = Draft { calendars: Map(), systems: Map(), freezes: Map() }
  changing = Place.all.filter(each => each.before != each.after)
  place = changing[rng.below(changing.size)]
  names = [place.name, second_calendar(place)]
  bank.calendars[names[0]] = draw_calendar(edit rng, place)
  bank.calendars[names[1]] = Calendar {
    zone: place.zone,
    first_year: 2026,
    last_year: 2028,
    holidays: [],
  }

  // Each piece touches or overlaps the next, and they're listed in any order.
  changes_at = place.change_minute()
  (start, end) = (changes_at - 120 + place.before, changes_at + 120 + place.after)
  var pieces = List<Schedule>(), reached = start
  while reached < end {
    from = max(reached - [0, 0, rng.below(30)][rng.below(3)], start)
    reached = min(reached + max(draw_minute(edit rng, 2), 1), end)
    pieces.push(window_between(names[rng.below(2)], from, reached))
  }

  rng.shuffle(edit pieces)
  bank.systems["a"] = System { windows: pieces }
  expect runs(shut_minutes(bank, "a").map(is_shut => not is_shut), first_minute)
    == [Span { start: changes_at - 120, end: changes_at + 120 }]
}

test "each window's first and last starts are allowed, and the minutes next to them aren't" (
  seed: u64,
) {
  var rng = random.new(seed)
  (bank, change) = draw_bank_and_change(edit rng)
  policy = Policy(bank)
  for window in offered(bank, change) {
    expect planner.check(policy, change, window.opens, none) == []
    expect planner.check(policy, change, window.latest_start, none) == []
    if window.opens > first_minute {
      expect planner.check(policy, change, window.opens - 1, none) != []
    }

    if window.closes < last_minute {
      expect planner.check(policy, change, window.latest_start + 1, none) != []
    }
  }
}

test "a rejection gives the model's reasons, each with a shortest chain" (seed: u64) {
  var rng = random.new(seed)
  (bank, change) = draw_bank_and_change(edit rng)
  start = draw_minute(edit rng, 11 * 24)
  end = start + minutes_taken(change)
  (affected, by_live_systems) = (distances(bank, change), distances(without_retired(bank), change))
  change_name = draw_change_name(edit rng)
  expected =
    reasons(bank, affected, change_name).filter(reason => reason.holds[start..end].has(true))
  objections = planner.check(Policy(bank), change, first_minute + start, change_name)
  expect objections.map(objection => objection.cause) == expected.map(reason => reason.cause)
  for at, objection in objections {
    (reason, chain) = (expected[at], objection.chain)
    expect objection.minutes == runs(reason.holds[start..end], first_minute + start)
    expect change.systems.has(chain[0]) and reason.systems.has(chain[chain.size - 1])
    for i in 1..chain.size { expect bank.systems[chain[i]].depends_on.has(chain[i - 1]) }
    if reason.systems.filter_map(name => by_live_systems.get(name)).min() is some(fewest) {
      expect fewest == chain.size - 1 and not chain.any(name => bank.systems[name].retired)
    } else {
      expect reason.systems.map(name => affected[name]).min() == chain.size - 1
    }
  }
}

fn reaches_past_a_retired_system(bank: Draft, change: Change) -> Bool {
  distances(bank, change).size > distances(without_retired(bank), change).size
}

test "deleting the retired systems alters no answer, unless it cuts a live one off" (seed: u64) {
  var rng = random.new(seed)
  (bank, change) = draw_bank_and_change(edit rng)
  if reaches_past_a_retired_system(bank, change) { return }

  // At the year's end, the calendars fall short.
  new_year = Date { year: 2028, month: 1, day: 1 }.day_number() * 1440
  from = [first_minute, new_year - 6 * 1440][rng.below(2)]
  until = from + draw_minute(edit rng, 12 * 24)
  (kept, deleted) = (Policy(bank), Policy(without_retired(bank)))
  expect planner.next_windows(kept, change, from, until, 1000, none)
    == planner.next_windows(deleted, change, from, until, 1000, none)
  expect planner.ask(kept, change, from, until, none)
    == planner.ask(deleted, change, from, until, none)

  throughout = Change { ..change, rollout: searched_minutes }
  expect planner.check(kept, throughout, from, none)
    == planner.check(deleted, throughout, from, none)

  times = [Span { start: from, end: until }]
  expect planner.exceptions_used(kept, change, times, none)
    == planner.exceptions_used(deleted, change, times, none)
}

test "some generated changes reach a live system only through a retired one" {
  var found = 0
  for seed in 0..500 {
    var rng = random.new(u64(seed))
    (bank, change) = draw_bank_and_change(edit rng)
    if reaches_past_a_retired_system(bank, change) { found += 1 }
  }

  expect 5 < found < 100
}

test "each time uses the model's exceptions, whatever other times are asked about" (seed: u64) {
  var rng = random.new(seed)
  (bank, change) = draw_bank_and_change(edit rng)
  change_name = draw_change_name(edit rng)
  var times = List<Span>()
  for _ in 0..rng.below(6) {
    start = first_minute + draw_minute(edit rng, 12 * 24)
    times.push(Span { start, end: min(start + draw_minute(edit rng, 96), last_minute) })
  }

  expect planner.exceptions_used(Policy(bank), change, times, change_name)
    == times.map(span => expected_exceptions(bank, change, span, change_name))
}

fn AskInput.advice(self) -> Advice {
  (from, until) = (first_minute + @from, first_minute + @until)
  planner.ask(Policy(@bank), @change, from, until, @change_name).advice
}

// The freezes have to be those that `check` gives, which another test compares with the model's.
test "ask gives the advice that trying every start in the model does" (seed: u64) {
  var rng = random.new(seed)
  input = draw_ask_input(edit rng)
  AskInput { bank, change, from, until, change_name } = input
  expected: Advice = match expected_choice(bank, change, from, until, change_name) {
    :clear(start) => :go_ahead(start)
    :frozen(start) => :ask_for(start, planner.check(Policy(bank), change, start, change_name))
    :no_start(longest_opening) => :no_help(longest_opening)
  }

  expect input.advice() == expected
}

test "generated banks often get each kind of advice" {
  advice = List.filled_by(100, seed => {
    var rng = random.new(u64(seed))
    draw_ask_input(edit rng).advice()
  })

  expect advice.count(each => each is :go_ahead(_)) > 10
  expect advice.count(each => each is :ask_for(_, freezes) and freezes.size > 1) > 5
  expect advice.count(each => each is :no_help(some(_))) > 5
}

test "adding a freeze to a policy offers no new start" (seed: u64) {
  var rng = random.new(seed), bank = draw_bank(edit rng)
  change = draw_change(edit rng)
  before = offered(bank, change)
  bank.freezes["added"] = draw_freeze(edit rng, bank)
  for window in offered(bank, change) {
    expect before.any(
      each => each.opens <= window.opens and window.latest_start <= each.latest_start
    )
  }
}

test "retiring systems takes away no start" (seed: u64) {
  var rng = random.new(seed), bank = draw_bank(edit rng)
  change = draw_change(edit rng)
  before = offered(bank, change)
  retire_some(edit rng, edit bank, change)
  after = offered(bank, change)
  for window in before {
    expect after.any(each => each.opens <= window.opens and window.closes <= each.closes)
  }
}

test "most generated banks have a window, so the comparisons aren't empty" {
  var with_windows = 0
  for seed in 0..100 {
    var rng = random.new(u64(seed))
    if offered(draw_bank(edit rng), draw_change(edit rng)).size > 0 { with_windows += 1 }
  }

  expect with_windows > 50
}

test "many generated banks have an edge at a time that the clocks skip or repeat" {
  var in_doubt = 0
  for seed in 0..100 {
    var rng = random.new(u64(seed))
    bank = draw_bank(edit rng)
    if bank.systems.any(
      (_, system) => minutes_of(system.windows, bank, :longest)
        != minutes_of(system.windows, bank, :shortest)
    ) {
      in_doubt += 1
    }
  }

  expect in_doubt > 25
}

fn with_more_years(calendar: Calendar) -> Calendar {
  // Every year needs a holiday, and June's is too far away to matter.
  holidays = List.filled_by(3, at => Date { year: 2026 + at, month: 6, day: 15 })
  Calendar { ..calendar, first_year: 2026, last_year: 2028, holidays: calendar.holidays + holidays }
}

test "whatever the holidays of the years that a calendar lacks, its windows still suit" (
  seed: u64,
) {
  var rng = random.new(seed)
  (short, change) = (draw_bank(edit rng), draw_change(edit rng))
  year = 2027 + rng.below(2)
  new_year = Date { year, month: 1, day: 1 }.day_number()
  var long = copy short
  for _, edit calendar in long.calendars {
    calendar = with_more_years(calendar)
    for day in new_year - 8..new_year + 8 {
      date = Date.from_day_number(day)
      if date.year != 2027 and rng.below(2) == 0 { calendar.holidays.push(date) }
    }
  }

  (from, until) = ((new_year - 8) * 1440, (new_year + 8) * 1440)
  suitable = planner.next_windows(Policy(long), change, from, until, 1000, none).windows
  for window in planner.next_windows(Policy(short), change, from, until, 1000, none).windows {
    expect suitable.any(each => each.opens <= window.opens and window.closes <= each.closes)
  }
}

test "a search names just the calendars that check would say are short, for the time it covered" (
  seed: u64,
) {
  var rng = random.new(seed)
  (policy, change) = (Policy(draw_bank(edit rng)), draw_change(edit rng))
  new_year = Date { year: 2027 + rng.below(2), month: 1, day: 1 }.day_number()
  from = (new_year - 8) * 1440 + draw_minute(edit rng, 16 * 24)
  until = from + 1 + draw_minute(edit rng, 8 * 24)
  count = 1 + rng.below(3)
  search = planner.next_windows(policy, change, from, until, count, none)

  // The search covers the minute after its last window too, in which that might have gone on.
  end = if search.windows.size < count {
    until
  } else {
    min(search.windows[count - 1].closes + 1, until)
  }

  throughout = Change { ..change, rollout: end - from, observation: 0, rollback: 0 }
  var expected = List<Text>()
  for objection in planner.check(policy, throughout, from, none) {
    if objection.cause is :beyond_calendar(name) { expected.push_unique(name) }
  }

  expect search.short_calendars == expected
  expect planner.ask(policy, change, from, end, none).short_calendars == expected
}

// Gives `day`, which is beyond the `outermost` day of the calendar, the holidays that let its span
// reach furthest back into the calendar: there's no business day that it doesn't need to be chosen.
fn worst_holidays(schedule: Schedule, calendar: Calendar, outermost: Int, day: Int) -> Calendar {
  var needed = List<Int>()
  if schedule.on is not :non_business_days { needed.push(day) }
  if schedule.on is :business_day_of_month(nth) {
    var next = day
    while needed.size < nth.abs() {
      next -= nth.sign()
      if is_business_day(calendar, next) { needed.push(next) }
    }
  }

  date = Date.from_day_number(day)
  (first, last) = if day > outermost {
    (Date.from_day_number(outermost + 1), date.with_day(31))
  } else {
    (date.with_day(1), Date.from_day_number(outermost - 1))
  }

  added = first.through(last).filter(each => not needed.has(each.day_number()))
  Calendar { ..calendar, first_year: 2000, last_year: 2050, holidays: calendar.holidays + added }
}

// Returns the local minute of `edge` for the nearest day past `outermost` that could be chosen.
fn furthest_reach(
  schedule: Schedule,
  edge: Edge,
  calendar: Calendar,
  outermost: Int,
  direction: Int,
) -> Int {
  var day = outermost
  loop {
    day += direction
    fuller = worst_holidays(schedule, calendar, outermost, day)
    if is_chosen(schedule, fuller, day) { return local_minute(edge, fuller, day) }
  }
}

// That known times are safe is proved. This is the other half: real holidays bear out each doubt.
test "holidays are asked for just as far as some would let another year's day reach" (seed: u64) {
  var rng = random.new(seed)
  (place, year) = ([Place.riyadh, Place.hawaii][rng.below(2)], 2027 + rng.below(11))
  (first, last) = (Date { year, month: 1, day: 1 }, Date { year, month: 12, day: 31 })
  calendar = Calendar {
    zone: place.zone,
    first_year: year,
    last_year: year,
    weekend: place.weekend[..rng.below(3)],
    holidays: [first, last].filter(_ => rng.below(2) == 0),
  }

  var bank = Draft { calendars: Map(), systems: Map(), freezes: Map() }
  bank.calendars[place.name] = calendar
  var when = draw_schedule(edit rng, bank, [2, 8, 60][rng.below(3)])
  when.months = if rng.below(2) == 0 { [[1, 2, 6, 11, 12][rng.below(5)]] } else { none }
  if when.on is :dates(_) {
    // Every month has 20 weekdays, so that some day can always be chosen.
    when.on = :business_day_of_month([1, -1][rng.below(2)] * (1 + rng.below(20)))
  }

  // A schedule that's idle all year can only be a window, but other years matter to it as much.
  is_freeze = can_be_a_freeze(when, calendar)
  bank.systems["a"] = System { windows: if is_freeze { [] } else { [when] } }
  if is_freeze { bank.freezes["f"] = Freeze { systems: ["a"], when } }

  // This runs from a minute before the calendar's year to a minute after it, in local time.
  (start, end) = (first.day_number() * 1440 - 1, (last.day_number() + 1) * 1440 + 1)
  known_from = max(furthest_reach(when, when.until, calendar, first.day_number(), -1), start + 1)
  known_until = min(furthest_reach(when, when.from, calendar, last.day_number(), 1), end - 1)
  throughout = Change { systems: ["a"], rollout: end - start, observation: 0, rollback: 0 }
  objections = planner.check(Policy(bank), throughout, start - place.before, none)
  expect objections.first_where(each => each.cause is :beyond_calendar(_))?.minutes == [
    Span { start: start - place.before, end: known_from - place.before },
    Span { start: known_until - place.before, end: end - place.before },
  ]
}

fn is_in_2027(local: Int) -> Bool { Date.from_day_number(local / 1440).year == 2027 }

test "listed dates have their own minutes, and need holidays only if business days run off" (
  seed: u64,
) {
  var rng = random.new(seed), bank = Draft { calendars: Map(), systems: Map(), freezes: Map() }
  place = [Place.riyadh, Place.hawaii][rng.below(2)]
  holidays = List.filled_by(rng.below(4), _ => draw_outer_date(edit rng))
  calendar = Calendar { ..draw_calendar(edit rng, place), holidays }
  bank.calendars[place.name] = calendar
  (when, period) = (draw_one_off(edit rng, bank), draw_new_year(edit rng))
  bank.systems["a"] = System { windows: [when] }
  is_freeze = can_be_a_freeze(when, calendar)
  if is_freeze { bank.freezes["f"] = Freeze { systems: ["a"], when } }

  :dates(dates) = when.on else panic("a one-off lists its dates")
  var is_own = List.filled(searched_minutes, false), runs_off = false
  for day in dates.map(date => date.day_number()).filter(day => is_chosen(when, calendar, day)) {
    (start, end) = (local_minute(when.from, calendar, day), local_minute(when.until, calendar, day))
    mark(edit is_own, start - period.start, end - period.start, true)
    for (edge, local) in [(when.from, start), (when.until, end)] {
      if edge.unit is :business_days and not is_in_2027(local - edge.minute) { runs_off = true }
    }
  }

  is_unknown =
    List.filled_by(searched_minutes, at => runs_off and not is_in_2027(period.start + at))
  is_frozen =
    List.filled_by(searched_minutes, at => is_freeze and is_own[at] and not is_unknown[at])
  is_shut = List.filled_by(searched_minutes, at => not is_own[at] and not is_unknown[at])

  start = period.start - place.before
  throughout = Change { systems: ["a"], rollout: searched_minutes, observation: 0, rollback: 0 }
  objections = planner.check(Policy(bank), throughout, start, none)
  for (cause, holds) in [
    (Cause.freeze("f"), is_frozen),
    (Cause.outside_windows, is_shut),
    (Cause.beyond_calendar(place.name), is_unknown),
  ] {
    expect (objections.first_where(each => each.cause == cause)?.minutes else [])
      == runs(holds, start)
  }
}

test "listed dates that count no business days give the same answers, whatever their years" (
  seed: u64,
) {
  var rng = random.new(seed)
  var (short, change) = draw_bank_and_change(edit rng)
  for _, edit calendar in short.calendars { calendar = with_more_years(calendar) }

  // This calendar has just 2027, and nothing but the one-offs uses it.
  var own = Draft { calendars: Map(), systems: Map(), freezes: Map() }
  place = place_of(short.calendars.keys()[0])
  own.calendars[place.name] = draw_calendar(edit rng, place)
  short.calendars["once"] = own.calendars[place.name]
  for number in 0..8 {
    when = Schedule { ..draw_one_off(edit rng, own), calendar: "once", months: none }
    if [when.from, when.until].any(edge => edge.unit is :business_days and edge.count != 0) {
      continue
    }

    if rng.below(2) == 0 {
      short.systems[draw_system(edit rng)].windows.push(when)
    } else {
      short.freezes["once{number}"] = Freeze { systems: [draw_system(edit rng)], when }
    }
  }

  var long = copy short
  long.calendars["once"] = with_more_years(short.calendars["once"])
  (few, many, period) = (Policy(short), Policy(long), draw_new_year(edit rng))
  expect planner.next_windows(few, change, period.start, period.end, 1000, none)
    == planner.next_windows(many, change, period.start, period.end, 1000, none)
  expect planner.ask(few, change, period.start, period.end, none)
    == planner.ask(many, change, period.start, period.end, none)

  throughout = Change { ..change, rollout: searched_minutes }
  expect planner.check(few, throughout, period.start, none)
    == planner.check(many, throughout, period.start, none)
}
