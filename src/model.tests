// Compares the library with a model that asks about one hour at a time, in small generated banks.
// The model follows README.md's words, and calls nothing of the library's.
import random
import time { Date }
import ./calendars { Calendar, Weekday }
import ./clocks { Instant }
import ./edges { Edge }
import ./planner { Change, Policy }
import ./policies { Draft, Exception, Freeze, Name, System }
import ./schedules { Days, Schedule }
import ./timetables { Cause }

// Hours and days are counted from 1970. The search covers twelve days around a month's end.
const first_day = Date { year: 2027, month: 3, day: 25 }.day_number()
const first_hour = first_day * 24
const last_hour = first_hour + 12 * 24
const system_names: List<Name> = ["a", "b", "c", "d"]

table Place | zone: Str          | offset: Int | weekend: [Weekday; 2] {
  tokyo     | "Asia/Tokyo"       | 9           | [:sat, :sun]
  riyadh    | "Asia/Riyadh"      | 3           | [:fri, :sat]
  hawaii    | "Pacific/Honolulu" | -10         | [:sat, :sun]
}

// A bank is drawn from a seed, so that most have both windows and freezes in the way of each other.
fn draw_schedule(edit rng: random.Rng, reach: Int) -> Schedule {
  on: Days = match rng.below(7) {
    0 => :every_day
    1 => :business_days
    2 => :non_business_days
    3 => :business_day_of_month(1 + rng.below(3))
    4 => :business_day_of_month(-1 - rng.below(3))
    5 => :weekdays([Weekday.all[rng.below(7)], Weekday.all[rng.below(7)]])
    else => :dates([draw_date(edit rng), draw_date(edit rng)])
  }

  calendar = Place.all[rng.below(3)].name
  months: schedules.Months? = if rng.below(5) == 0 { [3 + rng.below(2)] } else { none }
  loop {
    (from, until) = (draw_edge(edit rng, reach), draw_edge(edit rng, reach))
    if from.is_always_before(until) { return Schedule { calendar, on, months, from, until } }
  }
}

fn draw_edge(edit rng: random.Rng, reach: Int) -> Edge {
  unit = edges.Unit.all[rng.below(2)]
  Edge { unit, count: rng.below(2 * reach + 1) - reach, minute: rng.below(25) * 60 }
}

fn draw_date(edit rng: random.Rng) -> Date { Date.from_day_number(first_day - 2 + rng.below(16)) }

fn draw_system(edit rng: random.Rng) -> Name { system_names[rng.below(4)] }

fn draw_freeze(edit rng: random.Rng) -> Freeze {
  systems: List<Name> = [draw_system(edit rng), draw_system(edit rng)]
  Freeze { systems, when: draw_schedule(edit rng, rng.below(3)) }
}

fn draw_bank(edit rng: random.Rng) -> Draft {
  var bank = Draft { calendars: Map(), systems: Map(), freezes: Map() }
  for place in Place.all {
    holidays = List.filled_by(rng.below(4), _ => draw_date(edit rng))
    bank.calendars[place.name] = Calendar {
      zone: place.zone,
      first_year: 2027,
      last_year: 2027,
      weekend: place.weekend,
      holidays,
    }
  }

  for name in system_names {
    depends_on: List<Name> = List.filled_by(rng.below(3), _ => draw_system(edit rng))
    windows = List.filled_by(2 + rng.below(4), _ => draw_schedule(edit rng, rng.below(3)))
    bank.systems[name] = System { depends_on, windows }
  }

  for number in 0..rng.below(4) {
    bank.freezes["f{number}"] = draw_freeze(edit rng)
    for copy_number in 0..rng.below(3) {
      hour = first_hour + rng.below(12 * 24)
      (from, until) =
        (Instant { minute: hour * 60 }, Instant { minute: (hour + 1 + rng.below(60)) * 60 })
      bank.exceptions["e{number}.{copy_number}"] = Exception { freeze: "f{number}", from, until }
    }
  }

  bank
}

fn draw_change(edit rng: random.Rng) -> Change {
  Change {
    systems: List.filled_by(1 + rng.below(2), _ => draw_system(edit rng)),
    rollout: 60 + 60 * rng.below(2),
    observation: 60 * rng.below(3),
    rollback: 60 * rng.below(3),
  }
}

fn is_business_day(calendar: Calendar, day: Int) -> Bool {
  // 1970 began on a Thursday.
  not calendar.weekend.has(Weekday.all[(day + 3) % 7])
    and not calendar.holidays.has(Date.from_day_number(day))
}

fn is_chosen(schedule: Schedule, calendar: Calendar, day: Int) -> Bool {
  date = Date.from_day_number(day)
  if schedule.months is some(months) and not months.has(date.month) { return false }
  match schedule.on {
    :every_day => true
    :business_days => is_business_day(calendar, day)
    :non_business_days => not is_business_day(calendar, day)
    :weekdays(weekdays) => weekdays.has(Weekday.all[(day + 3) % 7])
    :dates(dates) => dates.has(date)
    :business_day_of_month(nth) => {
      month = date.with_day(1).through(date.with_day(31))
      open = month.filter(each => is_business_day(calendar, each.day_number()))
      open.get(if nth > 0 { nth - 1 } else { open.size + nth }) == date
    }
  }
}

fn local_hour(edge: Edge, calendar: Calendar, chosen: Int) -> Int {
  var day = chosen, left = edge.count.abs()
  while left > 0 {
    day += edge.count.sign()
    if edge.unit is :days or is_business_day(calendar, day) { left -= 1 }
  }

  day * 24 + edge.minute / 60
}

fn hours_of(schedule: Schedule, bank: Draft) -> Set<Int> {
  calendar = bank.calendars[schedule.calendar]
  place = Place.from_name(schedule.calendar) else panic("calendars are named for places")
  var hours = Set<Int>()
  for day in first_day - 15..first_day + 27 {
    if not is_chosen(schedule, calendar, day) { continue }
    for hour in local_hour(schedule.from, calendar, day)..local_hour(
      schedule.until, calendar, day,
    ) {
      hours.add(hour - place.offset)
    }
  }

  hours
}

// Returns the fewest dependencies between a changed system and each that it could disturb.
fn distances(bank: Draft, change: Change) -> Map<Text, Int> {
  var found = Map.of(change.systems, name => (name, 0))
  for distance in 1..bank.systems.size {
    for name, system in bank.systems {
      if not found.has(name) and system.depends_on.any(on => found.get(on) == distance - 1) {
        found[name] = distance
      }
    }
  }

  found
}

// A reason not to disturb any of `systems`, and the hours that it holds for.
data Reason { cause: Cause, systems: List<Text>, hours: Set<Int> }

fn reasons(bank: Draft, affected: Map<Text, Int>) -> List<Reason> {
  var found = List<Reason>()
  for name, freeze in bank.freezes {
    var hours = hours_of(freeze.when, bank)
    hours.retain(
      hour => not bank.exceptions.any(
        (_, exception) => exception.freeze == name
          and exception.from.minute <= hour * 60 < exception.until.minute
      )
    )
    found.push(Reason { cause: :freeze(name), systems: freeze.systems, hours })
  }

  for name, system in bank.systems {
    allowed = system.windows.map(window => hours_of(window, bank))
    var hours = Set<Int>()
    for hour in first_hour..last_hour {
      if not allowed.any(window => window.has(hour)) { hours.add(hour) }
    }

    found.push(Reason { cause: :outside_windows, systems: [name], hours })
  }

  for edit reason in found { reason.systems.retain(name => affected.has(name)) }
  found.filter(reason => reason.systems.size > 0)
}

fn hours_taken(change: Change) -> Int {
  (change.rollout + change.observation + change.rollback) / 60
}

fn hours_between(start: Int, end: Int) -> List<Int> { List.filled_by(end - start, n => start + n) }

fn offered_hours(bank: Draft, change: Change) -> List<Int> {
  search = planner.next_windows(Policy(bank), change, first_hour * 60, last_hour * 60, 1000)
  search.windows.flat_map(window => hours_between(window.opens / 60, window.latest_start / 60 + 1))
}

test "the offered starts are those at which the model finds nothing in the way" (seed: u64) {
  var rng = random.new(seed)
  (bank, change) = (draw_bank(edit rng), draw_change(edit rng))
  barred = reasons(bank, distances(bank, change))
  expected = hours_between(first_hour, last_hour - hours_taken(change) + 1).filter(
    start => hours_between(start, start + hours_taken(change))
      .all(hour => not barred.any(reason => reason.hours.has(hour)))
  )
  expect offered_hours(bank, change) == expected
}

test "a rejection gives the model's reasons, each with a shortest chain" (seed: u64) {
  var rng = random.new(seed)
  (bank, change) = (draw_bank(edit rng), draw_change(edit rng))
  start = first_hour + rng.below(11 * 24)
  taken = hours_between(start, start + hours_taken(change))
  affected = distances(bank, change)
  expected = reasons(bank, affected).filter(reason => taken.any(hour => reason.hours.has(hour)))
  objections = planner.check(Policy(bank), change, start * 60)
  expect objections.map(objection => objection.cause) == expected.map(reason => reason.cause)
  for at, objection in objections {
    (reason, chain) = (expected[at], objection.chain)
    expect objection.minutes.flat_map(span => hours_between(span.start / 60, span.end / 60))
      == taken.filter(hour => reason.hours.has(hour))
    expect change.systems.has(chain[0]) and reason.systems.has(chain[chain.size - 1])
    expect reason.systems.map(name => affected[name]).min() == chain.size - 1
    for i in 1..chain.size { expect bank.systems[chain[i]].depends_on.has(chain[i - 1]) }
  }
}

test "adding a freeze to a policy offers no new start" (seed: u64) {
  var rng = random.new(seed), bank = draw_bank(edit rng)
  change = draw_change(edit rng)
  before = offered_hours(bank, change)
  bank.freezes["added"] = draw_freeze(edit rng)
  expect offered_hours(bank, change).all(hour => before.has(hour))
}

test "most generated banks have a window, so the comparisons aren't empty" {
  var with_windows = 0
  for seed in 0..100 {
    var rng = random.new(u64(seed))
    if offered_hours(draw_bank(edit rng), draw_change(edit rng)).size > 0 { with_windows += 1 }
  }

  expect with_windows > 50
}

test "whatever the holidays of the years that a calendar lacks, its windows still suit" (
  seed: u64,
) {
  var rng = random.new(seed)
  (short, change) = (draw_bank(edit rng), draw_change(edit rng))
  year = 2027 + rng.below(2)
  new_year = Date { year, month: 1, day: 1 }.day_number()
  var long = copy short
  for _, edit calendar in long.calendars {
    calendar.first_year = 2026
    calendar.last_year = 2028
    for day in new_year - 8..new_year + 8 {
      date = Date.from_day_number(day)
      if date.year != 2027 and rng.below(2) == 0 { calendar.holidays.push(date) }
    }
  }

  (from, until) = ((new_year - 8) * 1440, (new_year + 8) * 1440)
  suitable = planner.next_windows(Policy(long), change, from, until, 1000).windows
  for window in planner.next_windows(Policy(short), change, from, until, 1000).windows {
    expect suitable.any(each => each.opens <= window.opens and window.closes <= each.closes)
  }
}
