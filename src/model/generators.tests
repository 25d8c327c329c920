// Draws small banks and changes. They come from a seed, and not from their types, so that most have
// both windows and freezes in the way of each other.
import random
import time { Date }
import ../calendars { Calendar, Weekday }
import ../changes { Change }
import ../clocks { Instant }
import ../edges { Edge }
import ../policies { Draft, Exception, Freeze, Name, System }
import ../schedules { Days, Schedule }
import ../spans { Span }
import ./model { can_be_a_freeze }
import ./places { Place, first_day, first_minute, place_of, searched_minutes, second_calendar }

const system_names: List<Name> = ["a", "b", "c", "d"]

pub fn draw_schedule(edit rng: random.Rng, bank: Draft, reach: Int) -> Schedule {
  on: Days = match rng.below(7) {
    0 => :every_day
    1 => :business_days
    2 => :non_business_days
    3 => :business_day_of_month(1 + rng.below(3))
    4 => :business_day_of_month(-1 - rng.below(3))
    5 => :weekdays([Weekday.all[rng.below(7)], Weekday.all[rng.below(7)]])
    else => :dates([draw_date(edit rng), draw_date(edit rng)])
  }

  calendar = bank.calendars.keys()[rng.below(bank.calendars.size)]
  months: schedules.Months? = if rng.below(5) == 0 { [3 + rng.below(2)] } else { none }
  loop {
    (from, until) = (draw_edge(edit rng, calendar, reach), draw_edge(edit rng, calendar, reach))
    if from.is_always_before(until) { return Schedule { calendar, on, months, from, until } }
  }
}

fn draw_edge(edit rng: random.Rng, calendar: Str, reach: Int) -> Edge {
  place = place_of(calendar)
  unit = edges.Unit.all[rng.below(2)]

  // Half are in or next to the time of day that the place's clocks skip or repeat.
  doubt_begins = place.change_minute() + min(place.before, place.after)
  minute = if rng.below(2) == 0 {
    (doubt_begins + [-1, 0, 1, 29, 30, 59, 60, rng.below(60)][rng.below(8)]) % 1440
  } else {
    draw_minute(edit rng, 24)
  }

  Edge { unit, count: rng.below(2 * reach + 1) - reach, minute }
}

// Returns a minute from 0 up to so many hours. Most are on the hour or next to it, so that edges
// often meet exactly, or miss by one minute.
pub fn draw_minute(edit rng: random.Rng, hours: Int) -> Int {
  on_the_hour = rng.below(hours + 1) * 60
  match rng.below(6) {
    0 => max(on_the_hour - 1, 0)
    1 => min(on_the_hour + 1, hours * 60)
    2 => rng.below(hours * 60 + 1)
    else => on_the_hour
  }
}

fn draw_date(edit rng: random.Rng) -> Date { Date.from_day_number(first_day - 2 + rng.below(16)) }

pub fn draw_system(edit rng: random.Rng) -> Name { system_names[rng.below(4)] }

// One of these names begins with the other.
pub fn draw_change_name(edit rng: random.Rng) -> Name? {
  match rng.below(4) {
    0 => "CHG-7"
    1 => "CHG-70"
    else => none
  }
}

pub fn draw_freeze(edit rng: random.Rng, bank: Draft) -> Freeze {
  systems: List<Name> = [draw_system(edit rng), draw_system(edit rng)]
  loop {
    when = draw_schedule(edit rng, bank, rng.below(3))
    if can_be_a_freeze(when, bank.calendars[when.calendar]) {
      return Freeze { systems, when, firm: rng.below(5) == 0 }
    }
  }
}

// Some windows are followed by another, which opens as they close, on any of the place's calendars.
fn draw_windows(edit rng: random.Rng, bank: Draft) -> List<Schedule> {
  window = draw_schedule(edit rng, bank, rng.below(3))
  until = draw_edge(edit rng, window.calendar, 1)
  if not window.until.is_always_before(until) { return [window] }
  nearby = bank.calendars.keys().filter(name => place_of(name) == place_of(window.calendar))
  [
    window,
    Schedule { ..window, calendar: nearby[rng.below(nearby.size)], from: window.until, until },
  ]
}

pub fn draw_calendar(edit rng: random.Rng, place: Place) -> Calendar {
  holidays = List.filled_by(rng.below(4), _ => draw_date(edit rng))
  Calendar { zone: place.zone, first_year: 2027, last_year: 2027, weekend: place.weekend, holidays }
}

pub fn draw_bank(edit rng: random.Rng) -> Draft {
  var bank = Draft { calendars: Map(), systems: Map(), freezes: Map() }
  for _ in 0..3 {
    place = Place.all[rng.below(Place.all.size)]
    bank.calendars[place.name] = draw_calendar(edit rng, place)
    if rng.below(2) == 0 {
      bank.calendars[second_calendar(place)] = draw_calendar(edit rng, place)
    }
  }

  for name in system_names {
    depends_on: List<Name> = List.filled_by(rng.below(3), _ => draw_system(edit rng))
    var windows = List<Schedule>()
    for _ in 0..2 + rng.below(4) { windows.append(draw_windows(edit rng, bank)) }
    bank.systems[name] = System { depends_on, windows }
  }

  for number in 0..rng.below(4) {
    bank.freezes["f{number}"] = draw_freeze(edit rng, bank)
    if bank.freezes["f{number}"].firm { continue }
    for copy_number in 0..rng.below(3) {
      start = first_minute + draw_minute(edit rng, 12 * 24)
      end = start + max(draw_minute(edit rng, 60), 1)
      (from, until) = (Instant { minute: start }, Instant { minute: end })
      change = draw_change_name(edit rng)
      bank.exceptions["e{number}.{copy_number}"] = Exception {
        freeze: "f{number}",
        change,
        from,
        until,
      }
    }
  }

  bank
}

pub fn draw_change(edit rng: random.Rng) -> Change {
  Change {
    systems: List.filled_by(1 + rng.below(2), _ => draw_system(edit rng)),
    rollout: max(draw_minute(edit rng, 2), 1),
    observation: draw_minute(edit rng, 2),
    rollback: draw_minute(edit rng, 2),
  }
}

// Half of the time, this retires some of the systems that the change doesn't name.
pub fn retire_some(edit rng: random.Rng, edit bank: Draft, change: Change) {
  if rng.below(2) == 0 { return }
  for name, edit system in bank.systems {
    if not change.systems.has(name) and rng.below(2) == 0 { system.retired = true }
  }
}

pub fn draw_bank_and_change(edit rng: random.Rng) -> (Draft, Change) {
  var bank = draw_bank(edit rng)
  change = draw_change(edit rng)
  retire_some(edit rng, edit bank, change)
  (bank, change)
}

// Returns a window on one day of the search, between two minutes of local time.
pub fn window_between(calendar: Str, start: Int, end: Int) -> Schedule {
  Schedule {
    calendar,
    on: :dates([Date.from_day_number(first_day)]),
    from: Edge { unit: :days, count: start / 1440 - first_day, minute: start % 1440 },
    until: Edge { unit: :days, count: end / 1440 - first_day, minute: end % 1440 },
  }
}

// `from` and `until` are counted from the first searched minute.
pub data AskInput { bank: Draft, change: Change, from: Int, until: Int, change_name: Name? }

// With more freezes and a near deadline, there's often no window.
pub fn draw_ask_input(edit rng: random.Rng) -> AskInput {
  var bank = draw_bank(edit rng)
  for number in 0..rng.below(6) { bank.freezes["more{number}"] = draw_freeze(edit rng, bank) }
  from = draw_minute(edit rng, 10 * 24)

  // These are short and close together, so that the best start often meets several.
  calendar = bank.calendars.keys()[0]
  for number in 0..rng.below(30) {
    start = first_minute + place_of(calendar).before + from + draw_minute(edit rng, 12) - 180
    when = window_between(calendar, start, start + 1 + draw_minute(edit rng, 4))
    bank.freezes["near{number}"] = Freeze { systems: [draw_system(edit rng)], when }
  }

  change = draw_change(edit rng)
  retire_some(edit rng, edit bank, change)
  AskInput {
    bank,
    change,
    from,
    until: from + draw_minute(edit rng, [12, 48][rng.below(2)]),
    change_name: draw_change_name(edit rng),
  }
}

// Returns a day within a few of the start or the end of 2027.
pub fn draw_outer_date(edit rng: random.Rng) -> Date {
  if rng.below(2) == 0 {
    Date { year: 2027, month: 1, day: 1 + rng.below(6) }
  } else {
    Date { year: 2027, month: 12, day: 31 - rng.below(6) }
  }
}

// Returns a schedule for a few dates at the ends of 2027, on one of the bank's calendars.
pub fn draw_one_off(edit rng: random.Rng, bank: Draft) -> Schedule {
  Schedule {
    ..draw_schedule(edit rng, bank, 1 + rng.below(4)),
    on: :dates(List.filled_by(1 + rng.below(3), _ => draw_outer_date(edit rng))),
    months: if rng.below(5) == 0 { [[1, 12][rng.below(2)]] } else { none },
  }
}

// Returns the twelve days around the start or the end of 2027.
pub fn draw_new_year(edit rng: random.Rng) -> Span {
  midnight = Date { year: 2027 + rng.below(2), month: 1, day: 1 }.day_number() * 1440
  Span { start: midnight - searched_minutes / 2, end: midnight + searched_minutes / 2 }
}
