// Reads and checks a policy, which is what the tools group supplies: calendars, systems, freezes
// and exceptions, each under its name. What's done with one afterward is in the module's parts.
part rulings          // What a policy means, in the terms that the claims use.
part layout           // Lays it out as a timetable.
part openings         // Finds the times that exceptions could clear.
part used_exceptions  // Finds the exceptions that a time uses.
part lemmas/policies, lemmas/openings

import json { Json }
import time
import tzdata
import ./calendars { BusinessDays, Calendar }
import ./clocks { Instant }
import ./schedules { Region, Regions, Schedule }

// Names are printed in reports, where a line break could pass for another line of the report.
pub type Name = Text
  where not it.is_blank() and not it.chars.any(c => c.is_unsafe_to_print()),
    "must be printable, and not blank"

pub type Names = List<Name> where it.size > 0, "can't be empty"

// A system may be disturbed in any of its windows, and so never if it has none. A retired one has
// been switched off, so it can't be changed, and its own windows and freezes don't count.
pub data System { depends_on: List<Name> = [], windows: List<Schedule>, retired: Bool = false }

// A firm freeze can have no exceptions.
pub data Freeze { systems: Names, when: Schedule, firm: Bool = false }

// If it names a change, it applies to that one alone.
pub data Exception { freeze: Name, change: Name? = none, from: Instant, until: Instant }
  where from.minute < until.minute, "`until` must be after `from`"

Exception is Json { null_is_none = false }

// A policy as it's written, before its names are checked.
pub data Draft {
  calendars: Map<Name, Calendar>,
  systems: Map<Name, System>,
  freezes: Map<Name, Freeze>,
  exceptions: Map<Name, Exception> = Map(),
}

Draft is Json

// `path` says where the mistake is, as in freezes.month-end.systems.
pub data InvalidPolicy { path: Text, reason: Text }

pub InvalidPolicy is Shown {
  fn text(self) -> Text {
    if @path.is_empty() { @reason } else { "{@path}: {@reason}" }
  }
}

pub spec fn Draft.has_calendar_for(self, schedule: Schedule) -> Bool {
  @calendars.get(schedule.calendar) is some(calendar) and schedule.fits(calendar)
}

pub spec fn Draft.has_all_for_system(self, system: System) -> Bool {
  (every name in system.depends_on { @systems.has(name) })
    and every window in system.windows { @has_calendar_for(window) }
}

pub spec fn Draft.has_all_for_freeze(self, freeze: Freeze) -> Bool {
  (every name in freeze.systems { @systems.has(name) }) and @has_calendar_for(freeze.when)
}

pub spec fn Draft.can_lift(self, name: Text) -> Bool {
  @freezes.get(name) is some(freeze) and not freeze.firm
}

// Every name refers to something, every zone is UTC or a place, every date is in its calendar's
// years, no calendar has holidays for only some of them, and no exception is to a firm freeze.
pub spec fn Draft.is_sound(self) -> Bool {
  (every _, calendar in @calendars {
    calendar.is_in_utc_or_a_place() and calendar.leaves_no_year_out()
  })
    and (every _, system in @systems { @has_all_for_system(system) })
    and (every _, freeze in @freezes { @has_all_for_freeze(freeze) })
    and every _, exception in @exceptions { @can_lift(exception.freeze) }
}

spec fn Draft.leaves_no_freeze_out(self, regions: Regions) -> Bool {
  every _, freeze in @freezes {
    regions.get(freeze.when.calendar) is some(region) and freeze.when.takes_effect(region.days)
  }
}

// A policy that's sound, and in which every freeze falls on some day.
pub type Policy { internal readonly draft: Draft, internal readonly regions: Regions }
  claim @draft.is_sound()
  claim identical(@regions, regions_of(@draft.calendars))
  claim every name, calendar in @draft.calendars {
    @regions.get(name) is some(region) and region.follows(calendar)
  }
  claim @draft.leaves_no_freeze_out(@regions)

// Reads JSON. An unknown field, a repeated name or a null is refused, since any of them could hide
// a freeze. A record with an optional field has to refuse its null itself, by `null_is_none`.
pub fn Policy.parse(source: [u8]) -> Policy fails InvalidPolicy {
  draft = json.decode_strict<Draft>(source) catch e {
    fail InvalidPolicy { path: e.path, reason: "{e.reason}" }
  }

  Policy(draft)
}

internal fn Policy.new(take draft: Draft) -> Policy fails InvalidPolicy {
  claim succeeds
    == ((old draft).is_sound()
      and (every _, calendar in (old draft).calendars { tzdata.load(calendar.zone) is not none })
      and regions_of((old draft).calendars) returns loaded
      and (old draft).leaves_no_freeze_out(loaded))
  claim if succeeds { identical(result.draft, old draft) }

  regions = regions_of(draft.calendars)
  draft.check()
  for name, freeze in draft.freezes {
    check_takes_effect("freezes.{name}.when", freeze.when, regions[freeze.when.calendar].days)
  }

  Policy { draft, regions }
}

fn regions_of(calendars: Map<Name, Calendar>) -> Regions {
  claim succeeds == every _, calendar in calendars { tzdata.load(calendar.zone) is not none }
  claim if succeeds {
    every name, calendar in calendars {
      result.get(name) is some(region) and region.follows(calendar)
    }
  }

  var regions: Regions = Map()
  for name, calendar in calendars {
    invariant every done, each in calendars {
      _rest.has(done) or regions.get(done) is some(region) and region.follows(each)
    }

    zone = tzdata.load(calendar.zone) else fail missing("calendars.{name}", "zone", calendar.zone)
    regions[name] = Region { zone, days: BusinessDays(calendar) }
  }

  regions
}

fn Draft.check(self) {
  claim succeeds == @is_sound()

  for name, calendar in @calendars {
    if not calendar.is_in_utc_or_a_place() {
      reason = "zone {json.quote(calendar.zone)} doesn't name a place"
      fail InvalidPolicy { path: "calendars.{name}", reason }
    }

    if calendar.first_year_left_out() is some(year) {
      fail InvalidPolicy { path: "calendars.{name}.holidays", reason: "there are none for {year}" }
    }
  }

  for name, system in @systems { @check_system(name, system) }
  for name, freeze in @freezes { @check_freeze(name, freeze) }
  for name, exception in @exceptions { @check_exception("exceptions.{name}", exception) }
}

fn Draft.check_system(self, name: Str, system: System) {
  claim succeeds == @has_all_for_system(system)

  @check_system_names("systems.{name}.depends_on", system.depends_on)
  for at, window in system.windows { @check_schedule("systems.{name}.windows[{at}]", window) }
}

fn Draft.check_freeze(self, name: Str, freeze: Freeze) {
  claim succeeds == @has_all_for_freeze(freeze)

  @check_system_names("freezes.{name}.systems", freeze.systems)
  @check_schedule("freezes.{name}.when", freeze.when)
}

fn Draft.check_exception(self, path: Str, exception: Exception) {
  claim succeeds == @can_lift(exception.freeze)

  freeze = @freezes.get(exception.freeze) else fail missing(path, "freeze", exception.freeze)
  if freeze.firm {
    fail InvalidPolicy { path, reason: "freeze {exception.freeze} is firm" }
  }
}

fn Draft.check_system_names(self, path: Str, names: [Name]) {
  claim succeeds == every name in names { @systems.has(name) }

  for name in names {
    if not @systems.has(name) { fail missing(path, "system", name) }
  }
}

fn Draft.check_schedule(self, path: Str, schedule: Schedule) {
  claim succeeds == @has_calendar_for(schedule)

  calendar =
    @calendars.get(schedule.calendar) else fail missing(path, "calendar", schedule.calendar)
  :dates(dates) = schedule.on else return
  for date in dates {
    if not calendar.first_year <= date.year <= calendar.last_year {
      fail InvalidPolicy { path, reason: "{date} is outside the years of its calendar" }
    }
  }
}

fn check_takes_effect(path: Str, when: Schedule, days: BusinessDays) {
  proved require any calendar: Calendar { days.follow(calendar) and when.fits(calendar) }
  claim succeeds == when.takes_effect(days)

  if when.first_date_outside_months() is some(date) {
    fail InvalidPolicy { path, reason: "{date} is outside its months" }
  }

  // Any dates are now known to be chosen, so there's no need to search the years for them.
  prove if when.on is :dates(dates) { when.chooses(time.epoch_day(dates[0]), days) }
  if when.on is not :dates(_) and not when.falls_on_some_day(days) {
    fail InvalidPolicy { path, reason: "it falls on no day in the years of its calendar" }
  }
}

fn missing(path: Str, kind: Str, name: Str) -> InvalidPolicy {
  InvalidPolicy { path, reason: "there is no {kind} named {json.quote(name)}" }
}
