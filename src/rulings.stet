// What a policy says about one minute. These follow README.md's words and are never run. The claims
// on `Policy.timetable` and on the library's calls are written with them.
part of policies

import ./changes { Change }
import ./objections { Objection }
import ./schedules { hold_at }
import ./timetables { Cause }

// This is `has`, for a text that may not be a Name.
pub spec fn lists(names: [Name], text: Text) -> Bool {
  any name in names { name == text }
}

internal spec fn Policy.has_systems(self, names: [Text]) -> Bool {
  every name in names { @draft.systems.has(name) }
}

internal spec fn Policy.is_retired(self, system: Text) -> Bool {
  @draft.systems.get(system) is some(entry) and entry.retired
}

internal spec fn Policy.can_change(self, names: [Text]) -> Bool {
  @has_systems(names) and every name in names { not @is_retired(name) }
}

// The system is the first of `names` that can't be changed.
spec fn Policy.refuses_first(self, names: [Text], system: Text) -> Bool {
  any at, name in names {
    name == system and @can_change(names[..at]) and not @can_change([name])
  }
}

internal spec fn Policy.refuses_as_unknown(self, names: [Text], system: Text) -> Bool {
  @refuses_first(names, system) and not @draft.systems.has(system)
}

internal spec fn Policy.refuses_as_retired(self, names: [Text], system: Text) -> Bool {
  @refuses_first(names, system) and @is_retired(system)
}

internal spec fn Policy.depends(self, system: Text, on: Text) -> Bool {
  any name, entry in @draft.systems { name == system and lists(entry.depends_on, on) }
}

internal spec fn Policy.is_frozen(self, freeze: Freeze, minute: Int) -> Bool {
  @regions.get(freeze.when.calendar) is some(region)
    and hold_at([freeze.when], @regions, region.zone, :longest, minute)
}

// The minute is in those of the system's windows that are in this calendar's zone.
internal spec fn Policy.is_open_by(self, system: System, calendar: Text, minute: Int) -> Bool {
  windows = system.windows_in(@draft.calendars, @draft.calendars.get(calendar)?.zone)
  @regions.get(calendar) is some(region)
    and hold_at(windows, @regions, region.zone, :as_shown, minute)
}

spec fn System.windows_in(self, calendars: Map<Name, Calendar>, zone: Text?) -> [Schedule] {
  @windows.filter(window => calendars.get(window.calendar)?.zone == zone)
}

// Another year's freeze would take its longest reading, so what's known takes the shortest.
internal spec fn Policy.knows_freeze(self, freeze: Freeze, minute: Int) -> Bool {
  @regions.get(freeze.when.calendar) is some(region)
    and freeze.when.is_known_at(region, :shortest, minute)
}

internal spec fn Policy.knows_window(self, window: Schedule, minute: Int) -> Bool {
  @regions.get(window.calendar) is some(region) and window.is_known_at(region, :as_shown, minute)
}

// A cause keeps changes off a system for a minute, unless an exception lifts it.
pub data Ban { cause: Cause, system: Text, minute: Int }

internal spec fn Policy.freeze_imposes(self, name: Text, freeze: Freeze, ban: Ban) -> Bool {
  lists(freeze.systems, ban.system) and not @is_retired(ban.system) and match ban.cause {
    :freeze(named) => named == name and @is_frozen(freeze, ban.minute)
    :outside_windows => false
    :beyond_calendar(calendar) =>
      calendar == freeze.when.calendar and not @knows_freeze(freeze, ban.minute)
  }
}

internal spec fn Policy.windows_impose(self, name: Text, system: System, ban: Ban) -> Bool {
  name == ban.system and not system.retired and match ban.cause {
    :freeze(_) => false
    :outside_windows => every window in system.windows {
      @knows_window(window, ban.minute) and not @is_open_by(system, window.calendar, ban.minute)
    }
    :beyond_calendar(calendar) => any window in system.windows {
      window.calendar == calendar and not @knows_window(window, ban.minute)
    }
  }
}

internal spec fn Policy.imposes(self, ban: Ban) -> Bool {
  (any name, freeze in @draft.freezes { @freeze_imposes(name, freeze, ban) })
    or any name, system in @draft.systems { @windows_impose(name, system, ban) }
}

// It's for every change, or for one with exactly this name.
pub spec fn Exception.is_for(self, change_name: Text?) -> Bool {
  @change is not some(only) or change_name is some(given) and given == only
}

internal spec fn Policy.lifts(self, freeze: Text, minute: Int, change_name: Text?) -> Bool {
  any _, exception in @draft.exceptions {
    exception.freeze == freeze
      and exception.is_for(change_name)
      and exception.from.minute <= minute < exception.until.minute
  }
}

internal spec fn Policy.enforces(self, ban: Ban, change_name: Text?) -> Bool {
  @imposes(ban) and not (ban.cause is :freeze(name) and @lifts(name, ban.minute, change_name))
}

// The chain leads from a changed system to `system`, and each in it depends on the one before.
internal spec fn Policy.leads_to(self, changed: [Text], chain: [Text], system: Text) -> Bool {
  chain.size > 0
    and changed.has(chain[0])
    and chain[chain.size - 1] == system
    and every i in 1..chain.size { @depends(chain[i], chain[i - 1]) }
}

// Unlike a list in the code, this can be of any length.
pub spec data Chain { systems: List<Text> }

// The chain may pass through a retired system, or end at one. That one is reached but isn't
// affected, since nothing is imposed on it.
internal spec fn Policy.reaches(self, changed: [Text], system: Text) -> Bool {
  any chain: Chain { @leads_to(changed, chain.systems, system) }
}

internal spec fn Policy.is_clear(self, changed: [Text], minute: Int, change_name: Text?) -> Bool {
  not any ban: Ban {
    ban.minute == minute and @reaches(changed, ban.system) and @enforces(ban, change_name)
  }
}

// Every minute is clear, from the start until a rollback that's begun at the last moment is over.
internal spec fn Policy.suits(self, change: Change, start: Int, change_name: Text?) -> Bool {
  every minute in start..start + change.rollout + change.observation + change.rollback {
    @is_clear(change.systems, minute, change_name)
  }
}

// The objection has a real chain, and some minutes. They're all from `start` up to `end`, and in
// each its cause is enforced on the system at the end of the chain.
internal spec fn Policy.bears_out(
  self,
  objection: Objection,
  changed: [Text],
  start: Int,
  end: Int,
  change_name: Text?,
) -> Bool {
  objection.chain.last() is some(system)
    and @leads_to(changed, objection.chain, system)
    and objection.minutes.size > 0
    and are_apart(objection.minutes)
    and every minute: Int {
      if covers(objection.minutes, minute) {
        start <= minute < end
          and @enforces(Ban { cause: objection.cause, system, minute }, change_name)
      }
    }
}

// Nothing bars this minute but freezes that aren't firm.
internal spec fn Policy.could_clear(self, changed: [Text], minute: Int) -> Bool {
  not any ban: Ban {
    ban.minute == minute
      and @reaches(changed, ban.system)
      and @imposes(ban)
      and not (ban.cause is :freeze(name) and @draft.can_lift(name))
  }
}

// The minutes from `start` up to `end` are all in one opening of the period.
internal spec fn Policy.is_in_an_opening(
  self,
  changed: [Text],
  period: Span,
  start: Int,
  end: Int,
) -> Bool {
  period.start <= start < end <= period.end
    and every minute in start..end { @could_clear(changed, minute) }
}

// No opening is longer, and no earlier one is as long. It's none if there's no opening.
internal spec fn Policy.has_longest_opening(
  self,
  changed: [Text],
  period: Span,
  longest: Span?,
) -> Bool {
  (longest is not some(span) or @is_in_an_opening(changed, period, span.start, span.end))
    and every other: Span {
      if @is_in_an_opening(changed, period, other.start, other.end) {
        longest is some(span)
          and (span.end - span.start > other.end - other.start
            or span.end - span.start == other.end - other.start and span.start <= other.start)
      }
    }
}

// The freeze is on some affected system at this minute, and isn't lifted for this change.
internal spec fn Policy.is_in_the_way(
  self,
  freeze: Text,
  changed: [Text],
  minute: Int,
  change_name: Text?,
) -> Bool {
  any ban: Ban {
    ban.minute == minute
      and ban.cause == :freeze(freeze)
      and @reaches(changed, ban.system)
      and @enforces(ban, change_name)
  }
}

internal spec fn Policy.freezes_in_the_way(
  self,
  changed: [Text],
  minute: Int,
  change_name: Text?,
) -> Int {
  @draft.freezes.keys().count(name => @is_in_the_way(name, changed, minute, change_name))
}

// A minute counts once for each freeze in the way, however many systems that covers.
internal spec fn Policy.minutes_to_lift(
  self,
  change: Change,
  start: Int,
  change_name: Text?,
) -> Int {
  range_list(start, start + change.length())
    .sum(minute => @freezes_in_the_way(change.systems, minute, change_name))
}

// Of the starts that fit in an opening, none needs fewer minutes lifted, and no earlier one as few.
internal spec fn Policy.is_best_start(
  self,
  change: Change,
  period: Span,
  start: Int,
  change_name: Text?,
) -> Bool {
  fewest = @minutes_to_lift(change, start, change_name)
  @is_in_an_opening(change.systems, period, start, start + change.length()) and every other: Int {
    if @is_in_an_opening(change.systems, period, other, other + change.length()) {
      fewest < @minutes_to_lift(change, other, change_name)
        or fewest == @minutes_to_lift(change, other, change_name) and start <= other
    }
  }
}

// The exception applies, its freeze covers an affected system, and it lifts a frozen minute of
// `span`.
internal spec fn Policy.uses(
  self,
  exception: Exception,
  changed: [Text],
  span: Span,
  change_name: Text?,
) -> Bool {
  @concerns(exception, changed, change_name)
    and any minute in span.start..span.end { @lifts_frozen_minute(exception, minute) }
}

spec fn Policy.concerns(self, exception: Exception, changed: [Text], change_name: Text?) -> Bool {
  exception.is_for(change_name)
    and @draft.freezes.get(exception.freeze) is some(freeze)
    and any system in freeze.systems { @reaches(changed, system) and not @is_retired(system) }
}

spec fn Policy.lifts_frozen_minute(self, exception: Exception, minute: Int) -> Bool {
  exception.from.minute <= minute < exception.until.minute
    and @draft.freezes.get(exception.freeze) is some(freeze)
    and @is_frozen(freeze, minute)
}

// These are all the exceptions that are used in `span`, each with its freeze, and no others.
internal spec fn Policy.uses_just(
  self,
  named: [UsedException],
  changed: [Text],
  span: Span,
  change_name: Text?,
) -> Bool {
  (every used in named {
    @draft.exceptions.get(used.name) is some(exception)
      and used.freeze == exception.freeze
      and @uses(exception, changed, span, change_name)
  })
    and every name, exception in @draft.exceptions {
      if @uses(exception, changed, span, change_name) {
        any used in named { used.name == name }
      }
    }
}
