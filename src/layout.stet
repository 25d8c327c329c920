// Lays a policy out as a timetable, which has only minutes, and no calendars or zones.
part of policies

import ./dependencies { Reached, Dependency, reached_by, depends }
import ./spans { Span, are_apart, covers }
import ./timetables { Bar, Lift, Timetable }

// The timetable has all of the policy's dependencies and bars, and its exceptions for this change,
// and no others.
internal spec fn Policy.is_laid_out_as(self, timetable: Timetable, change_name: Text?) -> Bool {
  @has_dependencies(timetable.dependencies)
    and @has_bars(timetable.bars, timetable.period)
    and repeats_no_freeze(timetable.bars)
    and @has_lifts(timetable.lifts, change_name)
}

spec fn Policy.has_dependencies(self, listed: [Dependency]) -> Bool {
  every system: Text {
    every on: Text { depends(listed, system, on) == @depends(system, on) }
  }
}

spec fn Policy.has_bars(self, bars: [Bar], period: Span) -> Bool {
  every ban: Ban {
    has_ban(bars, ban) == (period.has(ban.minute) and @imposes(ban))
  }
}

spec fn repeats_no_freeze(bars: [Bar]) -> Bool {
  every j in 0..bars.size {
    every i in 0..j {
      bars[j].cause is not :freeze(_) or bars[i].cause != bars[j].cause
    }
  }
}

spec fn has_ban(bars: [Bar], ban: Ban) -> Bool {
  any bar in bars {
    bar.cause == ban.cause and bar.systems.has(ban.system) and covers(bar.minutes, ban.minute)
  }
}

spec fn Policy.has_lifts(self, listed: [Lift], change_name: Text?) -> Bool {
  every freeze: Text {
    every minute: Int {
      @lifts(freeze, minute, change_name)
        == any lift in listed { lift.freeze == freeze and lift.minutes.has(minute) }
    }
  }
}

// Works out every window and freeze over `period`, with the exceptions that apply to the named
// change. Freezes come first, in the policy's order.
internal fn Policy.timetable(self, period: Span, change_name: Text?) -> Timetable {
  claim result.period == period and @is_laid_out_as(result, change_name)

  Timetable {
    period,
    dependencies: @all_dependencies(),
    bars: @all_bars(period),
    lifts: @lifts_for(change_name),
    retired: Set.of(@draft.systems.keys().filter(name => @draft.systems[name].retired)),
  }
}

// Returns the systems that a change to these reaches, retired or not.
internal fn Policy.reached(self, changed: [Text]) -> Reached {
  claim @reaches_just(changed, result)

  listed = @all_dependencies()
  proof same_systems_are_reached(self, listed, changed)
  reached_by(listed, changed)
}

fn Policy.all_dependencies(self) -> List<Dependency> {
  claim @has_dependencies(result)

  var found = List<Dependency>()
  for name, system in @draft.systems {
    invariant every each: Text {
      every on: Text {
        depends(found, each, on) == any done, entry in @draft.systems {
          not _rest.has(done) and done == each and lists(entry.depends_on, on)
        }
      }
    }

    found.append(system.depends_on.map(on => Dependency { system: name, on }))
  }

  found
}

fn Policy.lifts_for(self, change_name: Text?) -> List<Lift> {
  claim @has_lifts(result, change_name)

  @draft.exceptions.values()
    .filter(exception => exception.applies_to(change_name))
    .map(exception => Lift { freeze: exception.freeze, minutes: exception.span() })
}

fn Exception.applies_to(self, change_name: Text?) -> Bool {
  change = @change else return true
  change_name is some(given) and given == change
}

fn Exception.span(self) -> Span { Span { start: @from.minute, end: @until.minute } }

fn Policy.all_bars(self, period: Span) -> List<Bar> {
  claim @has_bars(result, period) and repeats_no_freeze(result)

  var bars = List<Bar>()
  for name, freeze in @draft.freezes {
    invariant every ban: Ban {
      has_ban(bars, ban)
        == (period.has(ban.minute) and any done, each in @draft.freezes {
          not _rest.has(done) and @freeze_imposes(done, each, ban)
        })
    }

    invariant repeats_no_freeze(bars)
    invariant every bar in bars { bar.cause is not :freeze(done) or not _rest.has(done) }

    bars.append(@freeze_bars(name, freeze, period))
  }

  spec of_freezes = bars
  for name, system in @draft.systems {
    invariant every ban: Ban {
      has_ban(bars, ban)
        == (has_ban(of_freezes, ban)
          or period.has(ban.minute) and any done, each in @draft.systems {
            not _rest.has(done) and @windows_impose(done, each, ban)
          })
    }

    invariant repeats_no_freeze(bars)

    if not system.retired { bars.append(@window_bars(name, system, period)) }
  }

  bars
}

fn Policy.freeze_bars(self, name: Text, freeze: Freeze, period: Span) -> List<Bar> {
  claim every ban: Ban {
    has_ban(result, ban) == (period.has(ban.minute) and @freeze_imposes(name, freeze, ban))
  }

  claim result.size == 2 and result[0].cause == :freeze(name) and result[1].cause is not :freeze(_)

  (calendar, systems) = (freeze.when.calendar, @live_systems(freeze))
  frozen = @frozen_spans(freeze, period)
  unknown = freeze.when.unknown(@regions[calendar], period, :shortest)
  [
    Bar { cause: :freeze(name), systems, minutes: frozen },
    Bar { cause: :beyond_calendar(calendar), systems, minutes: unknown },
  ]
}

fn Policy.frozen_spans(self, freeze: Freeze, period: Span) -> List<Span> {
  claim are_apart(result)
  claim every minute: Int {
    covers(result, minute) == (period.has(minute) and @is_frozen(freeze, minute))
  }

  schedules.lay_out([freeze.when], @regions, @regions[freeze.when.calendar].zone, period, :longest)
}

// Returns the systems that the freeze covers, less any that are retired.
fn Policy.live_systems(self, freeze: Freeze) -> List<Text> {
  claim every system: Text {
    result.has(system) == (lists(freeze.systems, system) and not @is_retired(system))
  }

  freeze.systems.filter(name => not @draft.systems[name].retired)
}

fn Policy.window_bars(self, name: Text, system: System, period: Span) -> List<Bar> {
  proved require @draft.has_all_for_system(system) and not system.retired
  claim every ban: Ban {
    has_ban(result, ban) == (period.has(ban.minute) and @windows_impose(name, system, ban))
  }

  claim every bar in result { bar.cause is not :freeze(_) }

  var bars = List<Bar>(), maybe_allowed = @open_spans(system, period)
  spec open = maybe_allowed
  for at, window in system.windows {
    invariant every ban: Ban {
      has_ban(bars, ban)
        == (period.has(ban.minute) and ban.system == name and any i in 0..at {
          ban.cause == :beyond_calendar(system.windows[i].calendar)
            and not @knows_window(system.windows[i], ban.minute)
        })
    }

    invariant every minute in period.start..period.end {
      covers(maybe_allowed, minute)
        == (covers(open, minute) or any i in 0..at { not @knows_window(system.windows[i], minute) })
    }

    unknown = window.unknown(@regions[window.calendar], period, :as_shown)
    maybe_allowed.extend(unknown)
    bars.push(Bar { cause: :beyond_calendar(window.calendar), systems: [name], minutes: unknown })
  }

  bars.push(Bar {
    cause: :outside_windows,
    systems: [name],
    minutes: spans.gaps(period, maybe_allowed),
  })

  bars
}

fn Policy.open_spans(self, system: System, period: Span) -> List<Span> {
  proved require @draft.has_all_for_system(system)
  claim every minute in period.start..period.end {
    covers(result, minute)
      == any window in system.windows { @is_open_by(system, window.calendar, minute) }
  }

  var open = List<Span>()
  calendars = @draft.calendars
  by_zone = system.windows.group_by(window => zone_of(calendars, window.calendar))
  for name, windows in by_zone {
    invariant every minute in period.start..period.end {
      covers(open, minute) == any window in system.windows {
        not _rest.has(zone_of(calendars, window.calendar))
          and @is_open_by(system, window.calendar, minute)
      }
    }

    prove identical(windows, system.windows_in(calendars, name))
    prove zone_of(calendars, windows[0].calendar) == name
    zone = @regions[windows[0].calendar].zone
    prove every window in system.windows {
      if zone_of(calendars, window.calendar) == name {
        @regions.get(window.calendar) is some(region) and identical(region.zone, zone)
      }
    } by {
      same_name_same_zone(self, window.calendar, windows[0].calendar)
    }

    open.append(schedules.lay_out(windows, @regions, zone, period, :as_shown))
  }

  open
}

fn zone_of(calendars: Map<Name, Calendar>, name: Text) -> Text? { calendars.get(name)?.zone }
