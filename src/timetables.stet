// Decides when a change may run. Calendars and time zones have been worked out by now, so this
// deals only in minutes, which are counted from the start of 1970 in UTC.
import ./changes { Change }
import ./costs { depth }
import ./dependencies { Reached, Dependency, reached_by }
import ./spans { Span, are_apart, covers }

// Why a system can't be disturbed at some time.
pub type Cause =
  | freeze(name: Text)
  | outside_windows
  | beyond_calendar(calendar: Text)  // A schedule can't be worked out without more holidays.

pub Cause is Shown {
  fn text(self) -> Text {
    match self {
      :freeze(name) => "freeze {name}"
      :outside_windows => "outside the allowed windows"
      :beyond_calendar(name) => "calendar {name} needs another year's holidays"
    }
  }
}

// Some minutes in which none of these systems may be disturbed.
pub data Bar { cause: Cause, systems: List<Text>, minutes: List<Span> }

// The minutes in which an exception lifts a freeze, for the change that's being planned.
pub data Lift { freeze: Text, minutes: Span }

// A policy, laid out over `period`. It says nothing of other times, so none is offered. No bar is
// on a `retired` system, but the dependencies still lead through it to those that depend on it.
pub data Timetable {
  period: Span,
  dependencies: List<Dependency>,
  bars: List<Bar>,
  lifts: List<Lift>,
  retired: Set<Text> = Set(),
}

// A change may start at any minute from `opens` to `latest_start`. If it starts at the latest, its
// rollback has to begin by `latest_rollback`, and is over by `closes`.
pub data Window { opens: Int, latest_start: Int, latest_rollback: Int, closes: Int }

pub fn Window.span(self) -> Span { Span { start: @opens, end: @closes } }

pub spec fn is_in_force(bar: Bar, lifts: [Lift], minute: Int) -> Bool {
  covers(bar.minutes, minute) and not any lift in lifts {
    bar.cause is :freeze(name) and name == lift.freeze and lift.minutes.has(minute)
  }
}

pub spec fn applies(bar: Bar, reached: Reached) -> Bool {
  any system in bar.systems { reached.has(system) }
}

pub spec fn Timetable.is_clear(self, reached: Reached, minute: Int) -> Bool {
  @period.has(minute) and every bar in @bars {
    not (applies(bar, reached) and is_in_force(bar, @lifts, minute))
  }
}

pub spec fn Timetable.is_frozen_by(self, bar: Bar, reached: Reached, minute: Int) -> Bool {
  bar.cause is :freeze(_) and applies(bar, reached) and is_in_force(bar, @lifts, minute)
}

// Every minute is clear, from the start until a rollback that's begun at the last moment is over.
pub spec fn Timetable.suits(self, reached: Reached, change: Change, start: Int) -> Bool {
  every minute in start..start + change.rollout + change.observation + change.rollback {
    @is_clear(reached, minute)
  }
}

pub spec fn offers(windows: [Window], start: Int) -> Bool {
  any window in windows { window.opens <= start <= window.latest_start }
}

// Each has room for the change and its last rollback. They're in order, and no two touch.
pub spec fn are_windows_for(windows: [Window], change: Change) -> Bool {
  (every window in windows {
    window.opens <= window.latest_start
      and window.latest_rollback == window.latest_start + change.rollout + change.observation
      and window.closes == window.latest_rollback + change.rollback
  })
    and every j in 0..windows.size {
      every i in 0..j { windows[i].closes < windows[j].opens }
    }
}

// Returns every window for the change, earliest first.
pub fn Timetable.windows(self, change: Change) -> List<Window> {
  spec reached = reached_by(@dependencies, change.systems)
  claim every start: Int { offers(result, start) == @suits(reached, change, start) }
  claim are_windows_for(result, change)

  clear = @clear_spans(reached_by(@dependencies, change.systems))
  prove every start: Int {
    @suits(reached, change, start)
      == any span in clear { span.start <= start and start + change.length() <= span.end }
  } by {
    spans.run_is_in_one_span(clear, start, start + change.length())
  }

  windows_in(clear, change)
}

fn windows_in(clear: [Span], change: Change) -> List<Window> {
  proved require are_apart(clear)
  claim every start: Int {
    offers(result, start)
      == any span in clear { span.start <= start and start + change.length() <= span.end }
  }

  claim are_windows_for(result, change)

  var windows = List<Window>()
  for span in clear {
    latest_start = span.end - change.length()
    if latest_start < span.start { continue }
    latest_rollback = span.end - change.rollback
    windows.push(Window { opens: span.start, latest_start, latest_rollback, closes: span.end })
  }

  windows
}

fn Timetable.clear_spans(self, reached: Reached) -> List<Span> {
  claim are_apart(result)
  claim every minute: Int { covers(result, minute) == @is_clear(reached, minute) }

  var barred = List<Span>()
  for at, bar in @bars {
    invariant every minute: Int {
      covers(barred, minute)
        == (@period.has(minute) and any i in 0..at {
          applies(@bars[i], reached) and is_in_force(@bars[i], @lifts, minute)
        })
    }

    if bar.applies_to(reached) { barred.append(bar.in_force(@lifts, @period)) }
  }

  spans.gaps(@period, barred)
}

// Returns the minutes of `period` that are barred, and that no exception lifts.
pub fn Bar.in_force(self, lifts: [Lift], period: Span) -> List<Span> {
  claim are_apart(result)
  claim every minute: Int {
    covers(result, minute) == (period.has(minute) and is_in_force(self, lifts, minute))
  }

  lifted =
    lifts.filter(lift => @cause is :freeze(name) and name == lift.freeze).map(lift => lift.minutes)
  spans.difference(period, @minutes, lifted)
}

// Returns the minutes in which each freeze is in the way. A minute is in one span for each of them.
pub fn Timetable.still_frozen(self, reached: Reached) -> List<Span> {
  claim every minute in @period.start..@period.end {
    depth(result, minute) == @bars.count(bar => @is_frozen_by(bar, reached, minute))
  }

  var found = List<Span>()
  for at, bar in @bars {
    invariant every minute in @period.start..@period.end {
      depth(found, minute) == @bars[..at].count(each => @is_frozen_by(each, reached, minute))
    }

    if bar.cause is :freeze(_) and bar.applies_to(reached) {
      minutes = bar.in_force(@lifts, @period)
      proof costs.apart_spans_add_one(found, minutes)
      found.append(minutes)
    }
  }

  found
}

// Names each calendar that keeps the change out of some minute of `span`, for lack of holidays.
pub fn Timetable.short_calendars(self, change: Change, span: Span) -> List<Text> {
  reached = reached_by(@dependencies, change.systems)
  var names = List<Text>()
  for bar in @bars {
    :beyond_calendar(name) = bar.cause else continue
    if bar.applies_to(reached) and not spans.merged(span, bar.minutes).is_empty() {
      names.push_unique(name)
    }
  }

  names
}

pub fn Bar.applies_to(self, reached: Reached) -> Bool {
  @systems.any(system => reached.has(system))
}

// `after` has all the bars of `before`, in any order, and any others as well. This covers bars for
// shut windows and missing holidays too, where `more_freezes_offer_nothing_new` in promises.stet is
// only about adding freezes.
pub proof fn more_bars_offer_nothing_new(
  before: Timetable,
  after: Timetable,
  change: Change,
  start: Int,
) {
  require after == Timetable { ..before, bars: after.bars }
  require every bar in before.bars { after.bars.has(bar) }
  claim if before.windows(change) returns earlier {
    if offers(after.windows(change), start) { offers(earlier, start) }
  }
}
