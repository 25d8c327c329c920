// The harms that must never happen, worded for whoever ships a change. These don't use the
// timetable's own definition of a clear minute, so a mistake in that would show here.
import ./changes { Change }
import ./dependencies { affected_by, is_chain }
import ./objections
import ./spans { Span, covers }
import ./timetables { Bar, Timetable, offers }

// Whenever a rollback begins, it ends inside the window that the change started in.
pub proof fn rollback_ends_inside(timetable: Timetable, change: Change, start: Int, begun: Int) {
  require start <= begun <= start + change.rollout + change.observation
  claim every window in timetable.windows(change) {
    if window.opens <= start <= window.latest_start { begun + change.rollback <= window.closes }
  }
}

// If any minute of a window is barred for a system at the end of any chain of dependencies, then
// the bar is a freeze, and an exception names both that freeze and that minute.
pub proof fn only_an_exception_gets_past(
  timetable: Timetable,
  change: Change,
  chain: [Text],
  bar: Bar,
  minute: Int,
) {
  require is_chain(timetable.dependencies, change.systems, chain)
  require timetable.bars.has(bar), bar.systems.has(chain[chain.size - 1])
  require covers(bar.minutes, minute)
  claim every window in timetable.windows(change) {
    if window.opens <= minute < window.closes {
      any exception in timetable.exceptions {
        bar.cause == :freeze(exception.freeze)
          and exception.minutes.start <= minute < exception.minutes.end
      }
    }
  }

  if timetable.windows(change) returns windows {
    if affected_by(timetable.dependencies, change.systems) returns affected {
      prove every window in windows {
        if window.opens <= minute < window.closes { timetable.is_clear(affected, minute) }
      } by {
        prove offers(windows, min(minute, window.latest_start))
      }
    }
  }
}

// `after` has all the bars of `before`, in any order, and any others as well.
pub proof fn more_bars_offer_nothing_new(
  before: Timetable,
  after: Timetable,
  change: Change,
  start: Int,
) {
  require after == Timetable { ..before, bars: after.bars }
  require every bar in before.bars { after.bars.has(bar) }
  claim if before.windows(change) returns earlier {
    if offers(after.windows(change), start) { offers(earlier, start) }
  }
}

// Asking about a time gives the same verdict as searching for it.
pub proof fn rejected_unless_offered(timetable: Timetable, change: Change, start: Int, end: Int) {
  require end == start + change.rollout + change.observation + change.rollback
  require timetable.period.start <= start and end <= timetable.period.end
  claim if timetable.windows(change) returns windows {
    if objections.find(timetable, change.systems, Span { start, end }) returns found {
      found.is_empty() == offers(windows, start)
    }
  }
}
