// Finds the times that exceptions could clear for a change.
part of policies

import ./timetables { applies }

spec fn Policy.shuts(self, bar: Bar, reached: Reached, minute: Int) -> Bool {
  applies(bar, reached)
    and covers(bar.minutes, minute)
    and not (bar.cause is :freeze(name) and @draft.can_lift(name))
}

// Returns the stretches of the timetable's period that exceptions could clear.
internal fn Policy.openings(self, timetable: Timetable, reached: Reached) -> List<Span> {
  claim are_apart(result)
  claim every minute: Int {
    covers(result, minute)
      == (timetable.period.has(minute)
        and not any bar in timetable.bars { @shuts(bar, reached, minute) })
  }

  var barred = List<Span>()
  for at, bar in timetable.bars {
    invariant every minute: Int {
      covers(barred, minute) == any i in 0..at { @shuts(timetable.bars[i], reached, minute) }
    }

    if bar.applies_to(reached) and not @is_liftable(bar.cause) { barred.extend(bar.minutes) }
  }

  spans.gaps(timetable.period, barred)
}

fn Policy.is_liftable(self, cause: Cause) -> Bool {
  cause is :freeze(name) and not @draft.freezes[name].firm
}

// These are the openings of the period, in order.
internal spec fn Policy.has_openings(
  self,
  changed: [Text],
  period: Span,
  openings: [Span],
) -> Bool {
  are_apart(openings) and every minute: Int {
    covers(openings, minute) == (period.has(minute) and @could_clear(changed, minute))
  }
}
