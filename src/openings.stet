// Finds the times that exceptions could clear for a change.
part of policies

// Returns the stretches of the timetable's period that exceptions could clear.
internal fn Policy.openings(self, timetable: Timetable, affected: Affected) -> List<Span> {
  var barred = List<Span>()
  for bar in timetable.bars {
    if bar.applies_to(affected) and not @could_lift(bar.cause) { barred.extend(bar.minutes) }
  }

  spans.gaps(timetable.period, barred)
}

fn Policy.could_lift(self, cause: Cause) -> Bool {
  cause is :freeze(name) and not @draft.freezes[name].firm
}
