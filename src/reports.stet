// Words the library's answers for people.
import change_windows { Change, Objection, Search, Span, UsedException }
import zone { Zone }
import ./clocks

// Each time is shown with its offset, so that it can be passed back to the command. An old offset
// that has seconds can't be written, so that time is shown in UTC.
fn shown(minute: Int, local: Zone) -> Text {
  moment = clocks.moment_of(minute)
  offset = local.offset_at(moment).seconds
  if offset == 0 or offset % 60 != 0 { return zone.format("%a %FT%RZ", moment) }
  local.format("%a %FT%R%:z", moment)
}

fn shown_span(span: Span, local: Zone) -> Text {
  "{shown(span.start, local)} to {shown(span.end, local)}"
}

// `used` has the exceptions of each window.
pub fn search(found: Search, used: [List<UsedException>], period: Span, local: Zone) -> Text {
  var report = ""
  for at, window in found.windows {
    report.add("Window {shown_span(window.span(), local)}\n")
    report.add("  start by {shown(window.latest_start, local)}, ")
    report.add("roll back by {shown(window.latest_rollback, local)}\n")
    report.add(exception_lines(used[at]))
  }

  if found.windows.is_empty() { report.add("No window from {shown_span(period, local)}\n") }
  report + left_out(found.short_calendars)
}

pub fn left_out(short_calendars: [Text]) -> Text {
  short_calendars
    .map(
      name => "Some times were left out, because calendar {name} needs another year's holidays\n"
    )
    .join("")
}

fn exception_lines(used: [UsedException]) -> Text {
  used.map(exception => "  exception {exception.name} lifts {exception.freeze}\n").join("")
}

pub fn allowed(used: [UsedException], change: Change, start: Int, local: Zone) -> Text {
  "Allowed: {timing(used, change, start, local)}"
}

pub fn rejected(objections: [Objection], change: Change, start: Int, local: Zone) -> Text {
  needed = shown_span(change.span_from(start), local)
  "Rejected: {needed}\n{reasons(objections, change, start, local)}"
}

pub fn ask_for(
  freezes: [Objection],
  used: [UsedException],
  change: Change,
  start: Int,
  local: Zone,
) -> Text {
  "Ask for: {timing(used, change, start, local)}{reasons(freezes, change, start, local)}"
}

pub fn no_help(longest_opening: Span?, period: Span, local: Zone) -> Text {
  var report = "No exception can help from {shown_span(period, local)}\n"
  if longest_opening is some(opening) {
    report.add("  longest opening: {shown_span(opening, local)}\n")
  }

  report
}

fn timing(used: [UsedException], change: Change, start: Int, local: Zone) -> Text {
  needed = change.span_from(start)
  last_moment = shown(needed.end - change.rollback, local)
  "{shown_span(needed, local)}\n  roll back by {last_moment}\n{exception_lines(used)}"
}

// Several schedules can lack the same calendar's holidays, and a Set says that once.
fn reasons(objections: [Objection], change: Change, start: Int, local: Zone) -> Text {
  Set.of(objections.map(objection => reason(objection, change, start, local))).keys().join("")
}

fn reason(objection: Objection, change: Change, start: Int, local: Zone) -> Text {
  var lines = "{headline(objection)}\n  chain: {objection.chain.join(" -> ")}\n"
  for span in objection.minutes {
    lines.add("  {shown_span(span, local)}, starting in the {phase(change, span.start - start)}\n")
  }

  lines
}

fn headline(objection: Objection) -> Text {
  system = objection.chain[objection.chain.size - 1]
  match objection.cause {
    :freeze(name) => "Freeze {name}, on {system}"
    :outside_windows => "Outside the allowed windows of {system}"
    :beyond_calendar(name) => "Calendar {name} needs another year's holidays, for {system}"
  }
}

fn phase(change: Change, elapsed: Int) -> Str {
  if elapsed < change.rollout { return "rollout" }
  if elapsed < change.rollout + change.observation { "observation" } else { "rollback" }
}
