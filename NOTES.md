# Notes

## Open questions about the spec
None.

## Rules that must always hold
1. If I start at an offered time, and begin my rollback at the last moment, it finishes inside the
   window.
2. No offered minute is in a freeze, or outside the allowed windows, of any system that my change
   could disturb, however long the chain of dependencies, unless that system itself is retired.
3. An exception lifts only the freeze that it names, for the minutes that it names.
4. Adding a freeze never creates a new window.
5. Every time that suits is offered, and a time is rejected exactly when it isn't offered.
6. A rejection names each freeze in the way, with a real chain of dependencies that brought it in.
7. Nothing is offered on a guess: not where a schedule needs holidays that aren't known, and not
   from a policy with a misspelled name.
8. Every freeze of an accepted policy falls on some day, and no calendar of it has holidays for only
   some of its years.
9. No minute is offered while the clocks show a time outside all of an affected system's windows.
10. A clock change never opens a gap between a system's windows that touch in one zone.
11. If I'm granted just the minutes that `ask` lists, its start is allowed, and no start in the
    period could be allowed with fewer.
12. An exception for one change does nothing for any other, and nothing lifts a firm freeze.
13. An offered or allowed time is still allowed if every exception that its answer didn't name is
    withdrawn.
14. A retired system's own windows and freezes never hold up a change.
15. Retiring a system never takes away a start that was allowed for a change to other systems.
16. A policy with a `null`, or with a calendar's zone that is neither UTC nor a place, is never
    accepted.
17. The library and the command give the same reason for refusing a system.
18. A freeze or window on listed dates that counts no business days gives the same answers however
    many years its calendar has.

## Other rules
- A change could disturb the changed systems and all that depend on them, directly or not, and not
  what they depend on. If it can also harm a system that it calls, list the dependency both ways.
- A chain goes around retired systems if it can, even if that's longer. Of the systems that a freeze
  covers, one that's reached only through a retired system is named only if there's no other.
- If a change names several systems that are retired or unknown, the first of them is reported.
- A retired system still needs its `windows`, which may be empty. An exception to a firm freeze is
  refused even if that covers only retired systems.
- An exception lifts its freeze on every system that the freeze covers. If its `change` is left out,
  it does so for every change.
- A change's name has to match exactly, in case and spaces too. `--change` takes any text, even a
  blank one, which no exception can have.
- An exception is named even if others lift the same minutes. For a window it's named if it lifts
  any frozen minute of it, so a start in that window may use fewer.
- `ask` counts a minute once for each freeze in the way, and takes the earliest of equal starts. It
  never asks for a firm freeze, for time outside a window, or for time that needs missing holidays,
  even if only a freeze that could be lifted needs them.
- If nothing needs lifting, `ask` prints just what `check` does, so it names no short calendar.
- "No new window" means no new start. A freeze may still cut a window in two, or move a later one
  into the first five.
- Unless it lists its dates, a June freeze from `T-10` also shuts the last ten business days of its
  calendar, until the next year is added.
- The rollout, the observation and the rollback run back to back, and all of their minutes have to
  be clear, since a rollback may begin at any of them.
- Times and lengths are whole minutes, and others are refused. A rollout takes at least a minute.
  The observation and the rollback may be 0, but have to be given.
- A window is cut short at the ends of the searched period, so a change has to fit inside that too.
- Windows that touch or overlap count as one, and so do exceptions to the same freeze. A system's
  windows are joined by the local clock wherever their calendars give the same `zone`. Those in
  different zones are joined in UTC, once their ends have been converted.
- Two names for a zone aren't the same `zone`, so windows in `US/Eastern` and in `America/New_York`
  are joined in UTC. If they meet in the hour that's shown twice, an hour is refused between them.
- If business days run off the calendar from one listed date, in either direction, the schedule asks
  for holidays at all times before and after the calendar's years. Nothing is counted from a date
  that a window lists outside its `months`, and `T+0` counts nothing.
- If a missing year could reach as far as a time that the clocks skip, a window needs that year's
  holidays as far as the jump, and a freeze as far as its longest reading.
- A system with an empty list of windows can never be disturbed, unless it's retired.
- An exception never widens an allowed window, and never stands in for missing holidays.
- Dependencies may form cycles. If a freeze covers several affected systems, the nearest is named.
- A month that has no Nth business day has no span for `business_day_of_month: N`.
- A policy is refused whole for an unknown field, a repeated or unprintable name, a name that refers
  to nothing, a date outside its calendar's years, an empty list of days, months or frozen systems,
  or an `until` that isn't after its `from` wherever the holidays fall.
- It's refused too if a freeze lists a date that isn't in its `months`, and the first such date as
  listed is named. Otherwise it's refused if a freeze chooses no day in all of its calendar's years.
  A window that never applies is accepted.
- An exception to a firm freeze is refused whichever change it's for, and even if none of its
  minutes is frozen.
- A policy is also refused if any calendar, used or not, lists holidays but has a year with none,
  and the earliest such year is named. Of several mistakes, any one may be reported.
- Time zones come from the copy of IANA's database that's built in, so the program has to be built
  again when a region changes its clocks.
