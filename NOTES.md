# Notes

## Open questions about the spec
None.

## Rules that must always hold
1. If I start at an offered time, and begin my rollback at the last moment, it finishes inside the
   window.
2. No offered minute is in a freeze, or outside the allowed windows, of any affected system, however
   long the chain of dependencies. Even where the clocks change, none is offered while they show a
   time outside all of such a system's windows.
3. An exception lifts only the freeze that it names, for the minutes that it names. One that's for a
   change does nothing for any other, and nothing lifts a firm freeze.
4. Adding a freeze never creates a new window.
5. Every time that suits is offered, and a time is rejected exactly when it isn't offered.
6. A rejection names each freeze in the way, with a real chain of dependencies that brought it in.
7. Nothing is offered on a guess. No time is offered where a schedule needs holidays that aren't
   known. No policy is accepted with a misspelled name, a `null`, a freeze that falls on no day, a
   calendar with holidays for only some of its years, or a calendar's zone that is neither UTC nor a
   place.
8. A clock change never opens a gap between a system's windows that touch in one zone.
9. If I'm granted just the minutes that `ask` lists, its start is allowed, and no start in the
   period could be allowed with fewer.
10. An offered or allowed time is still allowed if every exception that its answer didn't name is
    withdrawn.
11. A retired system's own windows and freezes never hold up a change.
12. Retiring a system never takes away a start that was allowed for a change to other systems.
13. The library and the command give the same reason for refusing a system.
14. A freeze or window on listed dates that counts no business days gives the same answers however
    many years its calendar has.

## Other rules
- A change doesn't affect what its systems depend on. If it can also harm a system that it calls,
  list the dependency both ways.
- Dependencies may form cycles.
- If a freeze covers several affected systems, the nearest is named. One that's reached only through
  a retired system is named only if there's no other.
- "No new window" means no new start. A freeze may still cut a window in two, or move a later one
  into the first five.
- Times and lengths are whole minutes, and others are refused. A rollout takes at least a minute.
  The observation and the rollback may be 0, but have to be given.
- A window is cut short at the ends of the searched period.
- An exception lifts its freeze on every system that the freeze covers, and exceptions to one freeze
  that touch or overlap count as one.
- An exception is named even if others lift the same minutes. A start in a window may use fewer
  exceptions than the window names.
- `--change` takes any text, even a blank one, which no exception can have.
- Two names for a zone aren't the same `zone`, so windows in `US/Eastern` and in `America/New_York`
  are joined in UTC. If they meet in the hour that's shown twice, an hour is refused between them.
- No business days are counted for `T+0`, or from a date that a window lists outside its `months`,
  so neither can run off the calendar.
- If a missing year could reach as far as a time that the clocks skip, a window needs that year's
  holidays as far as the jump, and a freeze as far as its longest reading.
- A policy is refused whole for an unknown field, a repeated name, or an empty list of days, months
  or frozen systems. A retired system still needs its `windows`. A window that never applies is
  accepted.
- An exception to a firm freeze is refused whichever change it's for, even if none of its minutes is
  frozen, and even if the freeze covers only retired systems.
- A refusal names the first date that a freeze lists outside its `months`, or the earliest year in
  which a calendar, used or not, has no holidays. Of several mistakes, any one may be reported.
- Time zones come from the copy of IANA's database that's built in, so the program has to be built
  again when a region changes its clocks.
