# Safe Change Windows

At a bank, releases are barred around payment cutoffs, month ends and trading hours. This program
finds when a software change and its rollback fit between those *freezes*, including the freezes of
other systems that the change could disturb. If a time is rejected, it names each freeze in the way
and the chain of dependencies that brought it in. If a change can't wait, it says which exceptions
to ask for. It's a Stet library with a small command.

It's proved that the library offers exactly the times that suit a change. The main gap is at clock
changes, where that's partly only tested, as are the command and the reading of JSON.
[The last section](#whats-proved-and-whats-only-tested) has the details.

## Finding a time

You describe your bank in a JSON file, called a *policy*. It lists your systems, what each depends
on, when each may be disturbed, the freezes, and any approved exceptions to them.
[examples/bank.json](examples/bank.json) is a small one for 2027, in which payments depends on the
ledger, and the ledger and trading depend on the database.

A change has a rollout, then a time of observation, and then room for a rollback, which may begin at
any moment until the observation ends. It *affects* the systems that it changes, and all that depend
on them by a chain of any length. A time has to suit all of those, from the start of the rollout to
the end of the latest rollback.

Run `stet build` in this folder, which writes the command to tmp/main. Give it a policy, the systems
to change, and the three lengths. `next` lists the next windows, and `check` judges one start:

    $ tmp/main next examples/bank.json database --rollout 45m --observe 1h --rollback 30m --from 2027-01-07T12:00Z -n 2
    Window Fri 2027-01-08T00:00Z to Fri 2027-01-08T05:00Z
      start by Fri 2027-01-08T02:45Z, roll back by Fri 2027-01-08T04:30Z
    Window Sat 2027-01-09T00:00Z to Sat 2027-01-09T06:00Z
      start by Sat 2027-01-09T03:45Z, roll back by Sat 2027-01-09T05:30Z

    $ tmp/main check examples/bank.json database --rollout 45m --observe 1h --rollback 30m --at 2027-01-07T21:00Z
    Rejected: Thu 2027-01-07T21:00Z to Thu 2027-01-07T23:15Z
    Freeze dollar-cutoff, on payments
      chain: database -> ledger -> payments
      Thu 2027-01-07T22:30Z to Thu 2027-01-07T23:15Z, starting in the observation

`next` lists five windows in the 366 days from now, unless you give `-n`, `--from` or `--until`.
`--zone Europe/London` shows local times. The exit code is 0 if there's a window or the time is
allowed, 1 if not, 2 for a mistake in the policy or the options, and 3 if the output was lost.

## Writing a policy

A policy has these sections, each of which maps names to entries. An optional field may be left out,
but `null` is refused everywhere.

| Section | Each entry has |
|-|-|
| `calendars` | An IANA `zone`, `first_year`, `last_year`, all the `holidays` of those years, and a `weekend` if it isn't `["sat", "sun"]` |
| `systems` | `windows`, the schedules in any of which it may be disturbed, the systems that it `depends_on`, if any, and `"retired": true` if it's been switched off |
| `freezes` | The `systems` that it covers, a schedule for `when`, and `"firm": true` if no exception may lift it |
| `exceptions` (optional) | The one `freeze` that it lifts, the times `from` and `until`, each with its offset from UTC, and a `change` if it's only for the change with exactly that name |

### Calendars

Every calendar's zone, used or not, must be `UTC`, `Etc/UTC`, or a name that has a `/` and doesn't
begin with `Etc/`, such as `America/New_York`. So `EST`, `GMT`, `Japan` and `Etc/GMT-5` are refused,
though `--zone` takes them. Naming the wrong place can't be noticed.

If a calendar lists any holiday, each of its years must have at least one, and one at a weekend
counts. An empty list means no holidays in any year. A year that's only partly listed can't be
noticed, and its missing holidays are taken for business days.

### Schedules

A schedule chooses some days of a calendar, and gives each a span of local time. This one runs from
17:00 on the business day before each quarter's last, up to 09:00 on the business day after it:

    {"calendar": "london", "on": {"business_day_of_month": -1}, "months": [3, 6, 9, 12],
     "from": "T-1 17:00", "until": "T+1 09:00"}

- `on` is `"every_day"`, `"business_days"`, `"non_business_days"`, `{"weekdays": ["sat"]}`,
  `{"dates": ["2027-02-13"]}` or `{"business_day_of_month": N}`, where 1 is the first and -1 the
  last. `months` is optional. A freeze has to fall on some day of its calendar's years, and on each
  date that it lists.
- `from` and `until` are on the day itself, as `17:00` or `24:00`, or some business days away, as
  `T-1 17:00`, or some plain days away, as `D+1 06:00`. No `until` includes its own minute.
- If the clocks show a time twice or skip it, a freeze takes the longest reading. An allowed window
  takes the shortest for a time that's shown twice, and a skipped time means the moment of the jump.
- A system's windows that touch or overlap count as one. They're joined by the local clock if their
  calendars give the same `zone`, and otherwise in UTC.

### When a year's holidays are missing

**Keep both last year and next year in each calendar.** The program offers nothing at a time when an
affected system's window or freeze could depend on a year that its calendar lacks. The answer then
names the calendar, but not the year.

A schedule that repeats can't be worked out beyond its calendar's years. It can also be in doubt
near their start and end, because a day of the missing year could reach that far, as December's
month end reaches into January:

- An `until` of `T+10` could reach the tenth business day of January, and a `from` of `T-10` could
  reach back over the last ten of December. That's so whatever the schedule's `months`, since a
  missing year might have any run of holidays.
- `D+1`, `D-1` and the like reach only that many days from a day that the schedule could choose.

For example, a June freeze from `T-10 17:00` until `T+10 09:00` would shut the example's ledger up
to 15 January 2027, and `ask` would say that no exception can help. Adding 2026 to the calendar
mends that, and adding 2028 doesn't.

A list of `dates` is taken to be complete, so a past one-off may stay in the policy. It has exactly
its own minutes, even where `D+1` or `D-1` takes them outside its calendar's years. It needs another
year only if counting business days from one of its dates runs off the calendar, as `T+1` does from
the last day. Then nothing is offered before or after the calendar's years.

## Asking for exceptions

Say that CHG-7, a fix to the ledger, has to be done by 02:00 on a night at the month's end. `ask`
takes the arguments of `next`, except the count, and `--until` is the deadline:

    $ tmp/main ask examples/bank.json ledger --rollout 45m --observe 1h --rollback 30m --change CHG-7 --from 2027-01-29T21:00Z --until 2027-01-30T02:00Z
    Ask for: Fri 2027-01-29T23:45Z to Sat 2027-01-30T02:00Z
      roll back by Sat 2027-01-30T01:30Z
    Freeze dollar-cutoff, on payments
      chain: ledger -> payments
      Fri 2027-01-29T23:45Z to Sat 2027-01-30T00:00Z, starting in the rollout
    Freeze month-end, on ledger
      chain: ledger
      Fri 2027-01-29T23:45Z to Sat 2027-01-30T02:00Z, starting in the rollout

The change board grants those minutes to this change alone. To try that, make a copy of the policy:

    $ cp examples/bank.json tmp/granted.json

In the copy, add these lines just after the line `"exceptions": {`:

```json
"CAB-1043": {"freeze": "dollar-cutoff", "change": "CHG-7",
             "from": "2027-01-29T23:45Z", "until": "2027-01-30T00:00Z"},
"CAB-1044": {"freeze": "month-end", "change": "CHG-7",
             "from": "2027-01-29T23:45Z", "until": "2027-01-30T02:00Z"},
```

Now that start is allowed, and the answer says why. Without `--change CHG-7`, it's still rejected.

    $ tmp/main check tmp/granted.json ledger --rollout 45m --observe 1h --rollback 30m --change CHG-7 --at 2027-01-29T23:45Z
    Allowed: Fri 2027-01-29T23:45Z to Sat 2027-01-30T02:00Z
      roll back by Sat 2027-01-30T01:30Z
      exception CAB-1043 lifts dollar-cutoff
      exception CAB-1044 lifts month-end

Every command takes `--change`. Each window, allowed time or time to ask for names the exceptions
that it uses, in the policy's order. Those are the ones that apply to the change, and lift a minute
of that time which is frozen for an affected system.

`ask` looks only in *openings*, which are the stretches of the searched period that exceptions could
clear. An opening is inside every affected system's windows, is outside their firm freezes, and
needs no missing holidays. Of the starts that fit in one, `ask` chooses the start with the fewest
minutes still to be lifted, and the earliest of those. A minute counts once for each freeze in the
way.

If nothing needs lifting, `ask` prints what `check` does, and exits with 0. Otherwise it exits
with 1. If no opening is long enough, it prints "No exception can help", and the longest opening.

## Retiring a system

When a system is switched off, add `"retired": true` to its entry. No change affects it from then
on. Its name may stay wherever the policy mentions it, and its entry and freezes are still checked
for mistakes.

- Its windows don't count, even if it has none, and nor do holidays that only it would need.
- A freeze that covers no other affected system doesn't count, firm or not, and its exceptions
  aren't named. One that does applies as before, and the nearest of those systems is named.
- Naming it as a system to change is a mistake: `system "trading" is retired`.
- A live system that depends on it is still affected by a change to what it depended on. If ledger
  is retired, payments' cutoff still holds up the database, until ledger is taken out of payments'
  `depends_on`. A retired system is only ever shown in such a chain, when no other leads there.

## Using the library

From this folder, these commands make a project beside it, with the library and the example policy:

    $ stet new ../planning tool empty
    $ library=$PWD
    $ cd ../planning
    $ stet add "$library" bank/change_windows
    $ cp "$library/examples/bank.json" .

Put this in its src/main.stet:

```stet
import io
import bank/change_windows as windows { Change, Policy }

fn main() {
  policy = Policy.parse(io.read("bank.json"))
  change = Change { systems: ["ledger"], rollout: 45, observation: 60, rollback: 30 }
  now = windows.minute_from(Clock.now())

  for window in windows.next_windows(policy, change, now, now + 7 * 24 * 60, 3).windows {
    Console.print("start by {windows.moment_of(window.latest_start)}")
  }

  for objection in windows.check(policy, change, now) {
    Console.print("not now: {objection.cause}, through {objection.chain}")
  }

  match windows.ask(policy, change, now, now + 24 * 60, "CHG-7").advice {
    :go_ahead(start) => {
      Console.print("start at {windows.moment_of(start)}")
      for used in windows.exceptions_used(policy, change, [change.span_from(start)], "CHG-7")[0] {
        Console.print("{used.name} lifts {used.freeze}")
      }
    }
    :ask_for(_, freezes) => for freeze in freezes {
      Console.print("ask to lift {freeze.cause} from {windows.moment_of(freeze.minutes[0].start)}")
    }
    :no_help(_) => Console.print("no exception can help")
  }
}
```

A Stet program may read only the files that its package.stet lists. The first of these commands adds
`may read bank.json` there, and the second runs the program, whose answers depend on today's date:

    $ stet needs --fix
    $ stet run

[change_windows.stet](change_windows.stet) describes the calls. Times are minutes since 1970 in UTC,
and lengths are minutes. Each call that plans a change takes its name too, as a last argument that
may be left out. It fails with `UnknownSystem` if the change names a system that the policy lacks,
or with `RetiredSystem` if it names a retired one, and the command prints those same reasons.
`check_systems` makes that check and no other.

## Limits

- **A business day's number skips the months that lack it,** with no warning. If you write the
  month's end as `"business_day_of_month": 22`, January 2027 isn't frozen, since London has only 20
  business days in it. Write `-1` for the last one.
- **Only `check` names a system that's never open,** such as a live one with `"windows": []`. `next`
  and `ask` just find no time, and may name calendars whose next year wouldn't help. So if a search
  finds nothing, check one of its times.
- **Calendars of thousands of years slow every call.** Forty that ran from 1970 to 9998 made one
  `check` take several seconds and 750 MB, so give a calendar just the years that you need.
- **A search works out the whole policy up to `--until`,** however few windows it lists. For a bank
  of 5,000 systems and 15,000 freezes, a year's search took about 2.5 s and 350 MB, and five years
  took about five times as much. A year's `ask` took about as long as a year's search, or a third
  longer if it listed 5,000 freezes. A check took under a second, or 2 s and 800 MB at the month's
  end, where thousands of freezes each have a long chain.

## What's proved, and what's only tested

In short, it's proved that the library allows exactly the times that suit a change, that its reasons
for a rejection are true and complete, and that `ask` asks for as few minutes as possible. The
command, the reading of JSON and part of what happens when the clocks change are only tested.

The proofs start once a policy's JSON has been read, and end at the library's answers. They take
Stet's own dates and time zones as right, and that a call returns without a panic is only tested.
All of them share one gap: **where the clocks change, it's partly only tested that a window or a
freeze gets the right minutes in UTC.** The rules below are proved of the minutes that it gets.

### Searching and checking

A minute is *clear* if three things are true of each affected system. The minute is in one of its
windows, any freeze on it then is lifted by an exception that applies to this change, and none of
its windows or freezes needs missing holidays. A start *suits* if every minute is clear, up to the
end of a rollback begun at the last moment.

It's proved that `check` allows exactly the starts that suit. A search offers exactly those that
suit and fit in its period, earliest first, until it has as many windows as you asked for. Every
minute of a window is clear, and a rollback that begins by the end of the observation ends inside
it. Adding freezes never allows a new start. A retired system's own windows, freezes and missing
holidays never hold up a change, and retiring systems takes no start away from a change to others.

It's proved that a rejection names every cause in the way, with a real chain of dependencies and
exactly the minutes that it bars. If a cause bars several systems, at least one of them is named.
Each call that takes a change refuses it exactly when it names an unknown or retired system, and
gives the first such system with the true reason.

It's only tested that a rejection names every system whose windows are shut, and that a chain is the
shortest that avoids retired systems, or the shortest of all if none does. It's also only tested
that deleting the retired systems would alter no answer, unless it cut a live system off.

### Exceptions

It's proved that `ask` chooses its start as described above, and that if none fits, it gives the
earliest of the longest openings, if there are any. It says to go ahead exactly when `check` allows
that start. Otherwise it lists what `check` does, and those are all freezes that aren't firm. If
you're granted the minutes that it lists, its start is allowed, and no start in the period could be
allowed with fewer. If it says that no exception can help, none can.

It's proved that nothing lifts a firm freeze, and that an exception for one change has no effect on
whether another is allowed. `exceptions_used` names exactly the exceptions that each time uses, and
if all the others are withdrawn, a change that was allowed within that time still is.

It's only tested that exceptions are named in the policy's order, and that no exception or freeze is
listed twice.

### Policies and schedules

Reading the JSON is only tested, including texts such as `T-1 17:00` and an exception's times. The
tests put a `null` in place of every value of generated policies. The rules on single values are
checked as each policy is read, such as that a name is printable, a list isn't empty, a holiday is
in its calendar's years and an `until` is after its `from`.

After that, it's proved that a policy is refused exactly when one of these is true:

- A name or a zone refers to nothing.
- A calendar's zone is neither UTC nor a place. Which zones count as places is only tested, though
  for every zone that there is.
- A calendar has holidays for only some of its years.
- A schedule lists a date outside its calendar's years.
- A freeze falls on no day, or misses a date that it lists.
- An exception is to a firm freeze.

It's proved that business days are those that are neither weekend nor holiday, and that `T-1` and a
month's Nth business day are what counting them one by one gives. Within a calendar's years, no
holidays can put an `until` at or before its `from`. In local time, a schedule has exactly the
minutes from `from` to `until` of each day that it chooses, however far they reach.

### Missing holidays

It's proved that if a schedule doesn't ask for another year's holidays at some local time, they
couldn't change what it says of that time. Listed dates that count no business days never ask for
holidays, and have the same local minutes however many years their calendar has.

It's only tested that whole answers are then the same too, and that listed dates whose business days
stay inside their calendar never ask for holidays. It's also only tested that a time in a calendar's
years is refused for missing holidays only if some could matter there, and that a search or `ask`
names the right calendars as needing another year.

### Clock changes

It's proved that a system's windows in one zone are joined by the local clock, and that each
unbroken stretch of a window or a freeze is then converted to UTC by its two ends. An end that the
clocks show once is converted exactly, unless it's from the days when its zone's offset had seconds.
One that they show twice makes a freeze longer, and a window shorter. That's proved for ends in the
years 1 to 9998, and a few beyond them are tested.

The rest is only tested. A freeze keeps every minute whose local time is in it, and a window gains
none from outside it, even if the clocks skip one of its ends. That's tried in every zone, at its
first four clock changes from 2027 on. A window's skipped end is the moment of the jump, which is
tried at every zone's jumps up to 2040. A system is open whenever its clocks show an allowed time,
if they show it once, and windows that touch in one zone have no gap between them.

### The command, and the tests

The command is only tested. That covers its options, its reports and its exit codes, and that the
exceptions it prints are for the times that they're printed under. The words of each refusal are
only tested too, as is which date, year or name the refusal of a policy gives. So are the library's
helpers `minute_from`, `moment_of` and a window's `span`.

The tests compare the library with a minute-by-minute model, on generated banks whose clocks change
during the search, and a year of the example with Python's time zones. `stet prove` runs the proofs,
and `stet test --scripts` runs the tests. [AGENTS.md](AGENTS.md) says where to find each.
