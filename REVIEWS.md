# Reviews

## 2027-01-07, after "Let a system be retired"

**No bug found.**

### What I tried
- About 16,000 random banks through the built command, against a minute-by-minute model in Python.
  They had cycles, retired systems, firm freezes, exceptions for one change, and clock changes in
  14 zones, in years from 2011 to 2400. `next`, `check` and `ask` agreed line for line, and each
  chain was real and as short as NOTES.md says. A fifth of the banks were at a calendar's end, where
  I checked just that each window still suits once the missing year's holidays are known.
- Havana in 2027 is left out of that count. The built-in zones (2026f) keep it on summer time for
  the winter of 2026 to 2027, and Python's older copy (2025b) doesn't. Nothing else differed.
- About 140 odd policies and options: repeated keys, `null`s, a file cut short or given twice, odd
  names, zones, times and lengths, and the years 0 and 9999. Each was refused or read rightly.
- The library from another project, with backward periods, extreme spans and a retired system.
- The 5,000-system bank, also with 52,000 exceptions or 5,000 calendars. A year took 1 to 4 s.

### For the owner to decide
README.md or NOTES.md allows each of these, but they could hurt a user. All but the last are edits
to examples/bank.json, with `--rollout 45m --observe 1h --rollback 30m`.

These allow a time that was meant to be frozen, with no warning:

1. **A year with only some of its holidays.** Raise both calendars' `last_year` to 2028, and add
   just 2028-01-03. `check ledger --at 2028-05-01T18:00Z` is allowed, though that's a London holiday
   and April's month end is still running. An empty `holidays` does the same at 2027-05-03T18:00Z.
2. **A business day that only some months have.** Write the month end as
   `"business_day_of_month": 22`. `check ledger --at 2027-01-29T20:00Z` is allowed, since January
   has 20. It's so even with `"months": [1, 6]`, though a listed *date* that's missed is refused.
3. **A zone with no summer time.** Give new-york the `zone` `EST`. That's a real IANA name, but it
   stays at -05:00, so the summer's freezes come an hour late.
   `check payments --at 2027-07-07T20:15Z` is allowed, and runs an hour into the cutoff.

These differ from the last ticket's words, and are the open questions in NOTES.md:

4. **The library says that a retired system doesn't exist.** Retire ledger, and pass it to any of the
   four calls. The failure reads `there is no system named "ledger"`. The ticket has the library
   refuse as the command does, with `system "ledger" is retired`. Only `check_systems` says that,
   and today's programs don't call it.
5. **A retired system can still appear in an answer.** Retire ledger.
   `check database --at 2027-01-07T21:00Z` is rejected for payments' cutoff, with
   `chain: database -> ledger -> payments`. The ticket says to plan as if ledger weren't there, to
   leave it out of answers, and that one field is all there is to edit. This is the safer reading.

These refuse good times, or cost a lot:

6. **A past one-off freeze can shut every window.** Add a freeze on payments for 2026-06-06 alone,
   on a calendar that ends with 2026. `next database --from 2027-01-07T12:00Z` finds no window all
   year, though no holiday could move that freeze. The answer does name the calendar.
7. **Two names for one zone.** Give trading a window until 01:30 in `US/Eastern`, and one from 01:30
   in `America/New_York`. `check trading --at 2027-11-07T05:00Z` is rejected for 05:30Z to 06:30Z.
   The owner has settled this one as built.
8. **A far `--until` is slow, even for one window.** On test/large_bank.py's bank,
   `next s0 -n 1 --from 2027-01-07T12:00Z --until 2051-01-01T00:00Z` took 27 s and 7.5 GB to find
   that evening's window, against 1 s without `--until`. For an added system that has no freezes
   and that nothing depends on, it still took 22 s and 2.6 GB.

## 2027-01-07, a second review of the same code

**No bug found.** I looked where the review above didn't.

### What I tried
- Every zone that changes its clocks, in nine years from 2024 to 9998, with the ends of windows and
  freezes set around each change: about 11,000 searches, judged by what the clocks show each minute.
  Fifteen names differed from Python's older zones, such as Vancouver, Winnipeg and Casablanca. They
  agreed once I used the offsets that the program prints. I couldn't check the built-in zones.
- 6,000 variants of the example, with the printed answers fed back in, in five `--zone`s. Each
  window's first and last start was allowed with only its named exceptions. Granting what `ask`
  printed allowed its start for that change alone, and with a minute less no start was allowed.
- 40,000 extreme policies, with zones that skip a day, seven-day weekends, `T-3652424` and the first
  and last years. None panicked or hung.
- The policy through a pipe or a link, cut short at every byte, and rewritten during 2,000 checks.
  No part of a file was taken for a whole one. A full or closed output exits with 3.
- About 200 more odd options, times, lengths and JSON shapes, such as an option on both sides of the
  command, `--change -h`, two kinds of `on` at once, and a repeated name that's spelled by an escape.
- The library from 185 tasks that share a policy. `check` agreed with `next_windows` at each start
  of a whole year, and `ask` took the first. A caller can't edit a `Policy`, or decode one unchecked.
- Large banks of other shapes: 20,000 systems, a million dependencies, 5,000 changed systems, long
  lists of dates, and 20,000 exceptions to freezes on every system. None took over 5 s or 1.4 GB.

### For the owner to decide
README.md or NOTES.md allows each of these too. The policy and the lengths are as above.

These allow a time that was meant to be frozen:

9. **`"change": null` opens an exception to every change.** Give it to CAB-1042, as an export might
   if the change's number were missing. `check ledger --change CHG-8 --at 2027-01-30T20:00Z` is
   allowed, though it does name the exception. A blank `change` and `"retired": null` are refused.
10. **A zone whose sign is backward.** Give new-york the `zone` `Etc/GMT-5`, which in IANA's names is
    five hours *ahead* of UTC. `check payments --at 2027-01-07T22:30Z` is allowed with no warning,
    and covers the whole cutoff. As with `EST` in 3, it's a real name.

These refuse good times, or give a misleading reason:

11. **A June freeze stops an urgent fix in January.** Add a freeze on ledger with the month end's
    calendar and `on`, `"months": [6]`, from `T-10 17:00` until `T+10 09:00`. It isn't firm, but
    `ask ledger --from 2027-01-07T12:00Z --until 2027-01-12T00:00Z` says "No exception can help", and
    nothing is offered before January 15. The answer names london, but not the year that it lacks,
    which is 2026. README.md's advice is to add *next* year's holidays. The owner has settled that a
    missing year may have any run of holidays.
12. **One system that's never open hides behind the calendars.** Give trading `"windows": []`, or a
    window on `{"business_day_of_month": 31}`. `next database --from 2027-01-07T12:00Z` finds no
    window, and says only that both calendars need another year's holidays, which wouldn't help.
    `ask` doesn't name trading either. Only `check` does.
13. **An old extra window shuts a system that's always open.** Give payments a second window for
    2026-06-06 alone, on a calendar that ends with 2026. The same search finds no window all year,
    though a window can only add time. It's 6 again, for a window, and the calendar is named.
14. **Calendars that never end slow every call.** Forty with no holidays, from 1970 to 9998, made one
    `check` of a 40-system bank take 3.8 s and 750 MB.
