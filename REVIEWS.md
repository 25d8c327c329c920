# Reviews

## 2027-01-07, after "Let a system be retired"

**No bug found.**

### What I tried
- About 16,000 random banks through the built command, against a minute-by-minute model in Python.
  They had cycles, retired systems, firm freezes, exceptions for one change, and clock changes in
  14 zones, in years from 2011 to 2400. `next`, `check` and `ask` agreed line for line, and each
  chain was real and as short as NOTES.md says. A fifth of the banks were at a calendar's end, where
  I checked just that each window still suits once the missing year's holidays are known.
- Havana in 2027 is left out of that count. The built-in zones (2026f) keep it on summer time for
  the winter of 2026 to 2027, and Python's older copy (2025b) doesn't. Nothing else differed.
- About 140 odd policies and options: repeated keys, `null`s, a file cut short or given twice, odd
  names, zones, times and lengths, and the years 0 and 9999. Each was refused or read rightly.
- The library from another project, with backward periods, extreme spans and a retired system.
- The 5,000-system bank, also with 52,000 exceptions or 5,000 calendars. A year took 1 to 4 s.

### For the owner to decide
README.md or NOTES.md allows each of these, but they could hurt a user. All but the last are edits
to examples/bank.json, with `--rollout 45m --observe 1h --rollback 30m`.

These allow a time that was meant to be frozen, with no warning:

1. **A year with only some of its holidays.** Raise both calendars' `last_year` to 2028, and add
   just 2028-01-03. `check ledger --at 2028-05-01T18:00Z` is allowed, though that's a London holiday
   and April's month end is still running. An empty `holidays` does the same at 2027-05-03T18:00Z.
2. **A business day that only some months have.** Write the month end as
   `"business_day_of_month": 22`. `check ledger --at 2027-01-29T20:00Z` is allowed, since January
   has 20. It's so even with `"months": [1, 6]`, though a listed *date* that's missed is refused.
3. **A zone with no summer time.** Give new-york the `zone` `EST`. That's a real IANA name, but it
   stays at -05:00, so the summer's freezes come an hour late.
   `check payments --at 2027-07-07T20:15Z` is allowed, and runs an hour into the cutoff.

These differ from the last ticket's words, and are the open questions in NOTES.md:

4. **The library says that a retired system doesn't exist.** Retire ledger, and pass it to any of the
   four calls. The failure reads `there is no system named "ledger"`. The ticket has the library
   refuse as the command does, with `system "ledger" is retired`. Only `check_systems` says that,
   and today's programs don't call it.
5. **A retired system can still appear in an answer.** Retire ledger.
   `check database --at 2027-01-07T21:00Z` is rejected for payments' cutoff, with
   `chain: database -> ledger -> payments`. The ticket says to plan as if ledger weren't there, to
   leave it out of answers, and that one field is all there is to edit. This is the safer reading.

These refuse good times, or cost a lot:

6. **A past one-off freeze can shut every window.** Add a freeze on payments for 2026-06-06 alone,
   on a calendar that ends with 2026. `next database --from 2027-01-07T12:00Z` finds no window all
   year, though no holiday could move that freeze. The answer does name the calendar.
7. **Two names for one zone.** Give trading a window until 01:30 in `US/Eastern`, and one from 01:30
   in `America/New_York`. `check trading --at 2027-11-07T05:00Z` is rejected for 05:30Z to 06:30Z.
   The owner has settled this one as built.
8. **A far `--until` is slow, even for one window.** On test/large_bank.py's bank,
   `next s0 -n 1 --from 2027-01-07T12:00Z --until 2051-01-01T00:00Z` took 27 s and 7.5 GB to find
   that evening's window, against 1 s without `--until`. For an added system that has no freezes
   and that nothing depends on, it still took 22 s and 2.6 GB.
