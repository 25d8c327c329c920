#!/usr/bin/env python3
"""Checks a year of the example bank's windows, minute by minute, by Python's own time zones."""
import json
import os
import subprocess
import sys
from datetime import date, datetime, time, timedelta, timezone
from itertools import groupby
from pathlib import Path
from zoneinfo import ZoneInfo, ZoneInfoNotFoundError

try:
    LONDON, NEW_YORK = ZoneInfo("Europe/London"), ZoneInfo("America/New_York")
except ZoneInfoNotFoundError:
    Path(os.environ["SKIP_FILE"]).write_text("Python has no time zones here")
    sys.exit(0)

BANK = Path(__file__).parent.parent / "examples" / "bank.json"
CALENDARS = json.loads(BANK.read_text())["calendars"]
YEAR = [date(2027, 1, 1) + timedelta(days=n) for n in range(365)]


def business_days(name):
    return [day for day in YEAR if day.weekday() < 5 and str(day) not in CALENDARS[name]["holidays"]]


london_days, new_york_days = business_days("london"), business_days("new-york")
month_ends = [
    (datetime.combine(before, time(17)), datetime.combine(after, time(9)))
    for before, day, after in zip(london_days, london_days[1:], london_days[2:])
    if after.month != day.month
]
london_days, new_york_days = set(london_days), set(new_york_days)


def suits_database(moment):
    """The example's rules, written out by hand. A change to the database reaches every system."""
    london, new_york = moment.astimezone(LONDON).replace(tzinfo=None), moment.astimezone(NEW_YORK)
    today, yesterday = london.date(), london.date() - timedelta(days=1)
    database_allows = (
        today not in london_days or london.hour >= 19 or yesterday in london_days and london.hour < 5
    )
    ledger_allows = london.hour >= 18 or london.hour < 6
    is_trading_or_cutoff = new_york.date() in new_york_days and (
        time(9, 30) <= new_york.time() < time(16) or time(17, 30) <= new_york.time() < time(19)
    )
    is_excepted = today == date(2027, 1, 30) and london.hour >= 20
    is_month_end = not is_excepted and any(start <= london < end for start, end in month_ends)
    is_stress_test = today in (date(2027, 2, 13), date(2027, 2, 14))
    return database_allows and ledger_allows and not (is_trading_or_cutoff or is_month_end or is_stress_test)


start = datetime(2027, 1, 5, tzinfo=timezone.utc)
minutes = [start + timedelta(minutes=n) for n in range(355 * 1440)]
expected = []
for suits, run in groupby(minutes, suits_database):
    run = list(run)
    if suits and len(run) >= 135:
        expected.append(f"Window {run[0]:%a %FT%RZ} to {run[-1] + timedelta(minutes=1):%a %FT%RZ}")
        if run[0].date() == date(2027, 1, 30):
            expected.append("  exception CAB-1042 lifts month-end")

options = "--rollout 45m --observe 1h --rollback 30m -n 1000 --from 2027-01-05T00:00Z --until 2027-12-26T00:00Z"
printed = subprocess.check_output([os.environ["PROGRAM"], "next", BANK, "database", *options.split()], text=True)
windows = [line for line in printed.splitlines() if not line.startswith("  start by ")]
assert len(expected) > 300 and windows == expected, sorted(set(windows) ^ set(expected))
