#!/usr/bin/env python3
"""Runs the built program on 5,000 systems, 15,000 freezes and 2,000 exceptions."""
import json
import os
import subprocess
import time

SYSTEMS = 5000
ZONES = ["Europe/London", "Europe/Lisbon", "Europe/Dublin"]  # Their clocks agree.


def schedule(number, on, start, end):
    return {"calendar": ZONES[number % 3], "on": on, "from": start, "until": end}


policy = {"calendars": {}, "systems": {}, "freezes": {}, "exceptions": {}}
for zone in ZONES:
    holidays = [f"{year}-12-25" for year in range(2000, 2051)]
    policy["calendars"][zone] = {"zone": zone, "first_year": 2000, "last_year": 2050, "holidays": holidays}

for n in range(SYSTEMS):
    name = f"s{n}"
    policy["systems"][name] = {
        "depends_on": [f"s{(n - back) % SYSTEMS}" for back in (1, 2, 3)],
        "windows": [schedule(n, "every_day", "18:00", "D+1 06:00")],
    }
    for kind, when in {
        "hours": schedule(n, "business_days", "08:00", f"18:{n % 60:02}"),
        "cutoff": schedule(n, "business_days", "23:00", "23:30"),
        "month-end": schedule(n, {"business_day_of_month": -1}, "T-1 17:00", "T+1 09:00"),
    }.items():
        policy["freezes"][f"{kind}-{n}"] = {"systems": [name], "when": when}

for n in range(2000):
    policy["exceptions"][f"e{n}"] = {
        "freeze": f"cutoff-{n}", "from": "2027-01-07T00:00Z", "until": "2027-01-09T00:00Z",
    }

last = f"s{SYSTEMS - 1}"
policy["freezes"]["far"] = {
    "systems": [last], "when": schedule(0, {"dates": ["2027-01-09"]}, "20:00", "21:00"),
}

with open("bank.json", "w") as file:
    json.dump(policy, file)


def run(exit_code, command, *options, rollout="45m"):
    lengths = f"--rollout {rollout} --observe 1h --rollback 30m".split()
    began = time.monotonic()
    done = subprocess.run(
        [os.environ["PROGRAM"], command, "bank.json", "s0", *lengths, *options],
        capture_output=True, text=True, timeout=120,
    )
    print(f"{command} {' '.join(options)}: {time.monotonic() - began:.1f} s")
    assert done.returncode == exit_code, done.stderr
    return done.stdout.splitlines()


lines = run(0, "next", "--from", "2027-01-07T12:00Z", "-n", "2")
assert lines[::2] == [
    "Window Thu 2027-01-07T18:59Z to Thu 2027-01-07T23:00Z",
    "Window Thu 2027-01-07T23:30Z to Fri 2027-01-08T06:00Z",
], lines

assert len(run(0, "check", "--at", "2027-01-07T20:45Z")) == 2

# Each step of the chain passes three systems at most.
lines = run(1, "check", "--at", "2027-01-09T19:00Z")
assert lines[1] == f"Freeze far, on {last}" and lines[2].count(" -> ") == 1667, lines[1]

# Only the cutoffs that have no exception are named.
lines = run(1, "check", "--at", "2027-01-07T22:00Z")
assert lines[1::3] == [f"Freeze cutoff-{n}, on s{n}" for n in range(2000, SYSTEMS)]

lines = run(0, "ask", "--from", "2027-01-07T12:00Z")
assert lines[0] == "Allowed: Thu 2027-01-07T18:59Z to Thu 2027-01-07T21:14Z", lines

# Only the night when the clocks go back has 13 hours, and it's at the month's end.
lines = run(1, "ask", "--from", "2027-01-07T12:00Z", rollout="11h30m")
assert lines[0] == "Ask for: Sat 2027-10-30T17:00Z to Sun 2027-10-31T06:00Z", lines[0]
assert lines[2::3] == [f"Freeze month-end-{n}, on s{n}" for n in range(SYSTEMS)]

# With every other system retired, just the live ones' cutoffs are named, by chains of live systems.
for n in range(1, SYSTEMS, 2):
    policy["systems"][f"s{n}"]["retired"] = True

with open("bank.json", "w") as file:
    json.dump(policy, file)

lines = run(1, "check", "--at", "2027-01-07T22:00Z")
assert lines[1::3] == [f"Freeze cutoff-{n}, on s{n}" for n in range(2000, SYSTEMS, 2)]
assert lines[-2] == "  chain: " + " -> ".join(f"s{n}" for n in range(0, SYSTEMS, 2))

# Only retired systems' hours last until 18:59.
lines = run(0, "next", "--from", "2027-01-07T12:00Z", "-n", "1")
assert lines[0] == "Window Thu 2027-01-07T18:58Z to Thu 2027-01-07T23:00Z", lines

lines = run(1, "ask", "--from", "2027-01-07T12:00Z", rollout="11h30m")
assert lines[2::3] == [f"Freeze month-end-{n}, on s{n}" for n in range(0, SYSTEMS, 2)]
