// Which policies the command refuses, and which it accepts.
import server/scenarios
import ../helpers { bank_json, with_entry }
import ../main { printed, refused, run_on, with_tool }

// A ledger that's always open, on London's calendar for 2027, and frozen at each month's end.
const ledger = `
  {"calendars": {"london": {"zone": "Europe/London", "first_year": 2027, "last_year": 2027,
    "holidays": ["2027-01-01", "2027-03-26", "2027-03-29", "2027-05-03", "2027-05-31", "2027-08-30",
                 "2027-12-27", "2027-12-28"]}},
   "systems": {"ledger": {"windows": [
    {"calendar": "london", "on": "every_day", "from": "00:00", "until": "24:00"}]}},
   "freezes": {"month-end": {"systems": ["ledger"], "when": {"calendar": "london",
    "on": {"business_day_of_month": -1}, "from": "T-1 17:00", "until": "T+1 09:00"}}}}
  `

// Returns `ledger` with a freeze for whole days in place of its own.
fn ledger_frozen_on(name: Str, days: Str) -> Text {
  ledger
    .replace("month-end", name)
    .replace(`{"business_day_of_month": -1}`, days)
    .replace("T-1 17:00", "00:00")
    .replace("T+1 09:00", "24:00")
}

test "a freeze that can never apply is refused" with scenarios {
  with_tool(() => {
    expect run_on(ledger.replace(": -1}", ": 31}"), "check policy ledger --at 2027-01-29T20:00Z")
      == refused(
        "invalid policy: freezes.month-end.when: it falls on no day in the years of its calendar"
      )

    days = `{"dates": ["2027-02-13", "2027-03-13"]}, "months": [2]`
    expect run_on(
      ledger_frozen_on("stress-test", days),
      "check policy ledger --at 2027-03-13T12:00Z",
    ) == refused("invalid policy: freezes.stress-test.when: 2027-03-13 is outside its months")
  })
}

test "a freeze that few months have is accepted, as is a window that none has" with scenarios {
  with_tool(() => {
    policy = `
      {"calendars": {"london": {"zone": "Europe/London", "first_year": 2027, "last_year": 2028,
        "holidays": ["2027-12-27", "2028-01-01"]}},
       "systems": {"ledger": {"windows": [
        {"calendar": "london", "on": "every_day", "from": "00:00", "until": "24:00"},
        {"calendar": "london", "on": {"business_day_of_month": 31},
         "from": "00:00", "until": "24:00"}]}},
       "freezes": {"long-month": {"systems": ["ledger"], "when": {"calendar": "london",
        "on": {"business_day_of_month": 23}, "from": "00:00", "until": "24:00"}}}}
      `
    expect run_on(policy, "check policy ledger --at 2027-03-31T12:00Z") == printed(1, [
      "Rejected: Wed 2027-03-31T12:00Z to Wed 2027-03-31T14:15Z",
      "Freeze long-month, on ledger",
      "  chain: ledger",
      "  Wed 2027-03-31T12:00Z to Wed 2027-03-31T14:15Z, starting in the rollout",
    ])
  })
}

test "a year without its holidays is refused, whatever time is asked about" with scenarios {
  with_tool(() => {
    refusal = refused("invalid policy: calendars.london.holidays: there are none for 2028")
    raised = ledger.replace(`"last_year": 2027`, `"last_year": 2028`)
    expect run_on(raised, "check policy ledger --at 2028-05-01T18:00Z") == refusal

    gapped = ledger
      .replace(`"last_year": 2027`, `"last_year": 2030`)
      .replace(`"2027-12-28"`, `"2027-12-28", "2030-01-01"`)
    expect run_on(gapped, "next policy ledger --from 2027-06-08T00:00Z --until 2027-06-09T00:00Z")
      == refusal
  })
}

test "a null doesn't pass for a field that's left out" with scenarios {
  with_tool(() => {
    policy = bank_json().replace(`"freeze":`, `"change": null, "freeze":`)
    expect run_on(policy, "check policy ledger --change CHG-8 --at 2027-01-30T20:00Z")
      == refused("invalid policy: exceptions.CAB-1042.change: is null")

    no_months = bank_json().replace(`"D+1 06:00"`, `"D+1 06:00", "months": null`)
    expect run_on(no_months, "check policy ledger --at 2027-01-08T00:00Z")
      == refused("invalid policy: systems.ledger.windows[0].months: is null")
  })
}

test "a calendar's zone has to name a place, even if nothing uses the calendar" with scenarios {
  with_tool(() => {
    fixed = bank_json().replace("America/New_York", "EST")
    expect run_on(fixed, "check policy payments --at 2027-07-07T20:15Z")
      == refused(`invalid policy: calendars.new-york: zone "EST" doesn't name a place`)

    spare = `"spare": {"zone": "Etc/GMT-5", "first_year": 2027, "last_year": 2027, "holidays": []},`
    unused = with_entry(bank_json(), "calendars", spare)
    expect run_on(unused, "check policy payments --at 2027-01-08T00:00Z")
      == refused(`invalid policy: calendars.spare: zone "Etc/GMT-5" doesn't name a place`)
  })
}

test "a calendar may be in UTC or under a place's older name, and --zone may be any zone"
    with scenarios {
  with_tool(() => {
    servers = `"servers": {"zone": "ZONE", "first_year": 2027, "last_year": 2027, "holidays": []},`
    policy = with_entry(bank_json(), "calendars", servers.replace("ZONE", each("UTC", "Etc/UTC")))
      .replace("America/New_York", "US/Eastern")
      .replace(
        `"london", "on": "every_day", "from": "00:00"`,
        `"servers", "on": "every_day", "from": "00:00"`,
      )
    expect run_on(policy, "check policy payments --at 2027-07-07T20:15Z --zone EST") == printed(1, [
      "Rejected: Wed 2027-07-07T15:15-05:00 to Wed 2027-07-07T17:30-05:00",
      "Freeze dollar-cutoff, on payments",
      "  chain: payments",
      "  Wed 2027-07-07T16:30-05:00 to Wed 2027-07-07T17:30-05:00, starting in the observation",
    ])
  })
}
