// When the command needs the holidays of a year that a calendar lacks.
import server/scenarios { run_command }
import ../helpers { bank_json, with_entry }
import ../main { lengths, printed, run_on, with_tool }

const london_2026 = `
  "london-2026": {"zone": "Europe/London", "first_year": 2026, "last_year": 2026,
                  "holidays": ["2026-01-01", "2026-12-25"]},
  `

// Returns the example with a freeze on payments for one date of a calendar that ends with 2026.
fn bank_frozen_once(date: Str, from: Str, until: Str) -> Text {
  freeze = `
    "migration": {"systems": ["payments"], "when":
      {"calendar": "london-2026", "on": {"dates": ["DATE"]}, "from": "FROM", "until": "UNTIL"}},
    `
  with_entry(with_entry(bank_json(), "calendars", london_2026), "freezes", freeze)
    .replace("DATE", date)
    .replace("FROM", from)
    .replace("UNTIL", until)
}

test "a rejection names a short calendar once for each system that needs it" with scenarios {
  with_tool(() => {
    expect run_command("check bank ledger {lengths} --at 2028-01-10T20:00Z") == printed(1, [
      "Rejected: Mon 2028-01-10T20:00Z to Mon 2028-01-10T22:15Z",
      "Calendar new-york needs another year's holidays, for payments",
      "  chain: ledger -> payments",
      "  Mon 2028-01-10T20:00Z to Mon 2028-01-10T22:15Z, starting in the rollout",
      "Calendar london needs another year's holidays, for ledger",
      "  chain: ledger",
      "  Mon 2028-01-10T20:00Z to Mon 2028-01-10T22:15Z, starting in the rollout",
      "Calendar london needs another year's holidays, for payments",
      "  chain: ledger -> payments",
      "  Mon 2028-01-10T20:00Z to Mon 2028-01-10T22:15Z, starting in the rollout",
    ])
  })
}

test "a freeze and a window for one day last June leave this year's windows as they were"
    with scenarios {
  with_tool(() => {
    extra = `
      , {"calendar": "london-2026", "on": {"dates": ["2026-06-06"]},
         "from": "00:00", "until": "24:00"}
      `
    policy = bank_frozen_once("2026-06-06", "T-1 17:00", "T+1 09:00")
      .replace(`"D+1 06:00"}`, `"D+1 06:00"}` + each("", extra))
    expect run_on(policy, "next policy database --from 2027-01-07T12:00Z -n 2") == printed(0, [
      "Window Fri 2027-01-08T00:00Z to Fri 2027-01-08T05:00Z",
      "  start by Fri 2027-01-08T02:45Z, roll back by Fri 2027-01-08T04:30Z",
      "Window Sat 2027-01-09T00:00Z to Sat 2027-01-09T06:00Z",
      "  start by Sat 2027-01-09T03:45Z, roll back by Sat 2027-01-09T05:30Z",
    ])
  })
}

test "a freeze on a listed date keeps the plain days that take it past its calendar"
    with scenarios {
  with_tool(() => {
    policy = bank_frozen_once("2026-12-31", "00:00", "D+1 24:00")
    expect run_on(policy, "check policy payments --at 2027-01-01T23:00Z") == printed(1, [
      "Rejected: Fri 2027-01-01T23:00Z to Sat 2027-01-02T01:15Z",
      "Freeze migration, on payments",
      "  chain: payments",
      "  Fri 2027-01-01T23:00Z to Sat 2027-01-02T00:00Z, starting in the rollout",
    ])
  })
}

test "a freeze on a listed date needs holidays if its business days run off its calendar"
    with scenarios {
  with_tool(() => {
    (date, from, until) =
      each(("2026-12-31", "00:00", "T+1 09:00"), ("2026-01-02", "T-1 17:00", "24:00"))
    expect run_on(
      bank_frozen_once(date, from, until),
      "check policy payments --at 2027-01-09T12:00Z",
    )
      == printed(1, [
        "Rejected: Sat 2027-01-09T12:00Z to Sat 2027-01-09T14:15Z",
        "Calendar london-2026 needs another year's holidays, for payments",
        "  chain: payments",
        "  Sat 2027-01-09T12:00Z to Sat 2027-01-09T14:15Z, starting in the rollout",
      ])
  })
}

test "one listed date that runs off its calendar leaves out the times beyond its years"
    with scenarios {
  with_tool(() => {
    policy = bank_json()
      .replace(`["2027-02-13"]`, `["2027-02-13", "2027-12-31"]`)
      .replace("D+1 24:00", "T+1 09:00")
    expect run_on(policy, "next policy trading --from 2027-12-30T15:00Z --until 2028-01-02T00:00Z")
      == printed(0, [
        "Window Thu 2027-12-30T21:00Z to Fri 2027-12-31T00:00Z",
        "  start by Thu 2027-12-30T21:45Z, roll back by Thu 2027-12-30T23:30Z",
        "Some times were left out, because calendar new-york needs another year's holidays",
        "Some times were left out, because calendar london needs another year's holidays",
      ])
  })
}

test "a date that a window lists outside its months can't run off its calendar" with scenarios {
  with_tool(() => {
    always_open = `{"calendar": "london", "on": "every_day", "from": "00:00", "until": "24:00"}`
    extra = `
      , {"calendar": "london-2026", "on": {"dates": ["2026-06-06", "2026-12-31"]}, "months": [6],
         "from": "00:00", "until": "T+1 09:00"}
      `
    policy =
      with_entry(bank_json(), "calendars", london_2026).replace(always_open, always_open + extra)
    expect run_on(policy, "check policy payments --at 2027-01-09T12:00Z") == printed(0, [
      "Allowed: Sat 2027-01-09T12:00Z to Sat 2027-01-09T14:15Z",
      "  roll back by Sat 2027-01-09T13:45Z",
    ])
  })
}

// README.md explains this.
test "a June freeze that counts business days needs last year's holidays in January"
    with scenarios {
  with_tool(() => {
    freeze = `
      "half-year": {"systems": ["ledger"], "when": {"calendar": "london", "months": [6],
        "on": {"business_day_of_month": -1}, "from": "T-10 17:00", "until": "T+10 09:00"}},
      `
    policy = with_entry(bank_json(), "freezes", freeze)
    with_next_year = policy
      .replace(`"last_year": 2027`, `"last_year": 2028`)
      .replace(`"2027-01-01"`, `"2027-01-01", "2028-12-25"`)
    ask = "ask policy ledger --from 2027-01-07T12:00Z --until 2027-01-12T00:00Z"
    expect run_on(each(policy, with_next_year), ask) == printed(1, [
      "No exception can help from Thu 2027-01-07T12:00Z to Tue 2027-01-12T00:00Z",
      "Some times were left out, because calendar london needs another year's holidays",
    ])
    expect run_on(policy, "next policy ledger --from 2027-01-07T12:00Z -n 1") == printed(0, [
      "Window Fri 2027-01-15T18:00Z to Fri 2027-01-15T22:30Z",
      "  start by Fri 2027-01-15T20:15Z, roll back by Fri 2027-01-15T22:00Z",
      "Some times were left out, because calendar london needs another year's holidays",
    ])

    with_last_year = policy
      .replace(`"first_year": 2027`, `"first_year": 2026`)
      .replace(`"2027-01-01"`, `"2026-12-25", "2027-01-01"`)
    expect run_on(with_last_year, ask) == printed(0, [
      "Allowed: Thu 2027-01-07T18:00Z to Thu 2027-01-07T20:15Z",
      "  roll back by Thu 2027-01-07T19:45Z",
    ])
  })
}
