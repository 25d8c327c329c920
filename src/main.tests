// Runs the real main on a simulated machine. This file has the helpers for that, and the tests of
// `next`, `check` and the options. Each other subject has a file in command/.
import server/scenarios { CommandResult, run_command, write_file }
import ./helpers { bank_json, bank_with_exceptions, with_entry, with_flag }

pub const lengths = "--rollout 45m --observe 1h --rollback 30m"

// The machine has the example in a file named "bank", and a policy with no sections in "empty".
pub fn with_tool(scene: fn()) {
  source = bank_json()
  scenarios.run(main, autostart: false, files: [("bank", source[..]), ("empty", "\{}")], scene)
}

// Runs the command with `lengths`, after writing a file named "policy".
pub fn run_on(policy: Str, command: Str) -> CommandResult {
  write_file("policy", policy)
  run_command("{command} {lengths}")
}

pub fn printed(exit_code: u8, lines: [Str]) -> CommandResult {
  CommandResult { exit_code, stdout: "{lines.join("\n")}\n" }
}

pub fn refused(message: Str) -> CommandResult {
  CommandResult { exit_code: 2, stderr: "change-windows: {message}\n" }
}

test "next lists windows, in any zone" with scenarios {
  with_tool(() => {
    expect run_command("next bank database {lengths} --from 2027-01-07T12:00Z -n 2") == printed(0, [
      "Window Fri 2027-01-08T00:00Z to Fri 2027-01-08T05:00Z",
      "  start by Fri 2027-01-08T02:45Z, roll back by Fri 2027-01-08T04:30Z",
      "Window Sat 2027-01-09T00:00Z to Sat 2027-01-09T06:00Z",
      "  start by Sat 2027-01-09T03:45Z, roll back by Sat 2027-01-09T05:30Z",
    ])
    expect run_command(
      "next bank ledger trading {lengths} --from 2027-01-29T09:00+09:00 -n 1 --zone Asia/Tokyo"
    )
      == printed(0, [
        "Window Sun 2027-01-31T05:00+09:00 to Sun 2027-01-31T09:00+09:00",
        "  start by Sun 2027-01-31T06:45+09:00, roll back by Sun 2027-01-31T08:30+09:00",
        "  exception CAB-1042 lifts month-end",
      ])
  })
}

test "next exits with 1 if there's no window, and says if a calendar is why" with scenarios {
  with_tool(() => {
    expect run_command(
      "next bank ledger {lengths} --from 2027-02-13T00:00Z --until 2027-02-15T00:00Z"
    ) == printed(1, ["No window from Sat 2027-02-13T00:00Z to Mon 2027-02-15T00:00Z"])
    expect run_command("next bank payments {lengths} --from 2028-02-01T00:00Z") == printed(1, [
      "No window from Tue 2028-02-01T00:00Z to Thu 2029-02-01T00:00Z",
      "Some times were left out, because calendar new-york needs another year's holidays",
      "Some times were left out, because calendar london needs another year's holidays",
    ])
  })
}

test "next offers nothing if the period ends a minute too soon for the rollback" with scenarios {
  with_tool(() => {
    expect run_command(
      "next bank ledger {lengths} --from 2027-02-13T00:00Z --until 2027-02-15T02:14Z"
    ) == printed(1, ["No window from Sat 2027-02-13T00:00Z to Mon 2027-02-15T02:14Z"])
  })
}

test "the search starts at the next whole minute, by default" {
  expect searched_period(none, none, Moment.from_ms(60_000))
    == Span { start: 1, end: 1 + 366 * 1440 }
  expect searched_period(none, none, Moment.from_ms(60_001)).start == 2
}

test "check allows a time, or names all that's in its way" with scenarios {
  with_tool(() => {
    expect run_command("check bank database {lengths} --at 2027-01-09T20:45Z") == printed(0, [
      "Allowed: Sat 2027-01-09T20:45Z to Sat 2027-01-09T23:00Z",
      "  roll back by Sat 2027-01-09T22:30Z",
    ])
    expect run_command("check bank database {lengths} --at 2027-01-28T20:45Z") == printed(1, [
      "Rejected: Thu 2027-01-28T20:45Z to Thu 2027-01-28T23:00Z",
      "Freeze dollar-cutoff, on payments",
      "  chain: database -> ledger -> payments",
      "  Thu 2027-01-28T22:30Z to Thu 2027-01-28T23:00Z, starting in the rollback",
      "Freeze us-trading-hours, on trading",
      "  chain: database -> trading",
      "  Thu 2027-01-28T20:45Z to Thu 2027-01-28T21:00Z, starting in the rollout",
      "Freeze month-end, on ledger",
      "  chain: database -> ledger",
      "  Thu 2027-01-28T20:45Z to Thu 2027-01-28T23:00Z, starting in the rollout",
    ])
    expect run_command("check bank ledger {lengths} --at 2027-01-10T05:15Z") == printed(1, [
      "Rejected: Sun 2027-01-10T05:15Z to Sun 2027-01-10T07:30Z",
      "Outside the allowed windows of ledger",
      "  chain: ledger",
      "  Sun 2027-01-10T06:00Z to Sun 2027-01-10T07:30Z, starting in the observation",
    ])
    expect run_command("check bank trading {lengths} --at 2028-01-10T05:00Z") == printed(1, [
      "Rejected: Mon 2028-01-10T05:00Z to Mon 2028-01-10T07:15Z",
      "Calendar new-york needs another year's holidays, for trading",
      "  chain: trading",
      "  Mon 2028-01-10T05:00Z to Mon 2028-01-10T07:15Z, starting in the rollout",
    ])
  })
}

test "a rejection names the freezes first, and then the windows that are shut" with scenarios {
  with_tool(() => {
    expect run_command("check bank database {lengths} --at 2027-01-28T18:30Z") == printed(1, [
      "Rejected: Thu 2027-01-28T18:30Z to Thu 2027-01-28T20:45Z",
      "Freeze us-trading-hours, on trading",
      "  chain: database -> trading",
      "  Thu 2027-01-28T18:30Z to Thu 2027-01-28T20:45Z, starting in the rollout",
      "Freeze month-end, on ledger",
      "  chain: database -> ledger",
      "  Thu 2027-01-28T18:30Z to Thu 2027-01-28T20:45Z, starting in the rollout",
      "Outside the allowed windows of database",
      "  chain: database",
      "  Thu 2027-01-28T18:30Z to Thu 2027-01-28T19:00Z, starting in the rollout",
    ])
  })
}

test "a mistake exits with 2" with scenarios {
  with_tool(() => {
    expect run_command("next nowhere ledger {lengths}")
      == refused(`"nowhere": no such file or folder`)
    expect run_command("next empty ledger {lengths}")
      == refused("invalid policy: calendars: is needed")
    expect run_command("next bank legder {lengths}") == refused(`there is no system named "legder"`)
    expect run_command("next bank ledger {lengths} --zone Mars")
      == refused(`there is no zone named "Mars"`)
    expect run_command(
      "next bank ledger {lengths} --from 2027-01-09T00:00Z --until 2027-01-09T00:00Z"
    ) == refused("--until must be after the search starts")
    expect run_command("check bank ledger {lengths} --at 9999-12-31T23:00Z")
      == refused("the change would end after the year 9999")
    expect run_command("next bank ledger --rollout 1h --observe 1h")
      == refused("--rollback is needed (see --help)")
    expect run_command("next bank ledger --rollout 1h --observe 1h --rollback 90s")
      == refused("--rollback: must be whole minutes, up to 10,000 years (see --help)")
    expect run_command("next bank ledger --rollout 0s --observe 1h --rollback 1h")
      == refused("--rollout: must be at least a minute (see --help)")
  })
}

test "a retired system can't be changed, even beside others" with scenarios {
  with_tool(() => {
    systems = each("trading", "ledger trading", "trading legder")
    command = each(
      "check policy {systems} --at 2027-01-07T19:00Z",
      "next policy {systems}",
      "ask policy {systems}",
    )
    expect run_on(with_flag(bank_json(), "trading", "retired"), command)
      == refused(`system "trading" is retired`)
  })
}

test "an unknown system is the one that's refused, if it comes before a retired one"
    with scenarios {
  with_tool(() => {
    policy = with_flag(bank_json(), "trading", "retired")
    expect run_on(policy, "ask policy ledger legder trading --from 2027-01-07T12:00Z")
      == refused(`there is no system named "legder"`)
  })
}

test "a retired system's entry and freezes are checked like any others" with scenarios {
  with_tool(() => {
    (path, rest) = each(
      ("systems.trading.windows[0]", `", "on": "every_day"`),
      ("freezes.us-trading-hours.when", `", "on": "business_days", "from": "09:30"`),
    )
    policy =
      with_flag(bank_json(), "trading", "retired").replace("new-york" + rest, "new-yrok" + rest)
    expect run_on(policy, "check policy database --at 2027-01-07T19:00Z")
      == refused("invalid policy: {path}: " + `there is no calendar named "new-yrok"`)
  })
}

test "a retired system's windows and freezes hold nothing up, even if it has none" with scenarios {
  with_tool(() => {
    always_open = `{"calendar": "new-york", "on": "every_day", "from": "00:00", "until": "24:00"}`
    policy =
      with_flag(bank_json(), "trading", "retired").replace(always_open, each(always_open, ""))
    expect run_on(policy, "next policy database --from 2027-01-07T12:00Z -n 2") == printed(0, [
      "Window Thu 2027-01-07T19:00Z to Thu 2027-01-07T22:30Z",
      "  start by Thu 2027-01-07T20:15Z, roll back by Thu 2027-01-07T22:00Z",
      "Window Fri 2027-01-08T00:00Z to Fri 2027-01-08T05:00Z",
      "  start by Fri 2027-01-08T02:45Z, roll back by Fri 2027-01-08T04:30Z",
    ])

    shared = policy.replace(`["ledger", "trading"]`, `["trading", "payments"]`)
    expect run_on(shared, "check policy database --at 2027-02-13T20:00Z") == printed(1, [
      "Rejected: Sat 2027-02-13T20:00Z to Sat 2027-02-13T22:15Z",
      "Freeze stress-test, on payments",
      "  chain: database -> ledger -> payments",
      "  Sat 2027-02-13T20:00Z to Sat 2027-02-13T22:15Z, starting in the rollout",
    ])
  })
}

test "a system whose `retired` is false still holds a change up" with scenarios {
  with_tool(() => {
    policy = with_flag(bank_json(), "trading", "retired", false)
    expect run_on(policy, "check policy database --at 2027-01-07T19:00Z") == printed(1, [
      "Rejected: Thu 2027-01-07T19:00Z to Thu 2027-01-07T21:15Z",
      "Freeze us-trading-hours, on trading",
      "  chain: database -> trading",
      "  Thu 2027-01-07T19:00Z to Thu 2027-01-07T21:00Z, starting in the rollout",
    ])
  })
}

test "a retired system's firm freeze doesn't cut an opening short" with scenarios {
  with_tool(() => {
    retired = with_flag(bank_json(), "trading", "retired")
    write_file("policy", with_flag(retired, "us-trading-hours", "firm"))
    period = "--from 2027-01-07T12:00Z --until 2027-01-07T23:30Z"
    expect run_command("ask policy database --rollout 2h --observe 1h --rollback 1h {period}")
      == printed(1, [
        "Ask for: Thu 2027-01-07T19:00Z to Thu 2027-01-07T23:00Z",
        "  roll back by Thu 2027-01-07T22:00Z",
        "Freeze dollar-cutoff, on payments",
        "  chain: database -> ledger -> payments",
        "  Thu 2027-01-07T22:30Z to Thu 2027-01-07T23:00Z, starting in the rollback",
      ])
  })
}

test "an exception to a retired system's freeze isn't named" with scenarios {
  with_tool(() => {
    policy = bank_with_exceptions(`
      "CAB-1": {"freeze": "us-trading-hours",
                "from": "2027-01-07T19:00Z", "until": "2027-01-07T21:00Z"},
      "CAB-2": {"freeze": "dollar-cutoff",
                "from": "2027-01-07T22:30Z", "until": "2027-01-07T23:00Z"}
      `)
    retired = with_flag(policy, "trading", "retired")
    expect run_on(retired, "check policy database --at 2027-01-07T20:30Z") == printed(0, [
      "Allowed: Thu 2027-01-07T20:30Z to Thu 2027-01-07T22:45Z",
      "  roll back by Thu 2027-01-07T22:15Z",
      "  exception CAB-2 lifts dollar-cutoff",
    ])
  })
}

test "no time is left out for holidays that only a retired system needs" with scenarios {
  with_tool(() => {
    calendar = `
      "tokyo": {"zone": "Asia/Tokyo", "first_year": 2026, "last_year": 2026,
                "holidays": ["2026-01-01"]},
      `
    gateway = `
      "yen-gateway": {"depends_on": ["ledger"], "retired": true, "windows": [
        {"calendar": "tokyo", "on": "business_days", "from": "20:00", "until": "24:00"}]},
      `
    freeze = `
      "yen-cutoff": {"systems": ["yen-gateway"], "when":
        {"calendar": "tokyo", "on": "business_days", "from": "14:00", "until": "15:00"}},
      `
    var policy = with_entry(bank_json(), "calendars", calendar)
    policy = with_entry(policy, "systems", gateway)
    policy = with_entry(policy, "freezes", freeze)
    expect run_on(policy, "next policy ledger --from 2027-01-07T12:00Z --until 2027-01-08T12:00Z")
      == printed(0, [
        "Window Thu 2027-01-07T18:00Z to Thu 2027-01-07T22:30Z",
        "  start by Thu 2027-01-07T20:15Z, roll back by Thu 2027-01-07T22:00Z",
        "Window Fri 2027-01-08T00:00Z to Fri 2027-01-08T06:00Z",
        "  start by Fri 2027-01-08T03:45Z, roll back by Fri 2027-01-08T05:30Z",
      ])
  })
}

test "a live system keeps its freezes, even if it's reached only through a retired one"
    with scenarios {
  with_tool(() => {
    policy = with_flag(bank_json(), "ledger", "retired")
    expect run_on(policy, "check policy database --at 2027-01-28T21:00Z") == printed(1, [
      "Rejected: Thu 2027-01-28T21:00Z to Thu 2027-01-28T23:15Z",
      "Freeze dollar-cutoff, on payments",
      "  chain: database -> ledger -> payments",
      "  Thu 2027-01-28T22:30Z to Thu 2027-01-28T23:15Z, starting in the observation",
    ])
  })
}

test "a chain goes the long way around a retired system, and through it only if it must"
    with scenarios {
  with_tool(() => {
    detour = `
      "router": {"depends_on": ["database", "trading"], "windows": [
        {"calendar": "london", "on": "every_day", "from": "00:00", "until": "24:00"}]},
      "gateway": {"depends_on": ["router"], "windows": [
        {"calendar": "london", "on": "every_day", "from": "00:00", "until": "24:00"}]},
      `
    (before, some(trading)) = bank_json().cut_text(`"trading": {`) else panic("it has trading")
    rerouted = before + `"trading": {` + trading.replace(`["database"]`, `["ledger", "gateway"]`)
    policy = with_flag(with_entry(rerouted, "systems", detour), "ledger", "retired")
    expect run_on(policy, "check policy database --at 2027-01-07T20:45Z") == printed(1, [
      "Rejected: Thu 2027-01-07T20:45Z to Thu 2027-01-07T23:00Z",
      "Freeze dollar-cutoff, on payments",
      "  chain: database -> ledger -> payments",
      "  Thu 2027-01-07T22:30Z to Thu 2027-01-07T23:00Z, starting in the rollback",
      "Freeze us-trading-hours, on trading",
      "  chain: database -> router -> gateway -> trading",
      "  Thu 2027-01-07T20:45Z to Thu 2027-01-07T21:00Z, starting in the rollout",
    ])
  })
}

const london_2026 = `
  "london-2026": {"zone": "Europe/London", "first_year": 2026, "last_year": 2026,
                  "holidays": ["2026-01-01", "2026-12-25"]},
  `

// Returns the example with a freeze on payments for one date of a calendar that ends with 2026.
fn bank_frozen_once(date: Str, from: Str, until: Str) -> Text {
  freeze = `
    "migration": {"systems": ["payments"], "when":
      {"calendar": "london-2026", "on": {"dates": ["DATE"]}, "from": "FROM", "until": "UNTIL"}},
    `
  with_entry(with_entry(bank_json(), "calendars", london_2026), "freezes", freeze)
    .replace("DATE", date)
    .replace("FROM", from)
    .replace("UNTIL", until)
}

test "a freeze and a window for one day last June leave this year's windows as they were"
    with scenarios {
  with_tool(() => {
    extra = `
      , {"calendar": "london-2026", "on": {"dates": ["2026-06-06"]},
         "from": "00:00", "until": "24:00"}
      `
    policy = bank_frozen_once("2026-06-06", "T-1 17:00", "T+1 09:00")
      .replace(`"D+1 06:00"}`, `"D+1 06:00"}` + each("", extra))
    expect run_on(policy, "next policy database --from 2027-01-07T12:00Z -n 2") == printed(0, [
      "Window Fri 2027-01-08T00:00Z to Fri 2027-01-08T05:00Z",
      "  start by Fri 2027-01-08T02:45Z, roll back by Fri 2027-01-08T04:30Z",
      "Window Sat 2027-01-09T00:00Z to Sat 2027-01-09T06:00Z",
      "  start by Sat 2027-01-09T03:45Z, roll back by Sat 2027-01-09T05:30Z",
    ])
  })
}

test "a freeze on a listed date keeps the plain days that take it past its calendar"
    with scenarios {
  with_tool(() => {
    policy = bank_frozen_once("2026-12-31", "00:00", "D+1 24:00")
    expect run_on(policy, "check policy payments --at 2027-01-01T23:00Z") == printed(1, [
      "Rejected: Fri 2027-01-01T23:00Z to Sat 2027-01-02T01:15Z",
      "Freeze migration, on payments",
      "  chain: payments",
      "  Fri 2027-01-01T23:00Z to Sat 2027-01-02T00:00Z, starting in the rollout",
    ])
  })
}

test "a freeze on a listed date needs holidays if its business days run off its calendar"
    with scenarios {
  with_tool(() => {
    (date, from, until) =
      each(("2026-12-31", "00:00", "T+1 09:00"), ("2026-01-02", "T-1 17:00", "24:00"))
    expect run_on(
      bank_frozen_once(date, from, until),
      "check policy payments --at 2027-01-09T12:00Z",
    )
      == printed(1, [
        "Rejected: Sat 2027-01-09T12:00Z to Sat 2027-01-09T14:15Z",
        "Calendar london-2026 needs another year's holidays, for payments",
        "  chain: payments",
        "  Sat 2027-01-09T12:00Z to Sat 2027-01-09T14:15Z, starting in the rollout",
      ])
  })
}

test "one listed date that runs off its calendar leaves out the times beyond its years"
    with scenarios {
  with_tool(() => {
    policy = bank_json()
      .replace(`["2027-02-13"]`, `["2027-02-13", "2027-12-31"]`)
      .replace("D+1 24:00", "T+1 09:00")
    expect run_on(policy, "next policy trading --from 2027-12-30T15:00Z --until 2028-01-02T00:00Z")
      == printed(0, [
        "Window Thu 2027-12-30T21:00Z to Fri 2027-12-31T00:00Z",
        "  start by Thu 2027-12-30T21:45Z, roll back by Thu 2027-12-30T23:30Z",
        "Some times were left out, because calendar new-york needs another year's holidays",
        "Some times were left out, because calendar london needs another year's holidays",
      ])
  })
}

test "a date that a window lists outside its months can't run off its calendar" with scenarios {
  with_tool(() => {
    always_open = `{"calendar": "london", "on": "every_day", "from": "00:00", "until": "24:00"}`
    extra = `
      , {"calendar": "london-2026", "on": {"dates": ["2026-06-06", "2026-12-31"]}, "months": [6],
         "from": "00:00", "until": "T+1 09:00"}
      `
    policy =
      with_entry(bank_json(), "calendars", london_2026).replace(always_open, always_open + extra)
    expect run_on(policy, "check policy payments --at 2027-01-09T12:00Z") == printed(0, [
      "Allowed: Sat 2027-01-09T12:00Z to Sat 2027-01-09T14:15Z",
      "  roll back by Sat 2027-01-09T13:45Z",
    ])
  })
}

test "a rejection names a short calendar once for each system that needs it" with scenarios {
  with_tool(() => {
    expect run_command("check bank ledger {lengths} --at 2028-01-10T20:00Z") == printed(1, [
      "Rejected: Mon 2028-01-10T20:00Z to Mon 2028-01-10T22:15Z",
      "Calendar new-york needs another year's holidays, for payments",
      "  chain: ledger -> payments",
      "  Mon 2028-01-10T20:00Z to Mon 2028-01-10T22:15Z, starting in the rollout",
      "Calendar london needs another year's holidays, for ledger",
      "  chain: ledger",
      "  Mon 2028-01-10T20:00Z to Mon 2028-01-10T22:15Z, starting in the rollout",
      "Calendar london needs another year's holidays, for payments",
      "  chain: ledger -> payments",
      "  Mon 2028-01-10T20:00Z to Mon 2028-01-10T22:15Z, starting in the rollout",
    ])
  })
}

// README.md explains this.
test "a June freeze that counts business days needs last year's holidays in January"
    with scenarios {
  with_tool(() => {
    freeze = `
      "half-year": {"systems": ["ledger"], "when": {"calendar": "london", "months": [6],
        "on": {"business_day_of_month": -1}, "from": "T-10 17:00", "until": "T+10 09:00"}},
      `
    policy = with_entry(bank_json(), "freezes", freeze)
    with_next_year = policy
      .replace(`"last_year": 2027`, `"last_year": 2028`)
      .replace(`"2027-01-01"`, `"2027-01-01", "2028-12-25"`)
    ask = "ask policy ledger --from 2027-01-07T12:00Z --until 2027-01-12T00:00Z"
    expect run_on(each(policy, with_next_year), ask) == printed(1, [
      "No exception can help from Thu 2027-01-07T12:00Z to Tue 2027-01-12T00:00Z",
      "Some times were left out, because calendar london needs another year's holidays",
    ])
    expect run_on(policy, "next policy ledger --from 2027-01-07T12:00Z -n 1") == printed(0, [
      "Window Fri 2027-01-15T18:00Z to Fri 2027-01-15T22:30Z",
      "  start by Fri 2027-01-15T20:15Z, roll back by Fri 2027-01-15T22:00Z",
      "Some times were left out, because calendar london needs another year's holidays",
    ])

    with_last_year = policy
      .replace(`"first_year": 2027`, `"first_year": 2026`)
      .replace(`"2027-01-01"`, `"2026-12-25", "2027-01-01"`)
    expect run_on(with_last_year, ask) == printed(0, [
      "Allowed: Thu 2027-01-07T18:00Z to Thu 2027-01-07T20:15Z",
      "  roll back by Thu 2027-01-07T19:45Z",
    ])
  })
}
