// What the command says once a system is retired.
import server/scenarios { run_command, write_file }
import ../helpers { bank_json, bank_with_exceptions, with_entry, with_flag }
import ../main { printed, refused, run_on, with_tool }

test "a retired system can't be changed, even beside others" with scenarios {
  with_tool(() => {
    systems = each("trading", "ledger trading", "trading legder")
    command = each(
      "check policy {systems} --at 2027-01-07T19:00Z",
      "next policy {systems}",
      "ask policy {systems}",
    )
    expect run_on(with_flag(bank_json(), "trading", "retired"), command)
      == refused(`system "trading" is retired`)
  })
}

test "an unknown system is the one that's refused, if it comes before a retired one"
    with scenarios {
  with_tool(() => {
    policy = with_flag(bank_json(), "trading", "retired")
    expect run_on(policy, "ask policy ledger legder trading --from 2027-01-07T12:00Z")
      == refused(`there is no system named "legder"`)
  })
}

test "a retired system's entry and freezes are checked like any others" with scenarios {
  with_tool(() => {
    (path, rest) = each(
      ("systems.trading.windows[0]", `", "on": "every_day"`),
      ("freezes.us-trading-hours.when", `", "on": "business_days", "from": "09:30"`),
    )
    policy =
      with_flag(bank_json(), "trading", "retired").replace("new-york" + rest, "new-yrok" + rest)
    expect run_on(policy, "check policy database --at 2027-01-07T19:00Z")
      == refused("invalid policy: {path}: " + `there is no calendar named "new-yrok"`)
  })
}

test "a retired system's windows and freezes hold nothing up, even if it has none" with scenarios {
  with_tool(() => {
    always_open = `{"calendar": "new-york", "on": "every_day", "from": "00:00", "until": "24:00"}`
    policy =
      with_flag(bank_json(), "trading", "retired").replace(always_open, each(always_open, ""))
    expect run_on(policy, "next policy database --from 2027-01-07T12:00Z -n 2") == printed(0, [
      "Window Thu 2027-01-07T19:00Z to Thu 2027-01-07T22:30Z",
      "  start by Thu 2027-01-07T20:15Z, roll back by Thu 2027-01-07T22:00Z",
      "Window Fri 2027-01-08T00:00Z to Fri 2027-01-08T05:00Z",
      "  start by Fri 2027-01-08T02:45Z, roll back by Fri 2027-01-08T04:30Z",
    ])

    shared = policy.replace(`["ledger", "trading"]`, `["trading", "payments"]`)
    expect run_on(shared, "check policy database --at 2027-02-13T20:00Z") == printed(1, [
      "Rejected: Sat 2027-02-13T20:00Z to Sat 2027-02-13T22:15Z",
      "Freeze stress-test, on payments",
      "  chain: database -> ledger -> payments",
      "  Sat 2027-02-13T20:00Z to Sat 2027-02-13T22:15Z, starting in the rollout",
    ])
  })
}

test "a system whose `retired` is false still holds a change up" with scenarios {
  with_tool(() => {
    policy = with_flag(bank_json(), "trading", "retired", false)
    expect run_on(policy, "check policy database --at 2027-01-07T19:00Z") == printed(1, [
      "Rejected: Thu 2027-01-07T19:00Z to Thu 2027-01-07T21:15Z",
      "Freeze us-trading-hours, on trading",
      "  chain: database -> trading",
      "  Thu 2027-01-07T19:00Z to Thu 2027-01-07T21:00Z, starting in the rollout",
    ])
  })
}

test "a retired system's firm freeze doesn't cut an opening short" with scenarios {
  with_tool(() => {
    retired = with_flag(bank_json(), "trading", "retired")
    write_file("policy", with_flag(retired, "us-trading-hours", "firm"))
    period = "--from 2027-01-07T12:00Z --until 2027-01-07T23:30Z"
    expect run_command("ask policy database --rollout 2h --observe 1h --rollback 1h {period}")
      == printed(1, [
        "Ask for: Thu 2027-01-07T19:00Z to Thu 2027-01-07T23:00Z",
        "  roll back by Thu 2027-01-07T22:00Z",
        "Freeze dollar-cutoff, on payments",
        "  chain: database -> ledger -> payments",
        "  Thu 2027-01-07T22:30Z to Thu 2027-01-07T23:00Z, starting in the rollback",
      ])
  })
}

test "an exception to a retired system's freeze isn't named" with scenarios {
  with_tool(() => {
    policy = bank_with_exceptions(`
      "CAB-1": {"freeze": "us-trading-hours",
                "from": "2027-01-07T19:00Z", "until": "2027-01-07T21:00Z"},
      "CAB-2": {"freeze": "dollar-cutoff",
                "from": "2027-01-07T22:30Z", "until": "2027-01-07T23:00Z"}
      `)
    retired = with_flag(policy, "trading", "retired")
    expect run_on(retired, "check policy database --at 2027-01-07T20:30Z") == printed(0, [
      "Allowed: Thu 2027-01-07T20:30Z to Thu 2027-01-07T22:45Z",
      "  roll back by Thu 2027-01-07T22:15Z",
      "  exception CAB-2 lifts dollar-cutoff",
    ])
  })
}

test "no time is left out for holidays that only a retired system needs" with scenarios {
  with_tool(() => {
    calendar = `
      "tokyo": {"zone": "Asia/Tokyo", "first_year": 2026, "last_year": 2026,
                "holidays": ["2026-01-01"]},
      `
    gateway = `
      "yen-gateway": {"depends_on": ["ledger"], "retired": true, "windows": [
        {"calendar": "tokyo", "on": "business_days", "from": "20:00", "until": "24:00"}]},
      `
    freeze = `
      "yen-cutoff": {"systems": ["yen-gateway"], "when":
        {"calendar": "tokyo", "on": "business_days", "from": "14:00", "until": "15:00"}},
      `
    var policy = with_entry(bank_json(), "calendars", calendar)
    policy = with_entry(policy, "systems", gateway)
    policy = with_entry(policy, "freezes", freeze)
    expect run_on(policy, "next policy ledger --from 2027-01-07T12:00Z --until 2027-01-08T12:00Z")
      == printed(0, [
        "Window Thu 2027-01-07T18:00Z to Thu 2027-01-07T22:30Z",
        "  start by Thu 2027-01-07T20:15Z, roll back by Thu 2027-01-07T22:00Z",
        "Window Fri 2027-01-08T00:00Z to Fri 2027-01-08T06:00Z",
        "  start by Fri 2027-01-08T03:45Z, roll back by Fri 2027-01-08T05:30Z",
      ])
  })
}

test "a live system keeps its freezes, even if it's reached only through a retired one"
    with scenarios {
  with_tool(() => {
    policy = with_flag(bank_json(), "ledger", "retired")
    expect run_on(policy, "check policy database --at 2027-01-28T21:00Z") == printed(1, [
      "Rejected: Thu 2027-01-28T21:00Z to Thu 2027-01-28T23:15Z",
      "Freeze dollar-cutoff, on payments",
      "  chain: database -> ledger -> payments",
      "  Thu 2027-01-28T22:30Z to Thu 2027-01-28T23:15Z, starting in the observation",
    ])
  })
}

test "a chain goes the long way around a retired system, and through it only if it must"
    with scenarios {
  with_tool(() => {
    detour = `
      "router": {"depends_on": ["database", "trading"], "windows": [
        {"calendar": "london", "on": "every_day", "from": "00:00", "until": "24:00"}]},
      "gateway": {"depends_on": ["router"], "windows": [
        {"calendar": "london", "on": "every_day", "from": "00:00", "until": "24:00"}]},
      `
    (before, some(trading)) = bank_json().cut_text(`"trading": {`) else panic("it has trading")
    rerouted = before + `"trading": {` + trading.replace(`["database"]`, `["ledger", "gateway"]`)
    policy = with_flag(with_entry(rerouted, "systems", detour), "ledger", "retired")
    expect run_on(policy, "check policy database --at 2027-01-07T20:45Z") == printed(1, [
      "Rejected: Thu 2027-01-07T20:45Z to Thu 2027-01-07T23:00Z",
      "Freeze dollar-cutoff, on payments",
      "  chain: database -> ledger -> payments",
      "  Thu 2027-01-07T22:30Z to Thu 2027-01-07T23:00Z, starting in the rollback",
      "Freeze us-trading-hours, on trading",
      "  chain: database -> router -> gateway -> trading",
      "  Thu 2027-01-07T20:45Z to Thu 2027-01-07T21:00Z, starting in the rollout",
    ])
  })
}
