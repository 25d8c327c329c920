// How the command uses exceptions, and which ones `ask` says to ask for.
import server/scenarios { run_command }
import ../helpers { bank_json, bank_with_exceptions, with_flag }
import ../main { lengths, printed, refused, run_on, with_tool }

const month_end = "--from 2027-01-29T12:00Z --until 2027-01-31T12:00Z"

const many_exceptions = `
  "CAB-5": {"freeze": "month-end", "from": "2027-01-30T21:00Z", "until": "2027-01-31T00:00Z"},
  "CAB-2": {"freeze": "month-end", "change": "CHG-7",
            "from": "2027-01-30T20:00Z", "until": "2027-01-30T21:30Z"},
  "CAB-3": {"freeze": "month-end", "change": "CHG-70",
            "from": "2027-01-30T18:00Z", "until": "2027-01-30T23:00Z"},
  "CAB-4": {"freeze": "dollar-cutoff", "from": "2027-01-30T00:00Z", "until": "2027-01-31T00:00Z"},
  "CAB-6": {"freeze": "month-end", "change": "CHG-8",
            "from": "2027-01-31T00:00Z", "until": "2027-01-31T01:00Z"},
  "CAB-7": {"freeze": "us-trading-hours", "from": "2027-01-07T00:00Z", "until": "2027-02-07T00:00Z"}
  `

test "--change brings in that change's exceptions, and may be any name" with scenarios {
  with_tool(() => {
    policy = bank_json().replace(`"freeze":`, `"change": "CHG-7", "freeze":`)
    command = each(
      "check policy ledger --at 2027-01-30T20:00Z",
      "next policy ledger --from 2027-01-30T00:00Z --until 2027-02-01T00:00Z",
    )
    expect run_on(policy, "{command} --change CHG-7").exit_code == 0
    expect run_on(policy, "{command} --change CHG-8").exit_code == 1
    expect run_on(policy, command).exit_code == 1
  })
}

test "an exception to a firm freeze is refused, whichever change it's for" with scenarios {
  with_tool(() => {
    policy = bank_with_exceptions(`
      "CAB-9": {"freeze": "dollar-cutoff", "change": "CHG-9",
                "from": "2027-01-07T22:30Z", "until": "2027-01-07T23:00Z"}
      `)
    firm = with_flag(policy, "dollar-cutoff", "firm")
    expect run_on(firm, "check policy trading --at 2027-01-09T20:00Z")
      == refused("invalid policy: exceptions.CAB-9: freeze dollar-cutoff is firm")
  })
}

test "an allowed time or a window names the exceptions that it uses" with scenarios {
  with_tool(() => {
    policy = bank_with_exceptions(many_exceptions)
    expect run_on(policy, "check policy ledger --change CHG-7 --at 2027-01-30T20:00Z")
      == printed(0, [
        "Allowed: Sat 2027-01-30T20:00Z to Sat 2027-01-30T22:15Z",
        "  roll back by Sat 2027-01-30T21:45Z",
        "  exception CAB-5 lifts month-end",
        "  exception CAB-2 lifts month-end",
      ])
    expect run_on(policy, "next policy ledger --change CHG-8 --from 2027-01-29T12:00Z -n 2")
      == printed(0, [
        "Window Sat 2027-01-30T21:00Z to Sun 2027-01-31T01:00Z",
        "  start by Sat 2027-01-30T22:45Z, roll back by Sun 2027-01-31T00:30Z",
        "  exception CAB-5 lifts month-end",
        "  exception CAB-6 lifts month-end",
        "Window Mon 2027-02-01T18:00Z to Mon 2027-02-01T22:30Z",
        "  start by Mon 2027-02-01T20:15Z, roll back by Mon 2027-02-01T22:00Z",
      ])
  })
}

test "a rejection names no exception, even if one lifts part of the time" with scenarios {
  with_tool(() => {
    expect run_command("check bank ledger {lengths} --at 2027-01-30T19:59Z") == printed(1, [
      "Rejected: Sat 2027-01-30T19:59Z to Sat 2027-01-30T22:14Z",
      "Freeze month-end, on ledger",
      "  chain: ledger",
      "  Sat 2027-01-30T19:59Z to Sat 2027-01-30T20:00Z, starting in the rollout",
    ])
  })
}

test "ask prints what check does, if nothing needs lifting" with scenarios {
  with_tool(() => {
    expect run_on(
      bank_with_exceptions(many_exceptions),
      "ask policy ledger {month_end} --zone America/New_York",
    )
      == printed(0, [
        "Allowed: Sat 2027-01-30T16:00-05:00 to Sat 2027-01-30T18:15-05:00",
        "  roll back by Sat 2027-01-30T17:45-05:00",
        "  exception CAB-5 lifts month-end",
      ])

    // This period runs past the calendars' years, which check wouldn't mention.
    expect run_command("ask bank database {lengths} --from 2027-01-07T12:00Z")
      == run_command("check bank database {lengths} --at 2027-01-08T00:00Z")
  })
}

test "ask makes the most of the change's own exceptions" with scenarios {
  with_tool(() => {
    policy = bank_with_exceptions(`
      "CAB-2": {"freeze": "month-end", "change": "CHG-7",
                "from": "2027-01-30T20:00Z", "until": "2027-01-30T21:30Z"},
      "CAB-3": {"freeze": "month-end", "change": "CHG-70",
                "from": "2027-01-30T18:00Z", "until": "2027-01-30T23:00Z"}
      `)
    firm = with_flag(policy, "dollar-cutoff", "firm")
    expect run_on(firm, "ask policy ledger --change CHG-7 {month_end}") == printed(1, [
      "Ask for: Sat 2027-01-30T19:15Z to Sat 2027-01-30T21:30Z",
      "  roll back by Sat 2027-01-30T21:00Z",
      "  exception CAB-2 lifts month-end",
      "Freeze month-end, on ledger",
      "  chain: ledger",
      "  Sat 2027-01-30T19:15Z to Sat 2027-01-30T20:00Z, starting in the rollout",
    ])
  })
}

test "ask counts a minute for each freeze in the way" with scenarios {
  with_tool(() => {
    policy =
      with_flag(with_flag(bank_json(), "us-trading-hours", "firm"), "month-end", "firm", false)
    expect run_on(policy, "ask policy ledger --from 2027-01-29T21:00Z --until 2027-01-30T02:00Z")
      == printed(1, [
        "Ask for: Fri 2027-01-29T23:45Z to Sat 2027-01-30T02:00Z",
        "  roll back by Sat 2027-01-30T01:30Z",
        "Freeze dollar-cutoff, on payments",
        "  chain: ledger -> payments",
        "  Fri 2027-01-29T23:45Z to Sat 2027-01-30T00:00Z, starting in the rollout",
        "Freeze month-end, on ledger",
        "  chain: ledger",
        "  Fri 2027-01-29T23:45Z to Sat 2027-01-30T02:00Z, starting in the rollout",
      ])
  })
}

test "ask finds the year's one long night, and says what was left out" with scenarios {
  with_tool(() => {
    expect run_command(
      "ask bank database --rollout 6h --observe 4h --rollback 3h --from 2027-01-07T12:00Z"
    )
      == printed(1, [
        "Ask for: Sat 2027-10-30T17:00Z to Sun 2027-10-31T06:00Z",
        "  roll back by Sun 2027-10-31T03:00Z",
        "Freeze month-end, on ledger",
        "  chain: database -> ledger",
        "  Sat 2027-10-30T17:00Z to Sun 2027-10-31T06:00Z, starting in the rollout",
        "Some times were left out, because calendar new-york needs another year's holidays",
        "Some times were left out, because calendar london needs another year's holidays",
      ])
  })
}

test "if no exception can help, ask gives the first of the longest openings, if there's one"
    with scenarios {
  with_tool(() => {
    policy = with_flag(bank_json(), "dollar-cutoff", "firm")
    until = each("01:00", "01:30")
    expect run_on(policy, "ask policy ledger --from 2027-01-07T21:00Z --until 2027-01-08T{until}Z")
      == printed(1, [
        "No exception can help from Thu 2027-01-07T21:00Z to Fri 2027-01-08T{until}Z",
        "  longest opening: Thu 2027-01-07T21:00Z to Thu 2027-01-07T22:30Z",
      ])
    expect run_command("ask bank payments {lengths} --from 2028-02-01T00:00Z") == printed(1, [
      "No exception can help from Tue 2028-02-01T00:00Z to Thu 2029-02-01T00:00Z",
      "Some times were left out, because calendar new-york needs another year's holidays",
      "Some times were left out, because calendar london needs another year's holidays",
    ])
  })
}

test "ask refuses the mistakes that next does, and a count" with scenarios {
  with_tool(() => {
    expect run_command("ask bank ledger {lengths} -n 2").exit_code == 2
    mistake = each(
      "nowhere ledger",
      "empty ledger",
      "bank legder",
      "bank ledger --zone Mars",
      "bank ledger --from 2027-01-09T00:00Z --until 2027-01-09T00:00Z",
    )
    refusal = run_command("ask {mistake} {lengths}")
    expect refusal.exit_code == 2 and refusal == run_command("next {mistake} {lengths}")
  })
}

// README.md tells this story.
test "a change is allowed once it's granted just what ask listed, and no other is" with scenarios {
  with_tool(() => {
    ask = "ask policy ledger --change CHG-7 --from 2027-01-29T21:00Z --until 2027-01-30T02:00Z"
    expect run_on(bank_json(), ask).stdout.starts_with("Ask for: Fri 2027-01-29T23:45Z")

    granted = bank_with_exceptions(`
      "CAB-1043": {"freeze": "dollar-cutoff", "change": "CHG-7",
                   "from": "2027-01-29T23:45Z", "until": "2027-01-30T00:00Z"},
      "CAB-1044": {"freeze": "month-end", "change": "CHG-7",
                   "from": "2027-01-29T23:45Z", "until": "2027-01-30T02:00Z"}
      `)
    check = "check policy ledger --at 2027-01-29T23:45Z"
    expect run_on(granted, each(ask, "{check} --change CHG-7")) == printed(0, [
      "Allowed: Fri 2027-01-29T23:45Z to Sat 2027-01-30T02:00Z",
      "  roll back by Sat 2027-01-30T01:30Z",
      "  exception CAB-1043 lifts dollar-cutoff",
      "  exception CAB-1044 lifts month-end",
    ])
    expect run_on(granted, "{check} --change CHG-8") == run_on(bank_json(), check)
  })
}
