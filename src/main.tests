// Runs the real main on a simulated machine. This file has the helpers for that, and the tests of
// `next`, `check` and the options. Each other subject has a file in command/.
import server/scenarios { CommandResult, run_command, write_file }
import ./helpers { bank_json }

pub const lengths = "--rollout 45m --observe 1h --rollback 30m"

// The machine has the example in a file named "bank", and a policy with no sections in "empty".
pub fn with_tool(scene: fn()) {
  source = bank_json()
  scenarios.run(main, autostart: false, files: [("bank", source[..]), ("empty", "\{}")], scene)
}

// Runs the command with `lengths`, after writing a file named "policy".
pub fn run_on(policy: Str, command: Str) -> CommandResult {
  write_file("policy", policy)
  run_command("{command} {lengths}")
}

pub fn printed(exit_code: u8, lines: [Str]) -> CommandResult {
  CommandResult { exit_code, stdout: "{lines.join("\n")}\n" }
}

pub fn refused(message: Str) -> CommandResult {
  CommandResult { exit_code: 2, stderr: "change-windows: {message}\n" }
}

test "next lists windows, in any zone" with scenarios {
  with_tool(() => {
    expect run_command("next bank database {lengths} --from 2027-01-07T12:00Z -n 2") == printed(0, [
      "Window Fri 2027-01-08T00:00Z to Fri 2027-01-08T05:00Z",
      "  start by Fri 2027-01-08T02:45Z, roll back by Fri 2027-01-08T04:30Z",
      "Window Sat 2027-01-09T00:00Z to Sat 2027-01-09T06:00Z",
      "  start by Sat 2027-01-09T03:45Z, roll back by Sat 2027-01-09T05:30Z",
    ])
    expect run_command(
      "next bank ledger trading {lengths} --from 2027-01-29T09:00+09:00 -n 1 --zone Asia/Tokyo"
    )
      == printed(0, [
        "Window Sun 2027-01-31T05:00+09:00 to Sun 2027-01-31T09:00+09:00",
        "  start by Sun 2027-01-31T06:45+09:00, roll back by Sun 2027-01-31T08:30+09:00",
        "  exception CAB-1042 lifts month-end",
      ])
  })
}

test "next exits with 1 if there's no window, and says if a calendar is why" with scenarios {
  with_tool(() => {
    expect run_command(
      "next bank ledger {lengths} --from 2027-02-13T00:00Z --until 2027-02-15T00:00Z"
    ) == printed(1, ["No window from Sat 2027-02-13T00:00Z to Mon 2027-02-15T00:00Z"])
    expect run_command("next bank payments {lengths} --from 2028-02-01T00:00Z") == printed(1, [
      "No window from Tue 2028-02-01T00:00Z to Thu 2029-02-01T00:00Z",
      "Some times were left out, because calendar new-york needs another year's holidays",
      "Some times were left out, because calendar london needs another year's holidays",
    ])
  })
}

test "next offers nothing if the period ends a minute too soon for the rollback" with scenarios {
  with_tool(() => {
    expect run_command(
      "next bank ledger {lengths} --from 2027-02-13T00:00Z --until 2027-02-15T02:14Z"
    ) == printed(1, ["No window from Sat 2027-02-13T00:00Z to Mon 2027-02-15T02:14Z"])
  })
}

test "the search starts at the next whole minute, by default" {
  expect searched_period(none, none, Moment.from_ms(60_000))
    == Span { start: 1, end: 1 + 366 * 1440 }
  expect searched_period(none, none, Moment.from_ms(60_001)).start == 2
}

test "check allows a time, or names all that's in its way" with scenarios {
  with_tool(() => {
    expect run_command("check bank database {lengths} --at 2027-01-09T20:45Z") == printed(0, [
      "Allowed: Sat 2027-01-09T20:45Z to Sat 2027-01-09T23:00Z",
      "  roll back by Sat 2027-01-09T22:30Z",
    ])
    expect run_command("check bank database {lengths} --at 2027-01-28T20:45Z") == printed(1, [
      "Rejected: Thu 2027-01-28T20:45Z to Thu 2027-01-28T23:00Z",
      "Freeze dollar-cutoff, on payments",
      "  chain: database -> ledger -> payments",
      "  Thu 2027-01-28T22:30Z to Thu 2027-01-28T23:00Z, starting in the rollback",
      "Freeze us-trading-hours, on trading",
      "  chain: database -> trading",
      "  Thu 2027-01-28T20:45Z to Thu 2027-01-28T21:00Z, starting in the rollout",
      "Freeze month-end, on ledger",
      "  chain: database -> ledger",
      "  Thu 2027-01-28T20:45Z to Thu 2027-01-28T23:00Z, starting in the rollout",
    ])
    expect run_command("check bank ledger {lengths} --at 2027-01-10T05:15Z") == printed(1, [
      "Rejected: Sun 2027-01-10T05:15Z to Sun 2027-01-10T07:30Z",
      "Outside the allowed windows of ledger",
      "  chain: ledger",
      "  Sun 2027-01-10T06:00Z to Sun 2027-01-10T07:30Z, starting in the observation",
    ])
    expect run_command("check bank trading {lengths} --at 2028-01-10T05:00Z") == printed(1, [
      "Rejected: Mon 2028-01-10T05:00Z to Mon 2028-01-10T07:15Z",
      "Calendar new-york needs another year's holidays, for trading",
      "  chain: trading",
      "  Mon 2028-01-10T05:00Z to Mon 2028-01-10T07:15Z, starting in the rollout",
    ])
  })
}

test "a rejection names the freezes first, and then the windows that are shut" with scenarios {
  with_tool(() => {
    expect run_command("check bank database {lengths} --at 2027-01-28T18:30Z") == printed(1, [
      "Rejected: Thu 2027-01-28T18:30Z to Thu 2027-01-28T20:45Z",
      "Freeze us-trading-hours, on trading",
      "  chain: database -> trading",
      "  Thu 2027-01-28T18:30Z to Thu 2027-01-28T20:45Z, starting in the rollout",
      "Freeze month-end, on ledger",
      "  chain: database -> ledger",
      "  Thu 2027-01-28T18:30Z to Thu 2027-01-28T20:45Z, starting in the rollout",
      "Outside the allowed windows of database",
      "  chain: database",
      "  Thu 2027-01-28T18:30Z to Thu 2027-01-28T19:00Z, starting in the rollout",
    ])
  })
}

test "a mistake exits with 2" with scenarios {
  with_tool(() => {
    expect run_command("next nowhere ledger {lengths}")
      == refused(`"nowhere": no such file or folder`)
    expect run_command("next empty ledger {lengths}")
      == refused("invalid policy: calendars: is needed")
    expect run_command("next bank legder {lengths}") == refused(`there is no system named "legder"`)
    expect run_command("next bank ledger {lengths} --zone Mars")
      == refused(`there is no zone named "Mars"`)
    expect run_command(
      "next bank ledger {lengths} --from 2027-01-09T00:00Z --until 2027-01-09T00:00Z"
    ) == refused("--until must be after the search starts")
    expect run_command("check bank ledger {lengths} --at 9999-12-31T23:00Z")
      == refused("the change would end after the year 9999")
    expect run_command("next bank ledger --rollout 1h --observe 1h")
      == refused("--rollback is needed (see --help)")
    expect run_command("next bank ledger --rollout 1h --observe 1h --rollback 90s")
      == refused("--rollback: must be whole minutes, up to 10,000 years (see --help)")
    expect run_command("next bank ledger --rollout 0s --observe 1h --rollback 1h")
      == refused("--rollout: must be at least a minute (see --help)")
  })
}
