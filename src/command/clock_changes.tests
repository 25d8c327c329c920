// What the command says on the nights when the clocks change.
import server/scenarios
import ../main { printed, run_on, with_tool }

// Returns a policy for one system, cards, which may use two calendars in New York.
fn cards(windows: Str, freezes: Str = "") -> Text {
  `
    {"calendars": {
      "ny": {"zone": "America/New_York", "first_year": 2027, "last_year": 2028, "holidays": []},
      "fed": {"zone": "America/New_York", "first_year": 2027, "last_year": 2028, "holidays": []}},
     "systems": {"cards": {"windows": [WINDOWS]}},
     "freezes": {FREEZES}}
    `
    .replace("WINDOWS", windows)
    .replace("FREEZES", freezes)
}

test "a window closes at the jump if the clocks skip its end" with scenarios {
  with_tool(() => {
    policy = cards(
      `{"calendar": "ny", "on": {"weekdays": ["sat"]}, "from": "22:00", "until": "D+1 02:00"}`
    )
    expect run_on(policy, "next policy cards --from 2027-03-13T00:00Z --until 2027-03-15T00:00Z")
      == printed(0, [
        "Window Sun 2027-03-14T03:00Z to Sun 2027-03-14T07:00Z",
        "  start by Sun 2027-03-14T04:45Z, roll back by Sun 2027-03-14T06:30Z",
      ])
  })
}

test "a window opens at the jump, while a freeze keeps its longest reading" with scenarios {
  with_tool(() => {
    policy = cards(
      `{"calendar": "ny", "on": {"weekdays": ["sun"]}, "from": "02:45", "until": "06:00"}`,
      `
        "batch": {"systems": ["cards"], "when":
          {"calendar": "ny", "on": {"weekdays": ["sun"]}, "from": "00:00", "until": "02:30"}}
        `,
    )
    expect run_on(policy, "check policy cards --at 2027-03-14T07:00Z") == printed(1, [
      "Rejected: Sun 2027-03-14T07:00Z to Sun 2027-03-14T09:15Z",
      "Freeze batch, on cards",
      "  chain: cards",
      "  Sun 2027-03-14T07:00Z to Sun 2027-03-14T07:30Z, starting in the rollout",
    ])
  })
}

test "windows that touch on two calendars of a zone are one, as the clocks go back" with scenarios {
  with_tool(() => {
    policy = cards(`
      {"calendar": "ny", "on": {"weekdays": ["sat"]}, "from": "22:00", "until": "D+1 01:30"},
      {"calendar": "fed", "on": {"weekdays": ["sun"]}, "from": "01:30", "until": "06:00"}
      `)
    expect run_on(policy, "check policy cards --at 2027-11-07T05:00Z") == printed(0, [
      "Allowed: Sun 2027-11-07T05:00Z to Sun 2027-11-07T07:15Z",
      "  roll back by Sun 2027-11-07T06:45Z",
    ])

    // Toronto's clocks are the same, but it's another zone, so its window is joined in UTC.
    apart =
      policy.replace(`"fed": {"zone": "America/New_York"`, `"fed": {"zone": "America/Toronto"`)
    expect run_on(apart, "check policy cards --at 2027-11-07T05:00Z") == printed(1, [
      "Rejected: Sun 2027-11-07T05:00Z to Sun 2027-11-07T07:15Z",
      "Outside the allowed windows of cards",
      "  chain: cards",
      "  Sun 2027-11-07T05:30Z to Sun 2027-11-07T06:30Z, starting in the rollout",
    ])
  })
}
