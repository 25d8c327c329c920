import ./helpers { at, bank_json, between, with_flag }

fn bank() -> Policy { Policy.parse(bank_json()) }

fn change_to(system: Str) -> Change {
  Change { systems: [system], rollout: 45, observation: 60, rollback: 30 }
}

fn open_spans(search: Search) -> List<Span> {
  search.windows.map(window => Span { start: window.opens, end: window.closes })
}

test "the next windows suit the database and all that depends on it" {
  search = next_windows(
    bank(),
    change_to("database"),
    at("2027-01-07 12:00"),
    at("2028-06-01 00:00"),
    4,
    none,
  )
  expect open_spans(search) == [
    between("2027-01-08 00:00", "2027-01-08 05:00"),
    between("2027-01-09 00:00", "2027-01-09 06:00"),
    between("2027-01-09 18:00", "2027-01-10 06:00"),
    between("2027-01-10 18:00", "2027-01-11 00:00"),
  ]
  expect search.short_calendars == []
}

test "only the exception's hours are open at the month's end" {
  search = next_windows(
    bank(),
    change_to("ledger"),
    at("2027-01-28 12:00"),
    at("2027-02-01 21:00"),
    5,
    none,
  )
  expect open_spans(search) == [
    between("2027-01-30 20:00", "2027-01-31 00:00"),
    between("2027-02-01 18:00", "2027-02-01 21:00"),
  ]
}

test "a start is rejected if only the last minute of its rollback meets an inherited freeze" {
  expect check(bank(), change_to("ledger"), at("2027-01-07 20:15"), none) == []
  expect check(bank(), change_to("ledger"), at("2027-01-07 20:16"), none) == [
    Objection {
      cause: :freeze("dollar-cutoff"),
      chain: ["ledger", "payments"],
      minutes: [between("2027-01-07 22:30", "2027-01-07 22:31")],
    },
  ]
}

test "nothing is offered past a calendar's last year, and the calendar is named" {
  search = next_windows(
    bank(),
    change_to("trading"),
    at("2027-12-31 21:00"),
    at("2028-06-01 00:00"),
    1,
    none,
  )
  expect open_spans(search) == [between("2027-12-31 21:00", "2028-01-01 05:00")]
  expect search.short_calendars == ["new-york"]
}

// Cairo's clocks skip the midnight at which this weekend begins, and go back at another.
test "two windows that touch are one, even where the clocks change" {
  policy = Policy.parse(`
    {"calendars": {"cairo": {"zone": "Africa/Cairo", "first_year": 2027, "last_year": 2027,
                             "weekend": ["fri", "sat"], "holidays": []}},
     "systems": {"cards": {"windows": [
      {"calendar": "cairo", "on": "business_days", "from": "18:00", "until": "24:00"},
      {"calendar": "cairo", "on": "non_business_days", "from": "00:00", "until": "24:00"}]}},
     "freezes": {}}
    `)
  weekend = each(
    between("2027-04-29 16:00", "2027-05-01 21:00"),
    between("2027-10-28 15:00", "2027-10-30 22:00"),
  )
  search = next_windows(policy, change_to("cards"), weekend.start - 60, weekend.end + 60, 5, none)
  expect open_spans(search) == [weekend]
}

test "a system that the policy lacks is refused" {
  expect exceptions_used(bank(), change_to("legder"), [], none) fails UnknownSystem {
    name: "legder",
  }

  expect ask(bank(), change_to("legder"), 0, 1000, none) fails UnknownSystem { name: "legder" }
  expect check(bank(), change_to("legder"), 0, none) fails UnknownSystem { name: "legder" }
  expect next_windows(bank(), change_to("legder"), 0, 1000, 1, none) fails UnknownSystem {
    name: "legder",
  }
}

// Returns the reason that each of the calls gives for refusing the change.
fn refusals(policy: Policy, change: Change) -> List<Text> {
  var reasons = List<Text>()
  _ = next_windows(policy, change, 0, 1000, 1, none) catch e { reasons.push("{e}") }
  _ = check(policy, change, 0, none) catch e { reasons.push("{e}") }
  _ = ask(policy, change, 0, 1000, none) catch e { reasons.push("{e}") }
  _ = exceptions_used(policy, change, [], none) catch e { reasons.push("{e}") }
  check_systems(policy, change) catch e { reasons.push("{e}") }
  reasons
}

test "every call says that a retired system is retired" {
  policy = Policy.parse(with_flag(bank_json(), "trading", "retired"))
  change = Change { ..change_to("ledger"), systems: ["ledger", "trading"] }
  expect refusals(policy, change) == List.filled(5, Text(`system "trading" is retired`))

  expect check_systems(policy, change) fails RetiredSystem { name: "trading" }
  expect check_systems(policy, change_to("legder")) fails UnknownSystem { name: "legder" }
  expect check_systems(policy, change_to("ledger")) succeeds
}

test "any times and lengths get an answer" (
  from: Minute,
  until: Minute,
  rollback: changes.Minutes,
) {
  change = Change { ..change_to("database"), rollback }
  for window in next_windows(bank(), change, from, until, 3, none).windows {
    expect check(bank(), change, window.latest_start, none) == []
  }

  _ = check(bank(), change, from, none)
  _ = ask(bank(), change, from, until, none)
  _ = exceptions_used(bank(), change, [Span { start: from, end: until }], none)
}

test "a freeze that no other year's days could bring here doesn't ask for their holidays" {
  (when, start) = each(
    (`"business_days", "months": [6], "from": "D-30 00:00", "until": "D+14 00:00"`, "2027-01-08"),
    (`"business_days", "months": [6], "from": "D-30 00:00", "until": "D+14 00:00"`, "2027-12-10"),
    (`{"business_day_of_month": 5}, "from": "T-3 00:00", "until": "17:00"`, "2027-12-30"),
    (`{"business_day_of_month": -3}, "from": "00:00", "until": "T+2 17:00"`, "2027-01-04"),
    (`{"weekdays": ["wed"]}, "from": "D-1 00:00", "until": "17:00"`, "2027-12-31"),
    (`"business_days", "from": "D-1 00:00", "until": "D-1 17:00"`, "2027-12-31"),
  )
  policy = Policy.parse(
    `
      {"calendars": {"c": {"zone": "UTC", "first_year": 2027, "last_year": 2027, "holidays": []}},
       "systems": {"cards": {"windows": [
        {"calendar": "c", "on": "every_day", "from": "00:00", "until": "24:00"}]}},
       "freezes": {"f": {"systems": ["cards"], "when": {"calendar": "c", "on": WHEN}}}}
      `.replace("WHEN", when)
  )
  expect check(policy, change_to("cards"), at("{start} 12:00"), none) == []
}

// Last year's last day reaches to 01:30 on 28 March, which London's clocks skip at 01:00 in UTC.
test "another year's freeze could last until its longest reading, and its window until the jump" {
  late =
    `{"calendar": "c", "on": "every_day", "months": [12], "from": "00:00", "until": "D+87 01:30"}`
  (window, freeze, known_from) = each(
    ("", `"f": {"systems": ["cards"], "when": LATE}`, "2027-03-28 01:30"),
    ("LATE,", "", "2027-03-28 01:00"),
  )
  policy = Policy.parse(
    `
      {"calendars": {"c": {"zone": "Europe/London", "first_year": 2027, "last_year": 2027,
                           "holidays": []}},
       "systems": {"cards": {"windows": [WINDOW
        {"calendar": "c", "on": "every_day", "from": "00:00", "until": "24:00"}]}},
       "freezes": {FREEZE}}
      `
      .replace("WINDOW", window)
      .replace("FREEZE", freeze)
      .replace("LATE", late)
  )
  search = next_windows(
    policy,
    change_to("cards"),
    at("2027-03-27 00:00"),
    at("2027-03-29 00:00"),
    5,
    none,
  )
  expect open_spans(search) == [between(known_from, "2027-03-29 00:00")]
}

test "listed dates keep their minutes even past the first and last years that there are" {
  (date, from, until, day, start, end) = each(
    ("9998-12-31", "D+365 12:00", "D+365 24:00", "9999-12-31", "03:00", "15:00"),
    ("9998-12-31", "D+365 12:00", "D+3652424 24:00", "9999-12-31", "03:00", "23:59"),
    ("0001-01-01", "D-3652424 00:00", "D-366 12:00", "0000-01-01", "00:00", "02:42"),
  )
  policy = Policy.parse(
    `
      {"calendars": {"c": {"zone": "Asia/Tokyo", "first_year": YEAR, "last_year": YEAR,
                           "holidays": []}},
       "systems": {"cards": {"windows": [{"calendar": "c", "on": {"dates": ["DATE"]},
                                          "from": "D-3652424 00:00", "until": "D+3652424 24:00"}]}},
       "freezes": {"f": {"systems": ["cards"], "when":
        {"calendar": "c", "on": {"dates": ["DATE"]}, "from": "FROM", "until": "UNTIL"}}}}
      `
      .replace("YEAR", if date.starts_with("9998") { "9998" } else { "1" })
      .replace("DATE", date)
      .replace("FROM", from)
      .replace("UNTIL", until)
  )
  a_day = Change { systems: ["cards"], rollout: 24 * 60 - 1, observation: 0, rollback: 0 }
  frozen = between("{day} {start}", "{day} {end}")
  expect check(policy, a_day, at("{day} 00:00"), none)
    == [Objection { cause: :freeze("f"), chain: ["cards"], minutes: [frozen] }]
}

test "an exception for one change applies only under exactly that name" {
  tied = Policy.parse(bank_json().replace(`"freeze":`, `"change": "CHG-7", "freeze":`))
  (change, start) = (change_to("ledger"), at("2027-01-30 20:00"))
  expect check(tied, change, start, "CHG-7") == []
  expect check(tied, change, start, none).size == 1

  other = each("CHG-70", "CHG-", "chg-7", "CHG-7 ", "")
  expect check(tied, change, start, other).size == 1
  expect check(bank(), change, start, other) == []
}

test "no exception is asked for where a freeze that could be lifted lacks its holidays" {
  (from, until) = (at("2027-12-31 23:00"), at("2028-01-02 00:00"))
  weekly = Policy.parse(bank_json().replace(`{"dates": ["2027-02-13"]}`, `{"weekdays": ["sun"]}`))
  expect ask(weekly, change_to("trading"), from, until, none) == Inquiry {
    advice: :no_help(between("2027-12-31 23:00", "2028-01-01 00:00")),
    short_calendars: ["new-york", "london"],
  }
}
