import ./helpers { bank_json }

// Returns what's wrong with the example once `original` is replaced.
fn mistake(original: Str, replacement: Str) -> Text {
  _ = Policy.parse(bank_json().replace(original, replacement)) catch e { return "{e}" }
  "accepted"
}

test "the example is read" {
  policy = Policy.parse(bank_json())
  expect policy.draft.systems.keys() == ["database", "ledger", "payments", "trading"]
  expect policy.draft.freezes["month-end"].when.on == :business_day_of_month(-1)
}

test "a name that refers to nothing is refused" {
  expect mistake(`["ledger"],`, `["legder"],`)
    == `systems.payments.depends_on: there is no system named "legder"`
  expect mistake(`["payments"]`, `["pay"]`)
    == `freezes.dollar-cutoff.systems: there is no system named "pay"`
  expect mistake(`"freeze": "month-end"`, `"freeze": "year-end"`)
    == `exceptions.CAB-1042: there is no freeze named "year-end"`
  expect mistake(`"new-york": {`, `"nyc": {`)
    == `systems.trading.windows[0]: there is no calendar named "new-york"`
  expect mistake(`"london", "on": {`, `"paris", "on": {`)
    == `freezes.month-end.when: there is no calendar named "paris"`
  expect mistake("Europe/London", "London") == `calendars.london: there is no zone named "London"`
}

// These are the first parts of all the names that are for places.
const areas = "Africa America Antarctica Arctic Asia Atlantic Australia Europe Indian Pacific"
  + " Brazil Canada Chile Mexico US"

test "of all the zones that there are, a calendar may have just UTC and those of places" {
  for name in tzdata.names() {
    is_place = areas.words().any(area => name.starts_with("{area}/"))
    expect mistake("America/New_York", name)
      == if is_place or name is "UTC" | "Etc/UTC" {
        "accepted"
      } else {
        `calendars.new-york: zone "NAME" doesn't name a place`.replace("NAME", name)
      }
  }
}

test "a zone that doesn't exist is called unknown, whatever its name looks like" {
  name = each("est", "utc", "etc/GMT-5", "Etc/GMT-50", "America/Gotham", "")
  expect mistake("America/New_York", name)
    == `calendars.new-york: there is no zone named "NAME"`.replace("NAME", name)
}

test "a slip that would hide a freeze is refused" {
  expect mistake(`"stress-test"`, `"month-end"`) == "freezes.month-end: appears twice"
  expect mistake("depends_on", "depends")
    == "systems.ledger.depends: line 26: depends isn't allowed here. Did you mean depends_on?"
  expect mistake(`"until": "19:00"`, `"until": "01:00"`)
    == "freezes.dollar-cutoff.when: `until` must always be after `from`. For the next day, write D+1"
  expect mistake(`["payments"]`, "[]") == "freezes.dollar-cutoff.systems: can't be empty"
  expect mistake(`["2027-02-13"]`, "[]") == "freezes.stress-test.when.on.dates: can't be empty"
  expect mistake("2027-02-13", "2072-02-13")
    == "freezes.stress-test.when: 2072-02-13 is outside the years of its calendar"
  expect mistake("2027-12-28", "2072-12-28") == "calendars.london: a holiday is outside its years"
  expect mistake(": -1}", ": 0}")
    == "freezes.month-end.when.on.business_day_of_month: must be 1 to 31, or -1 to -31 from the end"
}

test "a freeze needs one day, and all the dates that it lists, but a window needs neither" {
  no_day = "freezes.month-end.when: it falls on no day in the years of its calendar"
  expect mistake(": -1}", each(": 31}", ": 24}", ": -24}", `: 21}, "months": [2]`)) == no_day
  expect mistake(": -1}", each(": 22}", ": -22}", `: 20}, "months": [2]`)) == "accepted"
  expect mistake(`["2027-02-13"]}`, `["2027-02-13", "2027-04-10", "2027-03-13"]}, "months": [2]`)
    == "freezes.stress-test.when: 2027-04-10 is outside its months"
  expect mistake(`["2027-02-13"]}`, `["2027-02-13"]}, "months": [3]`)
    == "freezes.stress-test.when: 2027-02-13 is outside its months"

  idle = each(`{"business_day_of_month": 31}`, `{"dates": ["2027-02-13"]}, "months": [3]`)
  expect mistake(`"non_business_days"`, idle) == "accepted"
}

test "a freeze may be firm, unless it has an exception" {
  expect mistake(`"month-end": {`, `"month-end": {"firm": true,`)
    == "exceptions.CAB-1042: freeze month-end is firm"
  expect mistake(`"month-end": {`, `"month-end": {"firm": false,`) == "accepted"
  expect mistake(`"stress-test": {`, `"stress-test": {"firm": true,`) == "accepted"
  expect mistake(`"stress-test": {`, `"stress-test": {"firm": ` + each(`"true",`, "null,"))
    .starts_with("freezes.stress-test.firm: ")
}

test "a system may be retired, by true or false alone" {
  expect mistake(`"trading": {`, `"trading": {"retired": ` + each("true,", "false,")) == "accepted"
  expect mistake(`"trading": {`, `"trading": {"retired": ` + each(`"true",`, "null,"))
    .starts_with("systems.trading.retired: ")
}

// Returns the steps to each value in the JSON, starting with the whole of it.
fn every_place(node: json.Node) -> List<List<Text>> {
  var places: List<List<Text>> = [[]]
  for member in node.as_object() else json.no_members {
    for steps in every_place(member.value) { places.push([Text(member.name)] + steps) }
  }

  for at, item in (node.as_list() else json.no_items).list() {
    for steps in every_place(item) { places.push(["{at}"] + steps) }
  }

  places
}

// The draft is generated from its type, so a field that's added later is tried too.
test "a null is refused in place of any value of a policy" (draft: Draft) {
  set_time_limit(120s)
  written = json.parse(json.encode(draft))
  for steps in every_place(written.root()) {
    var tree = written.tree()
    expect tree.put_at(steps.map(step => step[..]), :null)
    expect Policy.parse(tree.json()) fails InvalidPolicy { reason: "is null", .. }
  }
}

type SpareYear = Int where 2026 <= it <= 2029

// The holidays may be in any order, and those of 2027 and 2028 are at a weekend.
test "the earliest year without holidays is named, even if nothing uses the calendar" (
  years: [SpareYear],
) {
  holidays = years.map(year => `"YEAR-01-02"`.replace("YEAR", "{year}")).join(", ")
  spare = `"spare": {"zone": "UTC", "first_year": 2026, "last_year": 2029, "holidays": [DAYS]},`
  found = mistake(`"new-york": {`, spare.replace("DAYS", holidays) + `"new-york": {`)
  lacking = [2026, 2027, 2028, 2029].first_where(year => not years.has(year))
  if lacking is some(year) and not years.is_empty() {
    expect found == "calendars.spare.holidays: there are none for {year}"
  } else {
    expect found == "accepted"
  }
}

test "a value that makes no sense is refused" {
  expect mistake("2027-01-31T00:00Z", "2027-01-30T20:00Z")
    == "exceptions.CAB-1042: `until` must be after `from`"
  expect mistake("2027-01-31T00:00Z", "2027-01-31T00:00")
    == "exceptions.CAB-1042.until: must be a whole minute with its offset, such as 2027-01-09T22:00Z"
  expect mistake("stress-test", `stress\ntest`)
    == `freezes.stress\ntest: its name must be printable, and not blank`
  change = each(`""`, `" "`, `"CHG\n7"`)
  expect mistake(`"freeze":`, `"change": ` + change + `, "freeze":`)
    == "exceptions.CAB-1042.change: must be printable, and not blank"
  expect mistake(`"last_year": 2027`, `"last_year": 2026`)
    == "calendars.london: first_year is after last_year"
}

test "a damaged policy is read or refused, without a panic" (position: u16, new_byte: u8?) {
  var source = bank_json().into_bytes()
  index = Int(position) % source.size
  if new_byte is some(byte) { source[index] = byte } else { source.truncate(index) }
  _ = Policy.parse(source) catch _ { return }
}
