import ./dependencies { Dependency }
import ./helpers { span }
import ./timetables { Lift }

fn bank() -> Timetable {
  Timetable {
    period: span(0, 1000),
    dependencies: [
      Dependency { system: "payments", on: "ledger" },
      Dependency { system: "ledger", on: "database" },
    ],
    bars: [
      Bar { cause: :freeze("cutoff"), systems: ["payments"], minutes: [span(100, 200)] },
      Bar { cause: :freeze("audit"), systems: ["payments", "ledger"], minutes: [span(150, 300)] },
      Bar { cause: :outside_windows, systems: ["database"], minutes: [span(290, 400)] },
    ],
    lifts: [Lift { freeze: "audit", minutes: span(160, 170) }],
  }
}

test "each freeze is named, with its chain and the minutes that no exception lifts" {
  expect find(bank(), ["database"], span(120, 180)) == [
    Objection {
      cause: :freeze("cutoff"),
      chain: ["database", "ledger", "payments"],
      minutes: [span(120, 180)],
    },
    Objection {
      cause: :freeze("audit"),
      chain: ["database", "ledger"],
      minutes: [span(150, 160), span(170, 180)],
    },
  ]
}

test "a bar that only touches the time, or is on an unaffected system, is no objection" {
  expect find(bank(), ["database"], span(0, 100)) == []
  expect find(bank(), ["ledger"], span(300, 400)) == []
  expect find(bank(), ["database"], span(300, 400))
    == [Objection { cause: :outside_windows, chain: ["database"], minutes: [span(300, 400)] }]
}

test "a chain goes around a retired system if it can, even if that's longer" {
  var timetable = bank()
  timetable.retired.add("gateway")
  timetable.dependencies.extend([
    Dependency { system: "gateway", on: "database" },
    Dependency { system: "cards", on: "gateway" },
    Dependency { system: "app", on: "gateway" },
    Dependency { system: "app", on: "payments" },
  ])
  (systems, chain): (List<Text>, List<Text>) = each(
    (["app"], ["database", "ledger", "payments", "app"]),
    (["cards", "app"], ["database", "ledger", "payments", "app"]),
    (["cards"], ["database", "gateway", "cards"]),
  )
  timetable.bars = [Bar { cause: :freeze("launch"), systems, minutes: [span(0, 10)] }]
  expect find(timetable, ["database"], span(0, 10))[0].chain == chain
}
