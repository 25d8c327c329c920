#!/bin/sh
# Adds the library to another project, and uses each of its calls, types and failures from there.
set -e
library="$(cd "$(dirname "$0")/.." && pwd)"
stet new caller tool empty
cd caller
stet add "$library" bank/change_windows
cp "$library/examples/bank.json" .

cat > src/main.stet <<'END'
import bank/change_windows as windows { Change, Policy }

const bank: [u8] = embed "../bank.json"

fn describe(cause: windows.Cause, first: windows.Span) -> Text {
  "{cause} from {windows.moment_of(first.start)}"
}

fn main() {
  policy = Policy.parse(bank)
  change = Change { systems: ["database"], rollout: 45, observation: 60, rollback: 30 }
  noon = windows.minute_from(Moment.from_seconds(1_799_323_200))

  search: windows.Search = windows.next_windows(policy, change, noon, noon + 24 * 60, 1)
  window: windows.Window = search.windows[0]
  Console.print("start by {windows.moment_of(window.latest_start)}")

  objection: windows.Objection = windows.check(policy, change, noon + 9 * 60)[0]
  Console.print("{describe(objection.cause, objection.minutes[0])}: {objection.chain.join(" ")}")

  _ = Policy.parse("[]") catch windows.InvalidPolicy(_) { Console.print("invalid policy") }
  _ = windows.check(policy, Change { ..change, systems: ["legder"] }, noon)
    catch windows.UnknownSystem(unknown) { Console.print("no {unknown.name}") }
}
END

cat > expected <<'END'
start by 2027-01-08T02:45:00.000Z
freeze dollar-cutoff from 2027-01-07T22:30:00.000Z: database ledger payments
invalid policy
no legder
END

stet build src/main.stet --dev -o caller
./caller | diff expected -

# The program above was written before changes had names. This one uses what came with them, and
# takes apart the older records, which a new field would break.
cat > named.stet <<'END'
import bank/change_windows as windows { Change, Policy, Search, UsedException, Window }

const bank: [u8] = embed "bank.json"

fn describe(advice: windows.Advice) -> Text {
  match advice {
    :go_ahead(start) => "go ahead at {windows.moment_of(start)}"
    :ask_for(_, freezes) => "ask to lift {freezes[0].cause}"
    :no_help(_) => "no help"
  }
}

fn main() {
  policy = Policy.parse(bank.replace(`"freeze":`, `"change": "CHG-7", "freeze":`))
  change = Change { systems: ["ledger"], rollout: 45, observation: 60, rollback: 30 }
  noon = windows.minute_from(Moment.from_seconds(1_801_310_400))
  inquiry: windows.Inquiry = windows.ask(policy, change, noon, noon + 24 * 60)
  Console.print(describe(inquiry.advice))
  Console.print(describe(windows.ask(policy, change, noon, noon + 24 * 60, "CHG-7").advice))

  Search { windows: found, short_calendars: _ } =
    windows.next_windows(policy, change, noon, noon + 24 * 60, 1, "CHG-7")
  Window { opens, latest_start: _, latest_rollback: _, closes: _ } = found[0]
  Change { systems, rollout: _, observation: _, rollback: _ } = change
  Console.print("{windows.check(policy, change, opens, "CHG-7").size} objections to {systems[0]}")

  times = [found[0].span(), change.span_from(opens)]
  for used in windows.exceptions_used(policy, change, times, "CHG-7") {
    UsedException { name, freeze } = used[0]
    Console.print("{name} lifts {freeze}")
  }
}
END

cat > expected <<'END'
ask to lift freeze month-end
go ahead at 2027-01-30T20:00:00.000Z
0 objections to ledger
CAB-1042 lifts month-end
CAB-1042 lifts month-end
END

stet build named.stet --dev -o named
./named | diff expected -

# A caller can tell a retired system from an unknown one, by the call's own failure.
cat > retired.stet <<'END'
import bank/change_windows as windows { Change, Policy, RetiredSystem, UnknownSystem }

const bank: [u8] = embed "bank.json"

fn main() {
  policy = Policy.parse(bank.replace(`"trading": {`, `"trading": {"retired": true,`))
  for system in ["trading", "tarding"] {
    change = Change { systems: ["ledger", system], rollout: 45, observation: 60, rollback: 30 }
    _ = windows.check(policy, change, 0) catch e {
      match e {
        UnknownSystem { name } => Console.print("no {name}")
        RetiredSystem { name } => Console.print("no more {name}")
      }
    }

    windows.check_systems(policy, change) catch e { Console.print("{e}") }
  }
}
END

cat > expected <<'END'
no more trading
system "trading" is retired
no tarding
there is no system named "tarding"
END

stet build retired.stet --dev -o retired
./retired | diff expected -

# The README's example has to build here too, and to stop with the command's reason.
sed -n '/^```stet$/,/^```$/{/^```/!p}' "$library/README.md" > example.stet
stet build example.stet --dev -o example
sed 's/"ledger": {/&"retired": true,/' "$library/examples/bank.json" > bank.json
if ./example 2> reason; then exit 1; fi
grep -F 'system "ledger" is retired' reason
