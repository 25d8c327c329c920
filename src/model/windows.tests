// Compares `next_windows` and `check` with the model, in generated banks.
import random
import ../changes { Change }
import ../planner
import ../policies { Draft, Name, Policy }
import ../timetables { Window }
import ./generators {
  draw_bank, draw_bank_and_change, draw_change, draw_change_name, draw_freeze, draw_minute,
}
import ./model { distances, expected_windows, minutes_taken, reasons, runs, without_retired }
import ./places { first_minute, last_minute }

pub fn offered(
  bank: Draft,
  change: Change,
  count: Int = 1000,
  change_name: Name? = none,
) -> List<Window> {
  planner.next_windows(Policy(bank), change, first_minute, last_minute, count, change_name).windows
}

test "the windows are the first in which the model finds nothing in the way" (seed: u64) {
  var rng = random.new(seed)
  (bank, change) = draw_bank_and_change(edit rng)
  change_name = draw_change_name(edit rng)
  expected = expected_windows(bank, change, change_name)
  expect offered(bank, change, change_name: change_name) == expected
  count = 1 + rng.below(expected.size + 1)
  expect offered(bank, change, count, change_name) == expected.first_items(count)
}

test "each window's first and last starts are allowed, and the minutes next to them aren't" (
  seed: u64,
) {
  var rng = random.new(seed)
  (bank, change) = draw_bank_and_change(edit rng)
  policy = Policy(bank)
  for window in offered(bank, change) {
    expect planner.check(policy, change, window.opens, none) == []
    expect planner.check(policy, change, window.latest_start, none) == []
    if window.opens > first_minute {
      expect planner.check(policy, change, window.opens - 1, none) != []
    }

    if window.closes < last_minute {
      expect planner.check(policy, change, window.latest_start + 1, none) != []
    }
  }
}

test "a rejection gives the model's reasons, each with a shortest chain" (seed: u64) {
  var rng = random.new(seed)
  (bank, change) = draw_bank_and_change(edit rng)
  start = draw_minute(edit rng, 11 * 24)
  end = start + minutes_taken(change)
  (affected, by_live_systems) = (distances(bank, change), distances(without_retired(bank), change))
  change_name = draw_change_name(edit rng)
  expected =
    reasons(bank, affected, change_name).filter(reason => reason.holds[start..end].has(true))
  objections = planner.check(Policy(bank), change, first_minute + start, change_name)
  expect objections.map(objection => objection.cause) == expected.map(reason => reason.cause)
  for at, objection in objections {
    (reason, chain) = (expected[at], objection.chain)
    expect objection.minutes == runs(reason.holds[start..end], first_minute + start)
    expect change.systems.has(chain[0]) and reason.systems.has(chain[chain.size - 1])
    for i in 1..chain.size { expect bank.systems[chain[i]].depends_on.has(chain[i - 1]) }
    if reason.systems.filter_map(name => by_live_systems.get(name)).min() is some(fewest) {
      expect fewest == chain.size - 1 and not chain.any(name => bank.systems[name].retired)
    } else {
      expect reason.systems.map(name => affected[name]).min() == chain.size - 1
    }
  }
}

test "adding a freeze to a policy offers no new start" (seed: u64) {
  var rng = random.new(seed), bank = draw_bank(edit rng)
  change = draw_change(edit rng)
  before = offered(bank, change)
  bank.freezes["added"] = draw_freeze(edit rng, bank)
  for window in offered(bank, change) {
    expect before.any(
      each => each.opens <= window.opens and window.latest_start <= each.latest_start
    )
  }
}

test "most generated banks have a window, so the comparisons aren't empty" {
  var with_windows = 0
  for seed in 0..100 {
    var rng = random.new(u64(seed))
    if offered(draw_bank(edit rng), draw_change(edit rng)).size > 0 { with_windows += 1 }
  }

  expect with_windows > 50
}
